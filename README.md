# Sandwiches Until We Run Out

A deli's order page. Its sandwiches draw on shared trays of bread and fillings, so the menu shows how many of each can still be made, and what leaving something off would allow. Customers leave off or double fillings, order for pickup, and watch their order move along. Staff enter what they've prepared, write the recipes, work through the tickets, and see which ingredient is blocking the most sandwiches. NOTES.md has the rules.

    ADMIN_EMAIL=you@example.com ADMIN_PASSWORD=a-long-password stet run --watch

Open http://127.0.0.1:8081, sign in with those details, and go to Pantry. There you can add your own ingredients, or load a sample deli. Anyone can join as a customer with a code that's mailed to them, and `stet run` prints that mail. An admin makes people staff under People, and any admin can demote or disable another. That command and `stet test` need Node 22.15 or later.

## What's proved, and what's tested
**Proved for every change that the server can save** (src/rules.stet):
- The portions that are held rise and fall by exactly what waiting orders need. So canceling an order before it's started returns just what it held.
- Starting an order takes exactly those portions out of the trays, and no later step puts any back.
- An order only moves forward, and its sandwiches and prices never change. None is taken while ordering is paused.
- Only staff can change recipes, or what's on hand. A customer can only place orders of their own, and cancel those.

**Proved of the functions that do the counting.** That the right recipes and counts are passed to them, and their answers shown, is only tested.
- An order's portions count a doubled filling twice, and one that's left off not at all (share/lines.stet).
- Portions are set aside if all of them are free, and never otherwise (src/holds.stet). Stet's store makes one change at a time, so two people can't both get the last one.
- A sandwich's count is the most that the free portions will make, and an offer leaves off just the fillings that are both optional and short (share/availability.stet).
- A filling's "Left off" names exactly the sandwiches that the menu offers without it (share/blockers.stet).
- Every ingredient that a sandwich is short of is listed exactly once, as blocking or as running low. Blockers go by "Sells out", and then by "Left off". Finding which sandwiches each one sells out, and what else is running low, is only tested (share/blockers.stet).
- The name and note on an order can be read only for its customer or for staff (src/access.stet). That the rest of an order isn't shown to other customers is only tested.

**Checked on every change:** no ingredient has more held than is on hand, an order's portions are those of its sandwiches, and a recipe has only what's in the pantry.

**Only tested:** prices, that an order matches the menu when it's placed, that a bag is ordered once, accounts, and every screen. The tests include races, lost replies, crashes, stale screens, and generated days that are compared with a plain count (src/rush.tests).

## Finding your way
- share/ has the counting, which the page and the server both use.
- src/ is the server. Start at state.stet and rules.stet, and then read orders.stet and kitchen.stet.
- site/src/ is the page, with a file for each screen. app.stet lists them.

The page uses Stet's look, data_table, sortable, dialog, toasts, menus, combobox, relative_time and icons. It leaves out three parts that might have fit:
- sortable's board, since starting a ticket can't be undone, which suits a labeled button better than a drag.
- data_table's grid, since a batch adds to a count and doesn't overwrite a cell.
- MultiSelect, since each filling needs a row for its portions and its Optional box. A combobox adds those rows.

## Putting it online
Stet's pages are experimental, and `stet doc KNOWN.pages` lists their known bugs.

For a hosting service, run `stet release --verify --target x86_64-linux-gnu` and then `stet deploy docker`, which adds a Dockerfile and out/backup. Ship everything in out/, and give it these settings. `stet doc DEPLOY BACKUPS` has the rest.
- HOST=0.0.0.0 serves other machines, and PORT is 8080 by default. HOSTS lists the names that people call it by, separated by commas, such as notes.example.com or a router's nas.lan or nas.fritz.box. The server refuses any other, apart from an address or a local name such as localhost.
- STET_BEHIND_PROXY=https says that a proxy in front of it handles TLS. With no proxy, as on a local network, set it to `none`. Passwords and cookies then travel unencrypted.
- DATA is the folder that it saves in, which has to be on a disk that lasts. After the first start, set DATA_THERE=1, so that it won't start empty if that disk is missing. Back it up with `out/backup --from FOLDER --to NEW_FOLDER`, and never with cp.
- ADMIN_EMAIL and ADMIN_PASSWORD add an admin. Use an address that's yours, since its mail can reset the password. If no admin can sign in, a new address adds another.
- SMTP is the mail relay's HOST:PORT, and SMTP_LOGIN is user:password@HOST if it needs a login. MAIL_FROM is the sender's address, and SITE_URL is where a mail's links lead.
