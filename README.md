# Sandwiches Until We Run Out

A deli's order page. Its sandwiches draw on shared trays of bread and fillings, so the menu shows how many of each can still be made, and what leaving something off would allow. Customers leave off or double fillings, order for a pickup time that the kitchen has room for, and watch their order move along. Staff enter what they've prepared, write the recipes, set the hours and the pace, work through the tickets, remake a dropped sandwich, see which account placed each, and see which ingredient is blocking the most sandwiches. NOTES.md has the rules.

    ADMIN_EMAIL=you@example.com ADMIN_PASSWORD=a-long-password stet run --watch

Open http://127.0.0.1:8081, sign in with those details, and go to Pantry. There you can add your own ingredients, or load a sample deli. Then fill in Hours, since until that's saved any amount can be ordered for any time. Anyone can join as a customer with a code that's mailed to them, and `stet run` prints that mail. An admin makes people staff under People, and any admin can demote or disable another. That command and `stet test` need Node 22.15 or later.

## What's proved, and what's tested
A proof covers the calls that return, and takes Stet's store and sign-in on trust. No screen is proved, so what the page sends and shows is only tested. A portion is *free* if it's in its tray and no waiting order holds it.

**Proved for every change that the server can save** (src/rules.stet):
- The portions that are held rise and fall by exactly what waiting orders need. So canceling an order before it's started returns just what it held.
- Starting an order takes exactly those portions out of the trays, and no later step puts any back.
- Each sandwich in a new order is on the menu, and has the saved recipe with only fillings left off or doubled. It costs the saved price, plus the extra price of each portion that's added.
- An order only moves forward, and its sandwiches, prices, time and room never change.
- No order is taken while ordering is paused, or from someone who has reached the limit on canceling, which is set at 25 of their last day's orders. They can still cancel any number that are already in.
- An order has the time when it was really placed. It's recorded as canceled by the deli only if staff did that, and by its customer only if they did.
- Once the hours are saved, each new order is for a pickup time, and books room for exactly its sandwiches. It books only in pickup times, and never more than is left in one, which is the pace less what's already booked.
- Only staff can change recipes, what's on hand, or the hours, zone or pace. A customer can only place orders of their own, and cancel those. Each order's name and note are saved with it, as its customer's.

**Proved of the menu and of ordering** (src/menu.stet, orders.stet, holds.stet, kitchen.stet, recipes.stet):
- The menu that's sent has just the listed recipes, as they're saved, and the free portions of each of their ingredients.
- A new order is taken whenever ordering is open, its time is available, its sandwiches are the menu's, its portions are free and its customer is under the limit on canceling.
- An order that's taken is saved with the sandwiches, time, name and note that were sent, and holds just what its sandwiches need.
- Portions are set aside only if all of them are free. Stet's store makes one change at a time, so two people can't both get the last one.
- Sending a bag again changes nothing. It gives the same number if its sandwiches, time, name and note are the same, and is otherwise refused. That the page keeps a bag's id until the bag changes is only tested.
- A customer can always cancel their own order until it's started.
- Canceling an order changes no other. When staff cancel a ticket or move it along, that happens to just the one that they named.
- When staff move a sandwich on the menu, it's saved just where they dropped it, or else the move is refused.

**Proved of pickup times** (src/schedule.stet, booking.stet, hours.stet, order.stet). These rest on two jobs that are only tested. One is finding the deli's time of day and that weekday's hours. The other is adding up what's booked, which is what frees an order's room if it's canceled before it's started, and not after.
- Pickup times fall on the quarter hours, from the first one after opening up to closing, and from 10 minutes to 12 hours ahead.
- Once the hours are saved, a time is available exactly when it's a pickup time, and it and the three quarter hours before have room for the bag between them. The order takes that room latest first.
- Until then, any time in the next 12 hours is available, and so is as soon as possible. Such an order takes no room.
- An order is refused if its time isn't available.
- Saving the hours changes no order.
- The time to start an order is the beginning of the earliest quarter hour that it took.

**Proved of remaking a sandwich** (src/kitchen.stet). Two things are only tested: that one press counts once, however often it's sent, and which ingredients a refusal names.
- A remake is taken exactly when staff ask for it, the ticket is being made or is ready, it has that line, and one sandwich's portions are free.
- It takes just those portions out of the trays, as the line was ordered. One that's refused changes nothing.
- It changes no order and nothing that's held, and each tray still has all that waiting orders were promised.

**Proved of who sees an order** (src/access.stet). A route can read orders only through State's methods, so any that's added later needs a claim of its own.
- Each order in a customer's list is their own, with its sandwiches, prices, times and status. That none is missing, and the paging, are only tested.
- Looking up a bag finds only the caller's own. Canceling someone else's order gets the same refusal as one that doesn't exist.
- Only staff can read every order. The name and note on one can be read only for its customer or for staff.
- Only staff can look up an order's email address, and a customer's list has none. That no other route gives away someone's address is only tested.
- Each ticket for the board or All tickets has the address of the account that placed it (kitchen.stet, history.stet).

**Proved of the functions that do the counting** (share/), given the right menu, bag and room:
- An order's portions count a doubled filling twice, and one that's left off not at all (lines.stet).
- A sandwich that's picked or customized has the menu's recipe and price, and the fillings that were asked for (sandwich.stet).
- What's left after a bag is the stock less just what the bag needs, and never below zero. A sandwich's count is the most that this will make, so if the bag can be made, that many can be added to it (availability.stet).
- The menu's offer of a sandwich names just the ingredients that are short, leaves off just those that are also optional, and costs the listed price (availability.stet).
- A line in the bag is called short exactly when it can't be made, and just the ingredients that it's short of are named (availability.stet).
- Leaving something off is suggested exactly when the bread and the fillings that aren't optional would make one more. The suggestion names just the optional fillings that are too short for that. If the bag can be made, the suggested number can be made beside it, and one more can't (availability.stet).
- The times for a bag are just the pickup times that it fits, going by the room left. The server fits an order with the same function (room.stet).
- An ingredient's "Sells out" names exactly the sandwiches that are short of it and can't do without it. The menu calls a sandwich sold out exactly when some ingredient sells it out (blockers.stet).
- A filling's "Left off" names exactly the sandwiches that the menu offers without it (blockers.stet).
- Every ingredient that a sandwich is short of is listed exactly once, as blocking or as running low. One that isn't blocking is running low exactly when it would make three or fewer of some sandwich (blockers.stet).
- Blockers are ranked by "Sells out", and then by "Left off". No ingredient sells out more than the first (blockers.stet).

**Proved of taking an order out of the bag** (site/src/bag.stet, taking_out.stet). Which sandwiches count as the same is only tested, and so is that the page hears of each order. These say nothing of the name, time and note at the checkout.
- The count of each sandwich falls by as many as were ordered, or to none, and no other count changes. What stays keeps its recipe and its price.
- Taking the same order out again changes no line, and taking one out doesn't stop the page from waiting for another.

**Checked on every change,** and relied on by the proofs above: no ingredient has more held than is on hand, an order's portions are those of its sandwiches, a recipe has only what's in the pantry, the deli's time zone is a known one, and every recipe has one place in the menu's order. That only staff can set someone else's name is checked too, and so is that an invitation is recorded as its sender's.

**Only tested,** besides what's named above:
- That the board has every open order, in the right order, and that staff are sent the sandwiches and times that were saved. The same goes for its quarter hours and "Outside hours", and for the search in All tickets.
- That a ticket has the name and note that were saved, the total of a line or an order, and that the menu is sent in its saved order.
- Which of staff's requests are accepted, apart from a remake, and all that's done with accounts, including the ending of invitations.
- How a pickup time reads on a screen. The server sends the page its zone's offsets, so the browser's own rules for the zone don't count.

**The tests:**
- Generated days, with three customers and staff who change recipes and prices, recount, throw out, remake, cancel, pause and change the hours, zone and pace, are compared after each step with a plain model of the deli (src/rush.tests).
- Two steps that are taken at once have to end as that model does with one of them first (src/races.tests).
- While an order is on its way, a second tab makes generated changes to the bag. The order is then answered, refused, lost, or goes in unheard, and both tabs are compared with a plain count (src/sending.tests).
- Plain models also follow generated entries at the checkout (src/entry.tests), keys in "Add a filling" (fillings.tests), ticks and searches in the pantry (leftovers.tests), and invitations whose senders are disabled or demoted (invitations.tests).
- The checkout, My orders and the board are read in Chromium in every time zone, and compared with the server's clock (src/clocks.tests).
- Every route is tried by the wrong people, and no reply to another customer may depend on who placed an order or what's in it, beyond the portions and the room that it takes (src/access.tests).
- Other tests have lost replies, crashes and stale screens.

## Known limits
REVIEWS.md has the steps for each.
- **One account can take the whole deli.** Customers pay at the counter, and one customer's orders have no overall limit, so it can hold every portion and book every pickup time. Disabling it cancels nothing, so staff have to cancel each ticket.
- **The limit of 25 cancels doesn't cover orders that are already in.** One account canceled 650, which are all kept.
- **Repeating a cancel uses memory.** 14 accounts that each repeated one took about 330 MB of a 512 MB server in four minutes. Other people's orders still went in.
- **A note that's typed in a second tab after Place order is too late for that order.** The order goes in without it, and if that empties the bag the note is cleared. The customer is only told that the order is in, though My orders shows the note that the kitchen got.
- **A remake can be refused with the food in the tray.** The cook is told that there isn't enough, and not that a waiting order holds it. They're told the same if the ingredient was removed and added again after the order.
- **A second tap on Start can start the next ticket,** which slides under the finger. That can't be undone.
- **In a large pantry, scrolling wipes a batch that's typed but not yet added,** with no notice. That was seen with 90 ingredients, and not with 80.

## Finding your way
- share/ has the counting, which the page and the server both use.
- src/ is the server. Start at state.stet and rules.stet, and then read orders.stet, booking.stet and kitchen.stet.
- site/src/ is the page, with a file for each screen. app.stet lists them.

The page uses Stet's look, data_table, sortable, dialog, toasts, menus, combobox, relative_time and icons. It leaves out five parts that might have fit:
- sortable's board, since starting a ticket can't be undone, which suits a labeled button better than a drag.
- data_table's grid, since a batch adds to a count and doesn't overwrite a cell.
- drafts.Autosave at the checkout, since a draft stays on the device after its owner signs out, and a note may be about someone's health.
- dialog.confirm for a remake, since it closes before the server answers. A Dialog stays open until then, and shows what's short.
- MultiSelect, since each filling needs a row for its portions and its Optional box. A combobox adds those rows.

## Putting it online
Stet's pages are experimental, and `stet doc KNOWN.pages` lists their known bugs.

For a hosting service, run `stet release --verify --target x86_64-linux-gnu` and then `stet deploy docker`, which adds a Dockerfile and out/backup. Ship everything in out/, and give it these settings. `stet doc DEPLOY BACKUPS` has the rest.
- HOST=0.0.0.0 serves other machines, and PORT is 8080 by default. HOSTS lists the names that people call it by, separated by commas, such as notes.example.com or a router's nas.lan or nas.fritz.box. The server refuses any other, apart from an address or a local name such as localhost.
- STET_BEHIND_PROXY=https says that a proxy in front of it handles TLS. With no proxy, as on a local network, set it to `none`. Passwords and cookies then travel unencrypted.
- DATA is the folder that it saves in, which has to be on a disk that lasts. After the first start, set DATA_THERE=1, so that it won't start empty if that disk is missing. Back it up with `out/backup --from FOLDER --to NEW_FOLDER`, and never with cp.
- ADMIN_EMAIL and ADMIN_PASSWORD add an admin. Use an address that's yours, since its mail can reset the password. If no admin can sign in, a new address adds another.
- SMTP is the mail relay's HOST:PORT, and SMTP_LOGIN is user:password@HOST if it needs a login. MAIL_FROM is the sender's address, and SITE_URL is where a mail's links lead.

**Orders are kept for good, in memory.** A server with 512 MB holds about 120,000 ordinary orders, measured with two different sandwiches and a short note in each. That's three years at 100 a day. Once it's full, it refuses new orders until it's given more memory. It uses the container's limit, or else the whole machine's, unless you set one, as in STET_MEMORY=1G.

**The time zones' rules are built in.** If the law changes when the deli's clocks move, release again with a newer Stet. A release from before there were hours won't open data that has them.

**Anyone may join, and many accounts together could fill it much sooner.** An account's 25 canceled orders a day can take about 350 KB, so some 1,100 accounts could fill 512 MB in a day. Far fewer could, by repeating a cancel, or by first placing as many orders as there's bread and room for, and then canceling them all. Each ticket shows its account, which staff can disable under People.

**Disabling or demoting someone ends the invitations that they sent,** unless those have been accepted. Invitations from a release that didn't yet record their senders stay too. Look for those under People, where each says "invited", and delete them or send them again. Such a release won't open the data once this one has saved it.

**To make joining by invitation only,** set `anyone_may_join` to false in share/joining.stet, and release again. Staff then invite each customer under People. Those who have already joined keep their accounts.
