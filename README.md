# Sandwiches Until We Run Out

This is a deli's order page. Its sandwiches draw on shared trays of bread and fillings, so the menu shows how many of each can still be made, and what leaving something off would allow. Customers leave off or double fillings, and order for a time that the kitchen has room for. Staff enter what they've prepared, write the recipes, work through the tickets, and see which ingredient is blocking the most sandwiches. SPEC.md is the owner's brief, and NOTES.md has the rules.

## Trying it
You need Stet, and Node 22.15 or later. Start the server from this folder:

    ADMIN_EMAIL=you@example.com ADMIN_PASSWORD=a-long-password stet run --watch

1. Open http://127.0.0.1:8081, press **Sign in**, and give that address and password.
2. Go to **Pantry**, and press **Load a sample deli**. It has 9 portions of Bacon, and no Avocado.
3. Go to **Menu**. The Turkey Club takes one portion of Bacon, and says "9 left". The B.L.A.T. takes two, and says "4 left without Avocado".
4. On the B.L.A.T., press **Add without Avocado**. Then press **Check out** and **Place order**. My orders shows Order #1, for $10.50.
5. Look at **Menu** again. The B.L.A.T. says "3 left without Avocado", and the Turkey Club is down to "7 left". In **Pantry**, Bacon has 9 on hand, 2 held and 7 free.
6. Go to **Tickets**, and press **Start**. Bacon now has 7 on hand, 0 held and 7 free.
7. On the ticket, press **Mark ready** and then **Picked up**. My orders says "Picked up. Thank you!"

The deli is saved in data/, so remove that folder to start again. For a real deli, add your own ingredients and recipes, and fill in **Hours**. Until those are saved, the kitchen's pace puts no limit on orders. Anyone can join as a customer with a code that's mailed to them, and `stet run` prints that mail. An admin makes people staff under **People**, and any admin can demote or disable another.

## What's proved, and what's only tested
`stet prove` checks the proofs, and `stet test` runs the tests. A proof covers the calls that return, and takes Stet's store and sign-in on trust. No screen is proved, so what the page sends and shows is only tested.

**The brief's promises are proved.**
- An order holds exactly the portions that it needs, counting doubles and omissions. Canceling it before it's started returns exactly those, and starting it takes exactly those out of the trays.
- An order is taken only if all its portions are free, which means in their trays and not held by another order. The store makes one change at a time, so two people can't both get the last one.
- A sandwich's count is the most that can be made from what's left. It's offered without a filling only if that's optional and short, and a suggestion to leave something off gives the number that this would allow.
- The ingredient that staff see first is one that sells out the most sandwiches.

The last two are proved of the functions that do the counting, and so is that the server sends the right menu and portions. That the page passes them to those functions is only tested.

**These are proved too.**
- An order has the menu's recipes and prices, and is saved as it was sent. After that it only moves forward, and sending it again changes nothing.
- A new order is taken whenever ordering is open, its sandwiches are on the menu, its portions and its time are free, and its customer is under the limit on canceling. Otherwise it's refused. Its customer can always cancel it until it's started.
- Once the hours are saved, an order books room for just its sandwiches, and never more than is left. Finding the deli's time of day and that day's hours is only tested, and so is adding up what's booked, which is how a canceled order's room comes free.
- A remake takes one sandwich's portions, and none that a waiting order holds. That one press counts once is only tested.
- Only staff can change the recipes, what's on hand or the hours, or read every order. A customer's list has only their own orders, and they can cancel no others. That no other route gives away someone's order or address is only tested.
- Taking an order out of a bag removes just its sandwiches, once. Which sandwiches count as the same is only tested, and so is that the page hears of each order.

**Some rules are checked on every change,** and the proofs rely on them. No tray has more held than is on hand, an order's portions are those of its sandwiches, a recipe has only what's in the pantry and one place on the menu, and the deli's time zone is a known one.

**The rest is only tested.** That includes accounts and invitations, the board, searches, totals, and how a time reads in each zone. Most tests play a scene on the real server and page, with lost replies, crashes and stale screens. Generated days at the deli, and people who act at the same moment, are compared with a plain model. Every route is also tried by the wrong people.

## Known limits
- **One account can take the whole deli.** Customers pay at the counter, and one customer's orders have no overall limit, so one account can hold every portion and book every pickup time. Disabling it cancels nothing, so staff have to cancel each ticket.
- **The limit on canceling doesn't cover orders that are already in.** Someone who has canceled 25 orders in a day can't place another. But they can place hundreds first, and then cancel them all.
- **A note that's typed in a second tab after Place order is too late for that order.** The order goes in without it, and if that empties the bag the note is cleared. The customer is only told that the order is in, though My orders shows the note that the kitchen got.
- **A remake can be refused with the food in the tray.** If a waiting order holds the last Pickled onion, the cook is told that there isn't enough, and not that it's held. They're told the same if the ingredient was removed and added again after the order.
- **A second tap on Start can start the next ticket,** which slides under the finger. That was seen with taps 0.6 seconds apart. It can't be undone, so that ticket's portions are used and its customer can't cancel.
- **In a large pantry, scrolling can wipe a number under "Just prepared".** If staff type one and scroll far from its row before they press Add, it's gone when they come back, with no notice. That was seen with 90 ingredients, and not with 80.
- **The server's memory can fill up,** as Memory says below.

## Finding your way
- share/ has the counting, which the page and the server both use.
- src/ is the server. Start at state.stet and rules.stet, and then read orders.stet, booking.stet and kitchen.stet.
- site/src/ is the page, with a file for each screen. app.stet lists them.
- The scenes are in src/, in a .tests file for each subject. AGENTS.md says where their helpers are.

## Putting it online
Stet's pages are experimental, and `stet doc KNOWN.pages` lists their known bugs.

For a hosting service, run `stet release --verify --target x86_64-linux-gnu` and then `stet deploy docker`, which adds a Dockerfile and out/backup. Ship everything in out/, and give it these settings. `stet doc DEPLOY BACKUPS` has the rest.
- HOST=0.0.0.0 serves other machines, and PORT is 8080 by default. HOSTS lists the names that people call it by, separated by commas, such as notes.example.com or a router's nas.lan or nas.fritz.box. The server refuses any other, apart from an address or a local name such as localhost.
- STET_BEHIND_PROXY=https says that a proxy in front of it handles TLS. With no proxy, as on a local network, set it to `none`. Passwords and cookies then travel unencrypted.
- DATA is the folder that it saves in, which has to be on a disk that lasts. After the first start, set DATA_THERE=1, so that it won't start empty if that disk is missing. Back it up with `out/backup --from FOLDER --to NEW_FOLDER`, and never with cp.
- ADMIN_EMAIL and ADMIN_PASSWORD add an admin. Use an address that's yours, since its mail can reset the password. If no admin can sign in, a new address adds another.
- SMTP is the mail relay's HOST:PORT, and SMTP_LOGIN is user:password@HOST if it needs a login. MAIL_FROM is the sender's address, and SITE_URL is where a mail's links lead.

**The time zones' rules are built in.** If the law changes when the deli's clocks move, release again with a newer Stet.

**To make joining by invitation only,** set `anyone_may_join` to false in share/joining.stet, and release again. Staff then invite each customer under People. Those who have already joined keep their accounts.

**Older releases may not open this one's data.** That goes for those from before there were hours, or before an invitation's sender was recorded. Invitations that those releases sent don't end when their sender is disabled or demoted. Look for them under People, where each says "invited", and delete them or send them again.

### Memory
Orders are kept for good, in memory. A server with 512 MB holds about 120,000, measured with two different sandwiches and a short note in each. That's three years at 100 a day. Once it's full, it refuses new orders until it's given more. It uses the container's limit, or else the whole machine's, unless you set one, as in STET_MEMORY=1G.

Anyone may join, so many accounts together could fill it much sooner. An account's 25 canceled orders a day can take about 350 KB, so some 1,100 accounts could fill 512 MB in a day. Far fewer could, by placing as many orders as there's bread and room for before they cancel, as one did with 650. Sending the same cancel again and again uses memory too. 14 accounts that each did so took about 330 MB in four minutes, though other people's orders still went in. Each ticket shows its account, which staff can disable under People.
