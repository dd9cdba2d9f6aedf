# Reviews

## 2027-01-08, at c1cbbb0
I read the server, the page and share/, and tried the built server by HTTP and in Chromium 156, with a few scenes for a bad network.
- Remakes: racing orders for the last portion, one press sent 20 times at once and again after `kill -9`, a reply lost for a minute, bad lines, and the wrong people.
- Orders: forged prices, recipes, quantities and times, odd text in names and notes, the largest order, a full bag, and two tabs.
- Staff: double clicks and taps, a board that moves under a finger, a stale recount and recipe, odd prices, searches, invitations, and all 598 time zones.
- Size: with 20,000 orders, 100 recipes and 300 open tickets, the board, the searches and My orders each answered within 0.1 s.

I found two bugs. Neither is in remaking, and no count of portions was ever wrong.

### Bugs
**1. An earlier order that goes in wipes the note and the time entered for the next one.**
- Input: the sample deli, open 11:00 AM to 2:00 PM with a pace of 4, before opening. A customer checks out a Caprese, and presses Place order while that tab's connection is down. In a second tab they add a Reuben, go to the checkout, pick 1:00 PM, and type the note "Nut allergy". The first tab's connection comes back, and its order goes in. They press Place order in the second tab.
- Right answer: the Reuben is ordered for 1:00 PM with that note, since neither was part of the first order. NOTES.md says that "a time that the customer picked never changes by itself", and that the time and note are kept until the order is in.
- What it did: the second tab's note went blank and its time jumped to 11:15 AM. All that it said was "Order #3 is in." The Reuben was ordered for 11:15 AM, and neither ticket had the note. It's the same in a scene, with `:lost_request(5)` on the first tab.

**2. Pickup times are an hour off if the browser has other rules for the zone than the server.**
- Input: on 2027-01-08, staff save America/Havana, 11:00 AM to 2:00 PM. A customer checks out in Chromium 156, before opening. That zone, also called Cuba, was the only one on which this browser and the server disagreed that day.
- Right answer: the times run from 11:15 AM to 2:00 PM. NOTES.md says that a pickup time is after opening, and is shown in the deli's zone. README.md says that the zones' rules are built in, so that a new release is all that a change in the law takes.
- What it did: the menu said "Open today 11:00 AM to 2:00 PM", and the checkout offered 10:15 AM to 1:00 PM. My orders said "We'll make it for 10:15 AM.", though the HTML that the server sent for that screen said 11:15 AM. The board said "For 10:15 AM" and "Start by 10:00 AM".

### For the owner to decide
These follow NOTES.md as it's written, but could hurt someone. I saw each happen.
- **One account can take the whole deli.** Anyone may join, nobody pays first, and one customer's orders have no limit. One account held all 650 breads, and another booked all 12 of the day's pickup times. Disabling an account cancels nothing, so staff would cancel each ticket by hand.
- **The limit of 25 cancels doesn't cover orders that are already in.** That account then canceled all 650, which saved 624 KB of names and notes alone. README.md had put the most at about 350 KB a day.
- **A remake can be refused with the food in the tray.** With 1 Pickled onion on hand that a waiting order holds, the cook reads "There isn't enough Pickled onion to remake it.", and isn't told that it's held. That's the open question in NOTES.md. They read the same with 50 free, if the ingredient was removed and added again after the order.
- **A second tap on Start can start the next ticket, for good.** That ticket slides under the finger. A tap 0.4 s after the first was dropped, but one 0.6 s after started it, which uses its portions and stops its customer from canceling.

## 2027-01-08, at 628f371
The code is the same as in the review above, so its two bugs stand. I looked where it didn't, on the built server, by HTTP and in Chromium.
- Pantry: batches on a slow line and in rows that move, odd numbers, ticking and throwing out, a phone, and up to 138 ingredients.
- Recipes and Hours: the keyboard, removing and adding fillings, a reload mid-edit, two editors at once, and prices and times in seven other locales.
- Accounts: a session that ends at the checkout, the next person at a device, a reload while joining, a demotion with the board open, invitations above one's rank, restarts with other ADMIN_EMAILs, and 5,000 people.
- Storage: a log that's cut short, damaged or emptied, and two servers on one folder. Each was refused, or reported in the server's log.
- Memory: a 512 MB server was full at 106,000 orders, all saved within minutes. Staff could still sign in, search and start tickets, and it restarted in 3 s. On another, 14 accounts that repeated one cancel took about 330 MB in four minutes, but other people's orders still went in.

I found two more bugs, both in staff's forms. No order held or used the wrong portions for its recipe.

### Bugs
**1. Enter on a filling that isn't in the pantry saves the half-written recipe, and puts it on sale.**
- Input: in the sample deli, staff edit the Turkey Club and remove Turkey. In "Add a filling" they type "chicken" and press Enter, which is how a filling that matches is added. The list says "Nothing else in the pantry matches."
- Right answer: the editor stays open and nothing is saved, since they were adding a filling and hadn't finished. The Hours screen refuses a zone that isn't in its list, with "Choose a time zone from the list."
- What it did: it dropped "chicken", saved the recipe and went back to Recipes, with no message. The menu at once offered a Turkey Club of Sourdough, Bacon, Tomato and Lettuce for $12.50, and a customer's order for it was taken. A new recipe goes the same way: "ham", Enter, "chedar", Enter put a Ham Melt with no cheese on the menu, and it was ordered.

**2. In a large pantry, scrolling wipes a batch that's typed but not yet added.** This one is minor.
- Input: a pantry of 90 ingredients. Staff type 12 under "Just prepared" for Avocado, and 8 for Bacon. They scroll to the foot of the list, and back up to press Add.
- Right answer: both numbers are still there, as they are with 80 ingredients. At the least the page says that one was lost, as it does when a search hides its row.
- What it did: Avocado's field was blank, with no notice. With 100 ingredients it was the same on a phone.

### For the owner to decide
I saw each of these happen.
- **A search in the pantry unticks the trays that it hides, so they aren't thrown out.** Staff ticked Tuna salad, searched for "ham", ticked Ham, and pressed Throw out leftovers. The question was "Throw out 15 portions?", which names no tray. Only the ham went, and Tuna Melts stayed on sale.
- **Disabling an admin doesn't end the invitations that they sent.** One invited a second address of their own as an admin, and was then disabled. That link still worked, and they signed in as an admin. The invitation is listed under People, so whoever removes an admin has to look for it there.
