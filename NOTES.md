# Notes

## Rules that must always hold
Portions:
- From the moment it's placed, a waiting order holds exactly the portions it needs. A doubled filling counts twice, and one that's left off doesn't count.
- No portion is promised twice. Two people can never both get the last one, whichever sandwiches they order.
- Canceling an order before it's started returns exactly the portions and the room that it took, even if the recipe has changed since. Starting it uses up exactly those portions, and nothing comes back after that.

Orders:
- An order is taken whole, with its portions and its room, or not at all.
- Sending an order again takes nothing more, and gives its number even once its time is full or past. If it's sent again with another name, time or note, the customer is told, and the first order stands.
- Nobody is given a recipe or a price that they didn't see.
- An order only moves forward: waiting, being made, ready, picked up. Its sandwiches, prices, time and room never change.
- No order is taken while staff have paused ordering. Orders that are already in go on as usual.
- One account can't order and cancel without end. Someone who has canceled 25 of the orders that they placed in the last 24 hours can't order, though they can still cancel. Those that staff cancel don't count.

Remakes:
- One press takes exactly one sandwich's portions out of the trays, or nothing, even if it's sent twice. They're those of the line as it was ordered, whatever its quantity and whatever the recipe says now. Canceling the ticket afterwards puts nothing back.
- A remake never takes portions that waiting orders hold. If a tray has too few others, or has left the pantry, it's refused, and staff are told of each such ingredient.
- Only a ticket that's being made or is ready can be remade, even from a stale screen. Each of its lines can be, any number of times, even while ordering is paused.
- A remake changes no order, books no room, and tells the customer nothing.

Pickup times, once staff have saved the hours:
- A pickup time is a quarter hour after opening, up to and including closing, and from 10 minutes to 12 hours ahead, inclusive. It stands for the 15 minutes that end then. Its room is the pace less the sandwiches booked in it, or none.
- Every order is for a pickup time, and has room for exactly its sandwiches. It takes what it can at its own time, and the rest from those of the three quarter hours before that are pickup times too, latest first.
- No room is promised twice. No order takes more than is left, so two people can't both get the last place.
- An order that fits is never refused for its time. One that doesn't, or that has no time, is refused with "That time is no longer available. Choose another."
- Changing the hours, zone or pace moves and cancels nothing. Orders from before they were first saved take no room.
- The checkout offers just the times that are available for the bag, and an order is for the time that it showed. A time that the customer picked never changes by itself.
- In every browser, the deli's times and their weekdays read by the server's rules for the zone, and never by the browser's.

The menu:
- Every recipe that staff have listed is on the menu, once. The number beside it is how many can be made from the portions that nobody holds, after what's in your own bag.
- A sandwich is offered without a filling only if there's too little of it, and staff have marked it optional.
- A card says "Leave off …, and we can make N." whenever leaving off optional fillings would allow more, however many are left. It names those that are too short for one more. N can be made that way beside the bag, and one more can't.

The bag:
- An order takes its own sandwiches out of the bag, once, and no others. That's as many of the same sandwich with the same fillings as were ordered, or as many as are still there. It's still the same sandwich if only its price, its bread, a serving's size or a name has changed.
- That holds however many tabs hear of the order, and if the page is reloaded before it hears. An order that's refused or can't be sent takes nothing out.

What people enter:
- When someone sends a form, nothing that they've entered at the checkout, typed in a recipe or ticked in the pantry is silently left out.
- Enter in "Add a filling" never saves the recipe. It adds the highlighted match, or the first if the list is closed, and in a blank field it adds nothing until a filling is highlighted. Enter with no match says "Choose a filling from the list." So do Save and Add to menu while the field has text that hasn't been added, and they save nothing and leave everything as typed.
- A search in the pantry neither ticks nor unticks a tray, and the box in the heading changes only those that are shown. The question before throwing out names every ticked tray, shown or hidden, with the portions that will go from it, even none. It lists them by name, as in "15 of Ham and 7 of Tuna salad". Exactly those portions go, and waiting tickets keep what they hold. A count that has changed since its tick stops it all, and agreeing clears the ticks even then.

What staff are told, on both Tickets and Pantry:
- A filling is "Left off" a sandwich exactly when the menu offers that sandwich without it, to someone with an empty bag.
- Every ingredient that's short for a sandwich on the menu is shown exactly once, as blocking or as running low.

Who may see and do what:
- **A visitor** sees the menu, and what portions and room are left, and can fill a bag. Ordering takes an account, which anyone can create.
- **A customer** orders, sees only their own orders, and can cancel one until it's started.
- **Only staff** can enter portions, write recipes, set the hours, zone and pace, pause ordering, see every order, move it along, remake its sandwiches, cancel someone else's, and invite or disable customers.
- **An admin** can also give out roles, and load the sample deli into an empty one.
- A ticket's account is the one that really placed it. Only staff are told it, or whose orders took the room, and no customer or visitor can learn anyone else's address.
- A new invitation never works once its sender has been disabled or demoted. Either one deletes all of theirs that aren't yet accepted, and enabling or promoting them revives none. One that was sent again belongs to whoever sent it last.

## Other rules
Sandwiches and prices:
- Bread can't be left off or doubled.
- A customer may leave off a filling that has run out, even if it isn't optional. The menu calls that sandwich sold out, and never suggests it.
- A card's suggestion is drawn quietly above three left.
- Doubling a filling costs its extra price for each portion that's added. Leaving one off takes nothing off the price. Prices are in dollars, with no tax.

The bag and the checkout:
- A bag holds no portions until it's ordered. It stays on the device, through signing in and out. It has up to 20 lines, of up to 20 sandwiches each.
- The name, time and note at the checkout are kept on the device until an order goes in and leaves the bag empty, or until the customer signs out. If it leaves anything, all three stay for the next order.
- From Place order until the answer comes, that checkout says "Sending your order…", and its Change, Remove and offered times can't be pressed. Another tab can still change the bag, and a reload unlocks it.
- The checkout selects the soonest pickup time until the customer picks one, which may be that one. While their pick isn't available, it says so and Place order can't be pressed. If it comes free again before they pick another, it stands.
- With no time to offer, the checkout says "We have no pickup time for this bag in the next 12 hours.", and Place order can't be pressed.

The hours:
- Until the hours are first saved there are no pickup times. An order can then be for any time up to 12 hours ahead, or "As soon as possible", which counts as due in 10 minutes. Once saved, they can be changed but not removed.
- Each weekday is closed, or has an opening time and a later closing time, both on quarter hours. So the latest closing time is 11:45 PM. The pace is from 1 to 999, and every sandwich counts as one.
- The hours go by what the deli's clocks show. When those change, a quarter hour that they skip isn't a pickup time, and one that they repeat is two, which read alike.
- The menu says "Open today 11:00 AM to 2:00 PM" all day, even after closing, or else "Closed today".
- Once the hours are saved, an order's time is shown in the deli's zone, as in "11:15 AM", or "11:15 AM on Sunday" if that isn't the deli's today. When it was placed is shown in the device's zone.

Orders and tickets:
- Orders are numbered in one sequence, so a customer can tell how many there have been. None expires by itself.
- While an order that has a time is being made, My orders says "We're making it now, for 12:00 PM."
- Staff can cancel a ticket after it's started, as for someone who never came. That writes its portions off.
- Each ticket on the board and in All tickets says "Account:" and that account's email address, however old the order is, and even if the account is disabled. In All tickets, a search for just that whole address, in any letter case, finds its orders. Part of an address doesn't.
- The board lists each quarter hour that hasn't ended and has sandwiches booked, as in "12:00 PM: 3 of 4", and marks any that's over the pace.
- A waiting ticket that has room says "Start by", with the beginning of the earliest quarter hour that it took.
- An open ticket that's due before opening, after closing or on a closed day says "Outside hours". One that's due just at opening doesn't.
- "Remake one" asks first, and lists the portions by the names on the ticket. The question stays open if the ticket moves on meanwhile. A refusal is shown in it, with a sentence for each short ingredient, as in "There isn't enough Pickled onion to remake it." That uses the tray's name now, or the ticket's if the tray has gone.

The pantry:
- Portions carry over from day to day, until staff throw them out.
- A recount below what waiting orders hold is refused, until staff have canceled enough of those orders.
- An ingredient can't be removed while a recipe or a waiting order has it. One that's removed and then added again is a different one.
- An ingredient is blocking if it sells out a sandwich or is left off one. A sandwich that's short of two things that aren't optional counts for both. Blockers go first by how many sandwiches they sell out, and then by how many are offered without them.
- An ingredient that isn't blocking is running low if it would make three or fewer of some sandwich, even none. Sandwiches that are off the menu aren't counted there, or as blocked.
