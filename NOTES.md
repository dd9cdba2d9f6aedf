# Notes

## Open questions
- **Should a note that comes too late for its order be kept?** Someone can type a note in a second tab while their order is on its way. That order goes in without it, and if it leaves the bag empty the note is cleared, as the rule below says. They're only told "Order #1 is in.", though My orders shows the note that the kitchen got.

## Rules that must always hold
Portions:
- A waiting order holds exactly the portions it needs. A doubled filling counts twice, and one that's left off doesn't count.
- No portion is promised twice. Two people can never both get the last one, whichever sandwiches they order.
- An order is taken whole or not at all, and sending it again doesn't make a second one. If it's sent again with another name, time or note, the customer is told, and the first order stands.
- Canceling an order before it's started returns exactly what it held, even if the recipe has changed since.
- Starting an order uses up exactly what it held. Nothing comes back after that.

Remakes:
- A remake takes exactly one sandwich's portions out of the trays, or nothing. They're those of the line as it was ordered, whatever its quantity and whatever the recipe says now.
- It never takes portions that waiting orders hold. If a tray has too few others, or has left the pantry, it's refused, and staff are told of each such ingredient.
- One press takes them once, even if it's sent twice. Canceling the ticket afterwards puts nothing back.
- Only a ticket that's being made or is ready can be remade, even from a stale screen. Each of its lines can be, any number of times, even while ordering is paused.
- A remake changes no order, books no room, and tells the customer nothing.

Pickup times, once staff have saved the hours:
- A pickup time is a quarter hour after opening, up to and including closing, and from 10 minutes to 12 hours ahead, inclusive. It stands for the 15 minutes that end then. Its room is the pace less the sandwiches booked in it, or none.
- No room is promised twice. No order takes more than is left, so two people can't both get the last place.
- Every order is for a pickup time, and has room for exactly its sandwiches. It takes what it can at its own time, and the rest from those of the three quarter hours before that are pickup times too, latest first.
- An order that fits is never refused for its time. One that doesn't, or that has no time, is refused with "That time is no longer available. Choose another."
- An order gets its portions and its room together, or neither. Sending it again takes no more, and gives its number even once its time is full or past.
- Canceling an order before it's started frees exactly the room that it took, and nothing comes back after that. No order's room ever moves.
- Changing the hours, zone or pace moves and cancels nothing. Orders from before they were first saved take no room.
- Every browser shows the pickup times that the saved hours give. The deli's times and their weekdays read by the server's rules for the zone, and never by the browser's.
- The checkout offers just the times that are available for the bag, and an order is for the time that it showed. A time that the customer picked never changes by itself.

The bag:
- An order takes its own sandwiches out of the bag, once, and no others. That's as many of the same sandwich with the same fillings as were ordered, or as many as are still there.
- That holds however many tabs hear of the order, and if the page is reloaded before it hears. An order that's refused or can't be sent takes nothing out.

What people enter:
- Nothing that someone has entered at the checkout, typed in a recipe or ticked in the pantry is silently left out of what they send.
- Enter in "Add a filling" never saves the recipe. While that field has text that hasn't been added, Save and Add to menu say "Choose a filling from the list.", save nothing, and leave everything as typed.
- A search in the pantry neither ticks nor unticks a tray. The question before throwing out names every ticked tray, shown or hidden, with the portions that will go from it, and exactly those go. Waiting tickets keep what they hold, and a count that has changed since its tick stops it all.

The menu:
- The number beside a sandwich is how many can be made from the portions that nobody holds, after what's in your own bag.
- A sandwich is offered without a filling only if there's too little of it, and staff have marked it optional.
- A card says "Leave off …, and we can make N." whenever leaving off optional fillings would allow more, however many are left. N can be made that way beside the bag, and one more can't.
- Every recipe that staff have listed is on the menu, once.
- Nobody is given a recipe or a price that they didn't see, and an order never changes once it's placed.
- One account can't order and cancel without end. Someone who has canceled 25 of the orders that they placed in the last 24 hours can't order, though they can still cancel. Those that staff cancel don't count.
- No order is taken while staff have paused ordering. Orders that are already in go on as usual.

What staff are told, on both Tickets and Pantry:
- A filling is "Left off" a sandwich exactly when the menu offers that sandwich without it, to someone with an empty bag.
- Every ingredient that's short for a sandwich on the menu is shown exactly once, as blocking or as running low.

Who may see and do what:
- **A visitor** sees the menu and what's left, and can fill a bag. Ordering takes an account, which anyone can create.
- **A customer** orders, sees only their own orders, and can cancel one until it's started.
- **Staff** can also enter portions, write recipes, set the hours, zone and pace, pause ordering, see every order, move it along, remake its sandwiches or cancel it, and invite or disable customers.
- **An admin** can also give out roles, and load the sample deli into an empty one.
- A new invitation never works once its sender has been disabled or demoted. Either one deletes all of theirs that aren't yet accepted, and enabling or promoting them revives none. One that was sent again belongs to whoever sent it last.
- Only staff can remake a sandwich.
- Only staff can change the hours, zone or pace. Anyone may learn how much room is left, but only staff whose orders took it.
- A ticket's account is the one that really placed it. Only staff are told it, and no customer or visitor can learn anyone else's address.

## Other rules
- Bread can't be left off or doubled.
- Enter in "Add a filling" adds the highlighted match, or the first if the list is closed. With no match it says "Choose a filling from the list." If the field is empty or has only spaces, it adds nothing until a filling is highlighted.
- A customer may leave off a filling that has run out, even if it isn't optional. The menu calls that sandwich sold out, and never suggests it.
- A card's suggestion names the optional fillings that are too short for one more. It's drawn quietly above three left.
- A bag holds no portions until it's ordered. It stays on the device, through signing in and out.
- From Place order until the answer comes, that checkout says "Sending your order…", and its Change, Remove and offered times can't be pressed. Another tab can still change the bag, and a reload unlocks it.
- For leaving the bag, a sandwich is still the same one if only its price, its bread, a serving's size or a name has changed.
- The name, time and note at the checkout are kept on the device until an order goes in and leaves the bag empty, or until the customer signs out. If it leaves anything, all three stay for the next order.
- An order only moves forward: waiting, being made, ready, picked up.
- Each ticket on the board and in All tickets says "Account:" and that account's email address, however old the order is, and even if the account is disabled.
- In All tickets, searching for just an account's whole address, in any letter case, finds its orders. Part of an address doesn't.
- Disabling an account cancels none of its orders.
- Staff can cancel a ticket after it's started, as for someone who never came. That writes its portions off.
- "Remake one" asks first, and lists the portions by the names on the ticket. The question stays open if the ticket moves on meanwhile, and a refusal is shown in it.
- A refused remake has a sentence for each short ingredient, as in "There isn't enough Pickled onion to remake it." That uses the tray's name now, or the ticket's if the tray has gone. An ingredient that's removed and then added again is a different one.
- While an order that has a time is being made, My orders says "We're making it now, for 12:00 PM."
- Until the hours are first saved, an order can be for any time up to 12 hours ahead, or "As soon as possible", which counts as due in 10 minutes. Once saved, they can be changed but not removed.
- An order's portions are held from the moment it's ordered. No order expires by itself.
- Each weekday is closed, or has an opening time and a later closing time, both on quarter hours. So the latest closing time is 11:45 PM. The pace is from 1 to 999, and every sandwich counts as one.
- The hours go by what the deli's clocks show. When those change, a quarter hour that they skip isn't a pickup time, and one that they repeat is two, which read alike.
- The menu says "Open today 11:00 AM to 2:00 PM" all day, even after closing, or else "Closed today".
- Once the hours are saved, pickup times are shown in the deli's zone, as in "11:15 AM", or "11:15 AM on Sunday" if that isn't the deli's today. When an order was placed is shown in the device's zone.
- The checkout selects the soonest time until the customer picks one, which may be that one. While their pick isn't available, it says so and Place order can't be pressed. If it comes free again before they pick another, it stands.
- With no time to offer, the checkout says "We have no pickup time for this bag in the next 12 hours.", and Place order can't be pressed.
- The board lists each quarter hour that hasn't ended and has sandwiches booked, as in "12:00 PM: 3 of 4", and marks any that's over the pace.
- A waiting ticket that has room says "Start by", with the beginning of the earliest quarter hour that it took.
- An open ticket that's due before opening, after closing or on a closed day says "Outside hours". One that's due just at opening doesn't.
- An order has up to 20 lines, of up to 20 sandwiches each. One customer's orders have no overall limit.
- Orders are numbered in one sequence, and the menu's counts are public. So a customer can tell how many orders there have been and what portions and room have gone, but not whose they are.
- Customers pay at the counter. The app shows prices in dollars, with no tax.
- Doubling a filling costs its extra price for each portion that's added. Leaving one off takes nothing off the price.
- A recount below what waiting orders hold is refused, until staff have canceled enough of those orders.
- An ingredient can't be removed while a recipe or a waiting order has it.
- An ingredient is blocking if it sells out a sandwich or is left off one. A sandwich that's short of two things that aren't optional counts for both.
- Missing optional fillings rank lower. Blockers go first by how many sandwiches they sell out, and then by how many are offered without them.
- An ingredient that isn't blocking is running low if it would make three or fewer of some sandwich, even none. Sandwiches that are off the menu aren't counted there, or as blocked.
- Portions carry over from day to day, until staff throw them out.
- The box in the pantry's heading ticks or unticks only the trays that are shown. The question lists the ticked ones by name, as in "15 of Ham and 7 of Tuna salad", even one that has nothing to go. Agreeing to it clears the ticks, even if it's then refused.
