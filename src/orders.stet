// What a customer does with their own orders.
import calls
import server/backend { Tx, User }
import ../share/food { Name, Remark }
import ../share/lines { Line, asked_for, max_lines, sandwich_count, tally }
import ../share/sandwich { is_made_from, is_on_menu, is_well_formed }
import ./booking
import ./holds
import ./menu
import ./order { Order, Slip, max_daily_cancels }
import ./state { State }
import ./ticket { Ticket }

pub type BagId = Text where 1 <= it.size <= 64
pub type Lines = List<Line> where 1 <= it.size <= max_lines, "Order from 1 to 20 kinds of sandwich."

// `time` is none for as soon as possible, which is refused once the hours have been saved.
pub data Pickup { name: Name, time: Moment? = none, note: Remark = "" }

// `next` is what to pass as `before` for the following page, if there is one.
pub data OrderPage { tickets: List<Ticket>, next: Text? }

const no_such_order = "You have no order with that number."
const page_size = 20

// Gives the newest first.
export query mine(user: User, db: State, before: Text?) -> OrderPage {
  claim if succeeds {
    every shown in result.tickets {
      db.row_of(user.id, shown.number) is some(order)
        and shown.is_of(order)
        and shown.address is none
    }
  }

  page = db.own_orders(user, before else "", page_size)
  tickets = page.items.map(
    ((number, order)) => ticket.of(number, order, db.slip_for_customer(user, number))
  )
  OrderPage { tickets, next: page.next }
}

export query number_for_bag(user: User, db: State, bag_id: Text) -> Int? {
  claim succeeds and db.is_number_for_bag(result, user.id, bag_id)

  db.own_bag(user, bag_id)
}

// Returns the order's number. `lines` has the recipes and prices that the customer saw, and
// `bag_id` is the same if they order that bag again, as after a reload or from another tab.
// allow(mass-assignment): Each line has to be just what the menu gives.
export mutation place(
  edit db: State,
  edit tx: Tx,
  bag_id: BagId,
  lines: Lines,
  pickup: Pickup,
) -> Int {
  spec is_repeat = not (old db).is_number_for_bag(none, (old tx).user_id, bag_id)

  // Sending a bag again changes nothing. If it's just as it was, that gives the same number.
  claim if is_repeat { identical(db, old db) }
  claim if (old db).own_bag_in_change(old tx, bag_id) is some(number) {
    succeeds == is_saved_as(old db, tx.user_id, number, lines, pickup)
  }

  claim if succeeds { db.is_number_for_bag(result, tx.user_id, bag_id) }

  // Nobody is told that an order is in unless the kitchen has all that they sent.
  claim if succeeds { is_saved_as(db, tx.user_id, result, lines, pickup) }

  claim if succeeds and not is_repeat {
    booking.fits(old db, pickup.time, sandwich_count(lines), tx.now)
      and db.order_rows().differs_only_at((old db).order_rows(), result)
      and db.row_of(tx.user_id, result) is some(order)
      and booking.is_right_room(order.room, old db, pickup.time, sandwich_count(lines), tx.now)
      and every id: Text { order.holds(id) == asked_for(lines, id) }
  }

  // The rules would all be kept if every order were refused, so this says that a fair one isn't.
  claim if not is_repeat
      and (old db).is_open
      and booking.fits(old db, pickup.time, sandwich_count(lines), tx.now)
      and (old db).own_recent_cancels(old tx).size < 25
      and (old db).is_sound()
      and (every line in lines { (old db).sells(line.item) })
      and (every id: Text {
        asked_for(lines, id) <= ((old db).ingredients.row(id)?.free() else 0)
      }) {
    succeeds
  }

  slip = Slip { name: pickup.name, note: pickup.note }
  if db.own_bag_in_change(tx, bag_id) is some(number) {
    earlier = db.own_order(tx, number) else never
    is_same = earlier.lines == lines and earlier.pickup_at == pickup.time
    if is_same and db.is_own_slip(tx, number, slip) { return number }
    fail calls.invalid(
      "This bag is already order #{number}, with different details. Check it under My orders."
    )
  }

  if not db.is_open {
    fail calls.invalid("Sorry, we've stopped taking orders for now.")
  }

  if db.own_recent_cancels(tx).size >= max_daily_cancels {
    fail calls.invalid(
      "You've canceled {max_daily_cancels} orders in a day. Please order at the counter for now."
    )
  }

  room = booking.room_to_take(db, pickup.time, sandwich_count(lines), tx.now)
  check_menu(db, lines)
  portions = tally(lines)
  holds.hold(edit db.ingredients, portions)

  order = Order {
    customer_id: tx.user_id,
    bag_id,
    lines,
    portions,
    placed_at: tx.now,
    pickup_at: pickup.time,
    room,
  }

  db.add_order(order, slip)
}

fn check_menu(db: State, lines: [Line]) {
  claim if succeeds {
    every line in lines { db.sells(line.item) }
  }

  claim if db.is_sound() and (every line in lines { db.sells(line.item) }) { succeeds }

  sandwiches = menu.listed(db)
  prove every sandwich in sandwiches {
    if db.is_sound() { is_well_formed(sandwich) }
  } by {
    if db.recipes.row(sandwich.id) is some(recipe) {
      menu.menu_is_well_formed(sandwich, recipe, db)
    }
  }

  for done, line in lines {
    invariant every earlier in lines[..done] { db.sells(earlier.item) }

    prove every sandwich in sandwiches {
      if line.item.sandwich_id == sandwich.id {
        is_made_from(line.item, sandwich) == db.sells(line.item)
      }
    } by {
      menu.sells_what_it_shows(db, sandwich, line.item)
    }

    if is_on_menu(sandwiches, line.item) { continue }
    fail calls.invalid(
      "{line.item.name} has changed or left the menu since you chose it. Nothing has been ordered."
    )
  }
}

export mutation cancel(edit db: State, edit tx: Tx, number: Int) {
  spec status = (old db).row_of((old tx).user_id, number)?.status

  // The refusal doesn't tell someone else's order from one that doesn't exist.
  claim if status is none {
    fails calls.CallError(refusal) and refusal == calls.not_found(no_such_order)
  }

  // Until it's started, an order can always be canceled.
  claim if status == :waiting {
    succeeds and db.row_of(tx.user_id, number)?.status == :canceled
  }

  claim db.order_rows().differs_only_at((old db).order_rows(), number)

  order = db.own_order(tx, number) else fail calls.not_found(no_such_order)
  if order.status is :canceled | :written_off { return }
  if order.status is not :waiting {
    fail calls.invalid("We've already started order #{number}, so it's too late to cancel it here.")
  }

  holds.release(edit db.ingredients, order.portions)
  db.put_order(number, Order { ..order, status: :canceled, staff_reason: none })
}

// ## For the claims

spec fn is_saved_as(
  db: State,
  customer_id: Str,
  number: Int,
  lines: [Line],
  pickup: Pickup,
) -> Bool {
  db.row_of(customer_id, number) is some(order)
    and order.lines == lines
    and order.pickup_at == pickup.time
    and db.is_slip_of(customer_id, number, Slip { name: pickup.name, note: pickup.note })
}
