// What a customer does with their own orders.
import calls
import server/backend { Tx, User }
import server/private_rows { Private }
import ../share/food { Name, Remark }
import ../share/lines { Line, max_lines, tally }
import ../share/sandwich { is_made_from, is_on_menu }
import ./access
import ./holds
import ./menu
import ./order { Order, Slip }
import ./state { State }
import ./ticket { Ticket }

pub type BagId = Text where 1 <= it.size <= 64
pub type Lines = List<Line> where 1 <= it.size <= max_lines, "Order from 1 to 20 kinds of sandwich."

// `time` is none for as soon as possible.
pub data Pickup { name: Name, time: Moment? = none, note: Remark = "" }

// `next` is what to pass as `before` for the following page, if there is one.
pub data OrderPage { tickets: List<Ticket>, next: Text? }

const page_size = 20
const longest_notice = 12h

// Gives the newest first.
export query mine(user: User, db: State, before: Text?) -> OrderPage {
  newest_first = db.orders.all_with_key(it => it.customer, user.id).reversed()
  page = newest_first.page(before else "", page_size, (number, order) => {
    ticket.of(number, order, access.slip_for_customer(db, user, number))
  })

  OrderPage { tickets: page.items, next: page.next }
}

export query number_for_bag(user: User, db: State, bag_id: Text) -> Int? {
  db.orders.find(it => it.bag, (user.id, bag_id))?.0
}

// Returns the order's number. `lines` has the recipes and prices that the customer saw, and
// `bag_id` is the same if they order that bag again, as after a reload or from another tab.
// allow(mass-assignment): Each line has to be just what the menu gives.
export mutation place(
  edit db: State,
  edit tx: Tx,
  bag_id: BagId,
  lines: Lines,
  pickup: Pickup,
) -> Int {
  if db.orders.find(it => it.bag, (tx.user_id, bag_id)) is some((number, _)) { return number }

  if not db.is_open {
    fail calls.invalid("Sorry, we've stopped taking orders for now.")
  }

  check_pickup_time(pickup.time, tx.now)
  check_menu(db, lines)
  portions = tally(lines)
  holds.hold(edit db.ingredients, portions)

  number = db.orders.size() + 1
  db.orders.insert(number, Order {
    customer_id: tx.user_id,
    bag_id,
    lines,
    portions,
    placed_at: tx.now,
    pickup_at: pickup.time,
  })

  db.slips.insert(number, Private(tx.user_id, Slip { name: pickup.name, note: pickup.note }))
  number
}

fn check_pickup_time(asked: Moment?, now: Moment) {
  time = asked else return
  if time < now {
    fail calls.invalid("That time has passed. Choose a later one.", field: "time")
  }

  if time > now + longest_notice {
    fail calls.invalid("We can only hold an order for 12 hours.", field: "time")
  }
}

fn check_menu(db: State, lines: [Line]) {
  claim if succeeds { every line in lines { db.sells(line.item) } }

  sandwiches = menu.listed(db)
  for done, line in lines {
    invariant every earlier in lines[..done] { db.sells(earlier.item) }

    prove every sandwich in sandwiches {
      if line.item.sandwich_id == sandwich.id { is_made_from(line.item, sandwich) == db.sells(line.item) }
    } by {
      menu.sells_what_it_shows(db, sandwich, line.item)
    }

    if is_on_menu(sandwiches, line.item) { continue }
    fail calls.invalid(
      "{line.item.name} has changed or left the menu since you chose it. Nothing has been ordered."
    )
  }
}

export mutation cancel(edit db: State, edit tx: Tx, number: Int) {
  order = access.own_order(db, tx.user_id, number)
  if order.status is :canceled | :written_off { return }
  if order.status is not :waiting {
    fail calls.invalid("We've already started order #{number}, so it's too late to cancel it here.")
  }

  holds.release(edit db.ingredients, order.portions)
  db.orders.put(number, Order { ..order, status: :canceled })
}
