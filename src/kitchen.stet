// The tickets that staff work through.
import calls { Seen }
import server/backend { Now, Request, Staff }
import server/members { Members }
import server/saved_state
import ../share/food { Remark }
import ../share/lines { Item, Line, Tally, asked_for_one, tally }
import ../share/status { NextStatus, Status }
import ./booking
import ./holds
import ./order { Order }
import ./roles { Role }
import ./schedule { Timetable }
import ./state { database, State }
import ./ticket { Ticket }

// Gives the soonest due first.
export query open_tickets(staff: Staff, request: Request) -> List<Ticket> {
  // The accounts are read second, so that they include everyone who has ordered.
  (saved, accounts) = (database.state(), database.members())
  saved_state.read(request, saved, db => {
    numbers = db.all_orders(staff).all_by(it => it.due).keys()
    timetable = db.schedule?.timetable()
    numbers.map(number => ticket_for(db, accounts, staff, number, timetable))
  })
}

fn ticket_for(
  db: State,
  accounts: Members,
  staff: Staff,
  number: Int,
  timetable: Timetable?,
) -> Ticket {
  claim if succeeds {
    result.number == number and result.address == db.address_of(accounts, number)
  }

  order = find(db, staff, number)
  Ticket {
    ..ticket.of(number, order, db.slip_for_staff(staff, number)),
    address: db.address_for_staff(staff, accounts, number),
    start_by: order.start_by(),
    is_outside_hours: timetable?.is_outside_hours(order.due_at()) == true,
  }
}

pub data BookedQuarter { ends_at: Moment, sandwiches: Int, pace: Int }

// Gives each quarter hour that hasn't ended and has sandwiches booked, soonest first.
export query booked_quarters(_: Staff, now: Now, db: State) -> List<BookedQuarter> {
  pace = db.schedule?.pace else return []
  booked = booking.quarters_ahead(now).filter(ends_at => db.booked(ends_at) > 0)
  booked.map(ends_at => BookedQuarter { ends_at, sandwiches: db.booked(ends_at), pace })
}

fn find(db: State, staff: Staff, number: Int) -> Order {
  db.all_orders(staff).get(number) else fail calls.not_found("There's no ticket with that number.")
}

export mutation set_open(_: Staff, edit db: State, is_open: Bool) { db.is_open = is_open }

// This takes the status to move to, so two cooks who press the same button don't move it twice.
export mutation advance(staff: Staff, edit db: State, number: Int, status: NextStatus) {
  claim if succeeds {
    db.order_rows().differs_only_at((old db).order_rows(), number)
      and db.order_rows().row(number)?.status == status.as_status
  }

  order = find(db, staff, number)
  if order.status.next() != status { fail calls.invalid(news_of(number, order.status)) }
  if order.status is :waiting { holds.use_up(edit db.ingredients, order.portions) }
  db.put_order(number, Order { ..order, status: status.as_status })
}

// Whether the portions go back depends on the status, so that has to be the one that staff saw.
export mutation cancel(
  staff: Staff,
  edit db: State,
  number: Int,
  seen: Seen<Status>,
  reason: Remark,
) {
  claim if succeeds {
    db.order_rows().differs_only_at((old db).order_rows(), number)
      and db.order_rows().row(number) is some(saved)
      and saved.status is :canceled | :written_off
      and saved.staff_reason == reason
  }

  order = find(db, staff, number)
  seen.check_unchanged(order.status, news_of(number, order.status))
  if not order.status.is_open { fail calls.invalid(news_of(number, order.status)) }

  if order.status is :waiting {
    holds.release(edit db.ingredients, order.portions)
    db.put_order(number, Order { ..order, status: :canceled, staff_reason: reason })
  } else {
    db.put_order(number, Order { ..order, status: :written_off, staff_reason: reason })
  }
}

// Takes the portions for one more of a line's sandwich out of the trays. The first line is at 0.
export mutation remake(staff: Staff, edit db: State, number: Int, position: Int) {
  claim succeeds == (staff.role >= Role.staff.rank() and is_remakeable(old db, number, position))
  claim if fails { identical(db, old db) }
  claim if succeeds and (old db).order_rows().row(number) is some(saved) {
    every id: Text {
      used = asked_for_one(saved.lines[position].item.parts, id)
      holds.has_moved((old db).ingredients, db.ingredients, id, 0, -used)
    }
  }

  claim identical(db.order_rows(), (old db).order_rows())

  // Nobody who is waiting loses a portion that they were promised.
  claim every id: Text {
    (db.ingredients.row(id)?.on_hand else 0) >= ((old db).ingredients.row(id)?.held else 0)
  }

  order = find(db, staff, number)
  if not order.status.can_be_remade() { fail calls.invalid(news_of(number, order.status)) }
  line = order.lines.get(position) else fail calls.not_found("Ticket #{number} has no such line.")
  portions = tally([Line { item: line.item, quantity: 1 }])
  check_enough_to_remake(db, line.item, portions)

  // It's set aside and started like any other sandwich, so it can't get a waiting order's portions.
  holds.hold(edit db.ingredients, portions)
  holds.use_up(edit db.ingredients, portions)
}

fn check_enough_to_remake(db: State, item: Item, portions: Tally) {
  short = item.parts.filter(part => {
    (portions.get(part.id) else 0) > (db.ingredients.get(part.id)?.free() else 0)
  })

  if short.is_empty() { return }

  // A tray may have been renamed or removed since the order was placed.
  names = short.map(part => Text(db.ingredients.get(part.id)?.name else part.name))
  fail calls.invalid(names.map(name => "There isn't enough {name} to remake it.").join(" "))
}

fn news_of(number: Int, status: Status) -> Text { "Ticket #{number} {progress(status)}." }

table progress(status: Status) -> Str {
  :waiting                  => "hasn't been started"
  :making                   => "has already been started"
  :ready                    => "is already marked ready"
  :picked_up                => "has already been picked up"
  :canceled or :written_off => "has been canceled"
}

// ## For the claims

// The ticket has that line, it's being made or is ready, and one sandwich's portions are free.
spec fn is_remakeable(db: State, number: Int, position: Int) -> Bool {
  db.order_rows().row(number) is some(order)
    and order.status is :making | :ready
    and order.lines.get(position) is some(line)
    and every id: Text {
      asked_for_one(line.item.parts, id) <= (db.ingredients.row(id)?.free() else 0)
    }
}
