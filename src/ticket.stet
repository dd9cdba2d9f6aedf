// An order as the page shows it, to its customer or to staff.
import ../share/lines { Line }
import ../share/status { Status }
import ./order { Order, Slip }

pub data Ticket {
  key number: Int,
  name: Text,
  note: Text,
  lines: List<Line>,
  placed_at: Moment,
  pickup_at: Moment?,
  due_at: Moment,
  status: Status,
  staff_reason: Text?,

  // Only staff are sent these.
  address: Text? = none,  // of the account that placed it
  start_by: Moment? = none,
  is_outside_hours: Bool = false,
}

pub fn of(number: Int, order: Order, slip: Slip) -> Ticket {
  Order { lines, placed_at, pickup_at, status, staff_reason, .. } = order
  Ticket {
    number,
    name: slip.name,
    note: slip.note,
    lines,
    placed_at,
    pickup_at,
    due_at: order.due_at(),
    status,
    staff_reason,
  }
}

// Apart from its number, what's on the slip and what only staff are sent, all that it shows comes
// from this order.
pub spec fn Ticket.is_of(self, order: Order) -> Bool {
  @lines == order.lines
    and (@placed_at, @pickup_at, @due_at) == (order.placed_at, order.pickup_at, order.due_at())
    and @status == order.status
    and @staff_reason == order.staff_reason
}
