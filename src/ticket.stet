// An order as the page shows it, to its customer or to staff.
import ../share/lines { Line }
import ../share/status { Status }
import ./order { Order, Slip }

pub data Ticket {
  key number: Int,
  name: Text,
  note: Text,
  lines: List<Line>,
  placed_at: Moment,
  pickup_at: Moment?,
  due_at: Moment,
  status: Status,
  staff_reason: Text?,
}

pub fn of(number: Int, order: Order, slip: Slip) -> Ticket {
  Order { lines, placed_at, pickup_at, status, staff_reason, .. } = order
  Ticket {
    number,
    name: slip.name,
    note: slip.note,
    lines,
    placed_at,
    pickup_at,
    due_at: order.due_at(),
    status,
    staff_reason,
  }
}
