// Who may see and change an order. The other exports are either for anyone, or take `Staff`.
import calls
import server/backend { Staff, User }
import server/private_rows { Private }
import ./order { Order, Slip }
import ./roles { Role }
import ./state { State }

// Someone else's order gets the same answer as one that doesn't exist.
pub fn own_order(db: State, user_id: Str, number: Int) -> Order {
  claim if succeeds { result.customer_id == user_id }

  if db.orders.get(number) is some(order) and order.customer_id == user_id { return order }
  fail calls.not_found("You have no order with that number.")
}

// These two are the only ways to read a slip, as the claim in main.stet shows.
pub fn slip_for_customer(db: State, user: User, number: Int) -> Slip {
  claim if succeeds { db.slips.row(number)?.owner == user.id }

  stored_slip(db, number).read(private_rows.read_as(user.id)) else fail calls.not_found()
}

pub fn slip_for_staff(db: State, staff: Staff, number: Int) -> Slip {
  claim if succeeds { staff.role >= Role.staff.rank() }

  roles.check_at_least(staff.role, :staff)
  stored = stored_slip(db, number)
  stored.read(private_rows.read_as(stored.owner)) else never
}

fn stored_slip(db: State, number: Int) -> Private<Slip> {
  db.slips.get(number) else panic("every order is saved with a slip")
}
