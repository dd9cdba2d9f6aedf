// Who may see an order. That table is private to State, so these are the only ways for a route to
// read it, and each that gives an order takes a caller that only the server can supply.
part of state

pub type Orders = store.Table<Int, Order, store.InMemory, OrderIndexes>

// Someone else's order gets the same answer as one that doesn't exist.
pub fn State.own_order(self, tx: Tx, number: Int) -> Order? {
  claim identical(result, @row_of(tx.user_id, number))

  order = try @orders.get(number)
  if order.customer_id == tx.user_id { order } else { none }
}

// Gives the newest first, each with its number.
pub fn State.own_orders(self, user: User, cursor: Str, limit: Int) -> store.Page<(Int, Order)> {
  claim if succeeds {
    every (number, order) in result.items {
      @row_of(user.id, number) is some(own) and identical(own, order)
    }
  }

  newest_first = @orders.all_with_key(it => it.customer, user.id).reversed()
  newest_first.page(cursor, limit, (number, order) => some((number, copy order)))
}

// These two give the number of the caller's order for a bag, in a query and in a mutation.
pub fn State.own_bag(self, user: User, bag_id: Str) -> Int? {
  claim @is_number_for_bag(result, user.id, bag_id)

  @orders.find(it => it.bag, (user.id, bag_id))?.0
}

pub fn State.own_bag_in_change(self, tx: Tx, bag_id: Str) -> Int? {
  claim @is_number_for_bag(result, tx.user_id, bag_id)

  @orders.find(it => it.bag, (tx.user_id, bag_id))?.0
}

// The numbers of the orders that the caller has placed in the last 24 hours, and then canceled.
pub fn State.own_recent_cancels(self, tx: Tx) -> List<Int> {
  claim result.all_distinct(number => number)
  claim every number: Int {
    result.has(number)
      == (@row_of(tx.user_id, number) is some(order)
        and order.status is :canceled
        and order.staff_reason is none
        and order.placed_at > tx.now - 24h)
  }

  canceled = @orders.all_with_key(it => it.canceled_by, tx.user_id).keys()
  canceled.filter(number => @orders.get(number) is some(order) and order.placed_at > tx.now - 24h)
}

// How many sandwiches are booked in the quarter hour that ends then. That says nothing of whose
// they are, so anyone may know it.
pub fn State.booked(self, ends_at: Moment) -> Size { @orders.sum_by(it => it.booked, ends_at) }

pub fn State.all_orders(self, staff: Staff) -> read Orders {
  from self

  claim if succeeds { staff.role >= Role.staff.rank() }

  roles.check_at_least(staff.role, :staff)
  @orders
}

// The email address of the account that placed an order.
pub fn State.address_for_staff(self, staff: Staff, accounts: members.Members, number: Int) -> Text {
  claim if succeeds {
    staff.role >= Role.staff.rank() and @address_of(accounts, number) == result
  }

  order = @all_orders(staff).get(number) else fail calls.not_found()
  accounts.get(order.customer_id)?.name else panic("an account that has ordered is never removed")
}

// These two are the only ways to read a slip, as the claim in main.stet shows.
pub fn State.slip_for_customer(self, user: User, number: Int) -> Slip {
  claim if succeeds { @slips.row(number)?.owner == user.id }

  @stored_slip(number).read(private_rows.read_as(user.id)) else fail calls.not_found()
}

pub fn State.slip_for_staff(self, staff: Staff, number: Int) -> Slip {
  claim if succeeds { staff.role >= Role.staff.rank() }

  roles.check_at_least(staff.role, :staff)
  stored = @stored_slip(number)
  stored.read(private_rows.read_as(stored.owner)) else never
}

// A slip can be compared without being read, so this only tries a guess at the caller's own.
pub fn State.is_own_slip(self, tx: Tx, number: Int, slip: Slip) -> Bool {
  claim result == @is_slip_of(tx.user_id, number, slip)

  @slips.get(number) == Private(tx.user_id, slip)
}

fn State.stored_slip(self, number: Int) -> Private<Slip> {
  @slips.get(number) else panic("every order is saved with a slip")
}

// ## Saving
// rules.stet says who may save what.

// Returns the number on its ticket.
pub fn State.add_order(edit self, take order: Order, take slip: Slip) -> Int {
  number = @orders.size() + 1
  @slips.insert(number, Private(order.customer_id, slip))
  @orders.insert(number, order)
  number
}

pub fn State.put_order(edit self, number: Int, take order: Order) { @orders.put(number, order) }

// ## For the claims

pub spec fn State.order_rows(self) -> Orders { @orders }

pub spec fn State.row_of(self, customer_id: Str, number: Int) -> Order? {
  if @orders.row(number)?.customer_id == customer_id { @orders.row(number) } else { none }
}

pub spec fn State.address_of(self, accounts: members.Members, number: Int) -> Text? {
  order = try @orders.row(number)
  accounts.get(order.customer_id)?.name
}

pub spec fn State.is_slip_of(self, customer_id: Str, number: Int, slip: Slip) -> Bool {
  @slips.row(number) == Private(customer_id, slip)
}

// It's none just if this customer hasn't ordered that bag, whoever else may have.
pub spec fn State.is_number_for_bag(self, found: Int?, customer_id: Str, bag_id: Str) -> Bool {
  match found {
    some(number) => @row_of(customer_id, number)?.bag_id == bag_id
    none => every number: Int { @row_of(customer_id, number)?.bag_id != bag_id }
  }
}
