// These tests break each rule in `State.rules` on purpose. The mutations never do, so nothing else
// would notice if a rule were weakened or removed. Each names the rule that it expects to break,
// since another may refuse the same edit.
import ../share/lines { Item, Line, Part, tally }
import ../share/room { Room }
import ../share/week { Pace, Week, open_day }

fn ingredient(name: Name, kind: Kind, on_hand: Portions) -> Ingredient {
  Ingredient { name, kind, extra_price: 1, on_hand }
}

const slip = Slip { name: "Pat", note: "" }

// A Plain with its ham doubled, which costs a dollar more.
fn extra_ham() -> Item {
  parts: List<Part> = [
    Part { id: "rye", name: "Rye", kind: :dark_loaf, serving: 1, amount: :regular },
    Part { id: "ham", name: "Ham", kind: :ham, serving: 1, amount: :double },
  ]

  Item { sandwich_id: "plain", name: "Plain", price: 6, parts }
}

fn order_for(customer_id: Str, item: Item = extra_ham()) -> Order {
  lines: List<Line> = [Line { item, quantity: 1 }]
  Order { customer_id, bag_id: "bag", portions: tally(lines), lines, placed_at: Moment.epoch() }
}

fn set_rye(edit deli: State, on_hand: Portions, held: Portions) {
  deli.ingredients.put("rye", Ingredient { ..ingredient("Rye", :dark_loaf, on_hand), held })
}

fn set_ham(edit deli: State, on_hand: Portions, held: Portions) {
  deli.ingredients.put("ham", Ingredient { ..ingredient("Ham", :ham, on_hand), held })
}

pub fn empty_state() -> State { State {} }

// Ann's order, number 1, holds one of the five portions of rye, and two of the five of ham.
fn small_deli() -> State {
  var deli = State {}
  fillings: Fillings = [Filling { id: "ham" }]
  deli.recipes.insert("plain", Recipe { name: "Plain", price: 5, bread_id: "rye", fillings })
  deli.recipes.insert("posh", Recipe { name: "Posh", price: 9, bread_id: "bun", fillings })
  deli.ingredients.insert("bun", ingredient("Bun", :roll, 0))
  deli.menu_order = ["plain", "posh"]
  _ = deli.add_order(order_for("ann"), slip)
  set_rye(edit deli, 5, 1)
  set_ham(edit deli, 5, 2)
  deli
}

// Returns the first rule that's broken when `user_id` makes this edit.
fn broken_by(
  user_id: Str,
  role: Int = 0,
  before: State = small_deli(),
  make_edit: fn(edit State),
) -> Text? {
  var after = copy before, tx = saved_state.fake_tx(user_id, Moment.epoch(), role)
  make_edit(edit after)
  saved_state.run_rules(before, after, edit tx)
  tx.broken_rule.map(rule => Text(rule.text()))
}

fn is_allowed(user_id: Str, role: Int = 0, make_edit: fn(edit State)) -> Bool {
  broken_by(user_id, role, make_edit) is none
}

test "only staff can set someone else's name" {
  rule = "only staff can set someone else's name"
  expect is_allowed("ann", current => current.names.put("ann", "Ann"))
  expect broken_by("bo", current => current.names.put("ann", "Ann")) == rule
  expect is_allowed("bo", Role.staff.rank(), current => current.names.put("ann", "Ann"))
}

test "only staff can record an invitation, and only as their own" {
  rule = "only staff can record an invitation, and only as their own"
  staff = Role.staff.rank()
  expect is_allowed("sam", staff, deli => deli.inviters.put("cat", "sam"))
  expect broken_by("sam", staff, deli => deli.inviters.put("cat", "bob")) == rule
  expect broken_by("ann", deli => deli.inviters.put("cat", "ann")) == rule

  var with_invitation = small_deli()
  with_invitation.inviters.put("cat", "bob")
  expect broken_by("sam", staff, with_invitation, deli => deli.inviters.remove("cat")) is none
  expect broken_by("ann", before: with_invitation, deli => deli.inviters.remove("cat")) == rule
}

test "only staff can change the pantry" {
  rule = "only staff can change the pantry"
  expect is_allowed("sam", Role.staff.rank(), deli => set_ham(edit deli, 9, 2))
  expect broken_by("ann", deli => set_ham(edit deli, 9, 2)) == rule
}

fn delete_plain(edit deli: State) {
  deli.recipes.remove("plain")
  deli.menu_order.retain(id => id != "plain")
}

test "only staff can change the menu" {
  rule = "only staff can change the menu"
  expect is_allowed("sam", Role.staff.rank(), deli => delete_plain(edit deli))
  expect broken_by("ann", deli => delete_plain(edit deli)) == rule
  expect is_allowed("sam", Role.staff.rank(), deli => deli.menu_order.reverse())
  expect broken_by("ann", deli => deli.menu_order.reverse()) == rule
}

// It's open until 2:00 AM on Thursdays, and the tests' clock is at the start of one.
fn night_shift(pace: Pace) -> Schedule {
  Schedule { zone: "UTC", week: Week { thursday: open_day("00:00", "02:00") }, pace }
}

test "only staff can change the hours, zone or pace" {
  rule = "only staff can change the hours, zone or pace"
  with_hours = State { ..small_deli(), schedule: night_shift(4) }
  expect is_allowed("sam", Role.staff.rank(), deli => deli.schedule = night_shift(4))
  expect broken_by("ann", deli => deli.schedule = night_shift(4)) == rule
  expect broken_by("ann", before: with_hours, deli => {
    deli.schedule = each(
      none,
      some(night_shift(5)),
      some(Schedule { ..night_shift(4), zone: "Asia/Tokyo" }),
      some(Schedule { ..night_shift(4), week: Week {} }),
    )
  }) == rule
}

test "the deli's time zone is a known one" {
  nowhere = Schedule { ..night_shift(4), zone: "Mars/Olympus" }
  expect broken_by("sam", Role.staff.rank(), deli => deli.schedule = nowhere)
    == "the deli's time zone is a known one"
}

test "every recipe has one place in the menu's order" {
  rule = "every recipe has one place in the menu's order"
  staff = Role.staff.rank()
  expect broken_by("sam", staff, deli => deli.menu_order.clear()) == rule
  expect broken_by("sam", staff, deli => deli.menu_order.push(each("plain", "unknown"))) == rule
  expect broken_by("sam", staff, deli => deli.recipes.remove("plain")) == rule
}

test "a recipe's bread and fillings are in the pantry" {
  rule = "a recipe's bread and fillings are in the pantry"
  staff = Role.staff.rank()
  expect broken_by("sam", staff, deli => deli.ingredients.remove("bun")) == rule
  expect broken_by("sam", staff, deli => deli.ingredients.put("bun", ingredient("Bun", :ham, 5)))
    == rule
  expect broken_by(
    "sam",
    staff,
    deli => _ = deli.recipes.update("plain", it => it.bread_id = "roll"),
  ) == rule
}

test "a recipe has a filling, and lists each one once" {
  expect Fillings.of([]) is none
  expect Fillings.of([Filling { id: "ham" }, Filling { id: "ham", portions: 2 }]) is none
}

test "as many fillings as fit in a request are checked without stalling the server" {
  many = List.filled_by(130_000, i => Filling { id: "{i}" })
  expect Fillings.of(many) is not none
}

fn order_for_bo(edit deli: State, held: Portions) {
  _ = deli.add_order(order_for("bo"), slip)
  set_rye(edit deli, 5, 2)
  set_ham(edit deli, 5, held)
}

test "nobody can order in someone else's name" {
  rule = "nobody can order in someone else's name"
  expect is_allowed("bo", deli => order_for_bo(edit deli, 4))
  expect broken_by("cy", deli => order_for_bo(edit deli, 4)) == rule
  expect broken_by("cy", deli => deli.slips.put(1, Private("ann", Slip { name: "Cy", note: "" })))
    == rule
}

test "an order is saved with its customer's slip" {
  broken = broken_by("bo", deli => {
    order_for_bo(edit deli, 4)
    deli.slips.remove(2)
  })

  expect broken == "an order is saved with its customer's slip"
}

test "what's held is exactly what waiting orders need" {
  rule = "what's held is exactly what waiting orders need"
  expect broken_by("bo", deli => order_for_bo(edit deli, each(2, 3, 5))) == rule
  expect broken_by("sam", Role.staff.rank(), deli => set_ham(edit deli, 5, each(1, 3))) == rule
}

test "an order only holds what's in the pantry" {
  var posh = Item { ..extra_ham(), sandwich_id: "posh", name: "Posh", price: 10 }
  posh.parts[0] = Part { id: "bun", name: "Bun", kind: :roll, serving: 1, amount: :regular }
  broken = broken_by("bo", Role.staff.rank(), deli => {
    _ = deli.add_order(order_for("bo", posh), slip)
    set_ham(edit deli, 5, 4)
    _ = deli.recipes.update("posh", it => it.bread_id = "rye")
    deli.ingredients.remove("bun")
  })

  expect broken == "an order only holds what's in the pantry"
}

// Bo alters a Plain with extra ham, orders it, and holds what it takes.
fn broken_by_ordering(alter: fn(edit Item)) -> Text? {
  var item = extra_ham()
  alter(edit item)
  order = order_for("bo", item)
  broken_by("bo", deli => {
    for id, count in order.portions { _ = deli.ingredients.update(id, it => it.held += count) }
    _ = deli.add_order(order, slip)
  })
}

test "a new order has the menu's recipes and prices" {
  rule = "a new order has the menu's recipes and prices"
  expect broken_by_ordering(_ => {}) is none
  expect broken_by_ordering(it => {
    it.parts[1].amount = each(:off, :regular)
    it.price = 5
  }) is none

  expect broken_by_ordering(it => it.price = each(5, 5.99, 6.01)) == rule
  expect broken_by_ordering(it => it.sandwich_id = each("posh", "unknown")) == rule
  expect broken_by_ordering(it => it.name = "Posh") == rule
  expect broken_by_ordering(it => it.parts[0].amount = :off) == rule
  expect broken_by_ordering(it => it.parts[0].serving = 2) == rule
  expect broken_by_ordering(it => it.parts[0].id = "ham") == rule
  expect broken_by_ordering(it => it.parts[1].name = "Lobster") == rule
  expect broken_by_ordering(it => it.parts[1].kind = :salad) == rule
  expect broken_by_ordering(it => it.parts.push(it.parts[0])) == rule
}

test "a sandwich that's off the menu can't be ordered" {
  var before = small_deli()
  _ = before.recipes.update("plain", it => it.is_listed = false)
  expect broken_by("bo", before: before, deli => order_for_bo(edit deli, 4))
    == "a new order has the menu's recipes and prices"
}

// Gives Ann's order this status, and leaves this much ham with none held.
fn move_order(edit deli: State, status: Status, on_hand: Portions) {
  deli.orders.put(1, Order { ..order_for("ann"), status })
  set_rye(edit deli, if status is :canceled { 5 } else { 4 }, 0)
  set_ham(edit deli, on_hand, 0)
}

test "all that a customer can do is cancel their own order" {
  rule = "all that a customer can do is cancel their own order"
  expect is_allowed("ann", deli => move_order(edit deli, :canceled, 5))
  expect broken_by("bo", deli => move_order(edit deli, :canceled, 5)) == rule
}

test "an order only moves forward, and is never rewritten" {
  rule = "an order only moves forward, and is never rewritten"
  staff = Role.staff.rank()
  expect is_allowed("sam", staff, deli => move_order(edit deli, :making, 3))
  expect broken_by("sam", staff, deli => move_order(edit deli, each(:ready, :written_off), 3))
    == rule
  expect broken_by("sam", staff, deli => {
    move_order(edit deli, :making, 3)
    deli.orders.put(1, Order { ..order_for("ann"), status: :making, bag_id: "another" })
  }) == rule

  expect broken_by("sam", staff, deli => {
    deli.orders.remove(1)
    set_ham(edit deli, 5, 0)
  }) == rule
}

test "an order's portions leave their trays just when it's started" {
  rule = "an order's portions leave their trays just when it's started"
  staff = Role.staff.rank()
  expect broken_by("sam", staff, deli => move_order(edit deli, :making, each(2, 4, 5))) == rule
  expect broken_by("sam", staff, deli => move_order(edit deli, :canceled, each(3, 7))) == rule
}

test "once an order is started, it can't go back and nor can its portions" {
  var started = small_deli()
  move_order(edit started, :making, 3)
  staff = Role.staff.rank()
  expect broken_by("sam", staff, started, deli => move_with_reason(edit deli, :written_off, 3))
    is none
  expect broken_by("sam", staff, started, deli => move_order(edit deli, :written_off, 5))
    == "an order's portions leave their trays just when it's started"
  expect broken_by(
    "sam",
    staff,
    started,
    deli => move_order(edit deli, each(:waiting, :canceled), 5),
  ) == "an order only moves forward, and is never rewritten"
}

test "only staff can pause ordering, and then no order is taken" {
  rule = "no order is taken while ordering is paused"
  expect broken_by("ann", deli => deli.is_open = false) == "only staff can change the menu"
  expect is_allowed("bo", Role.staff.rank(), deli => deli.is_open = false)
  expect broken_by("bo", Role.staff.rank(), deli => {
    deli.is_open = false
    order_for_bo(edit deli, 4)
  }) == rule
}

// Bo orders, after someone has had this many orders canceled.
fn broken_after_cancels(count: Int, canceled: Order) -> Text? {
  var before = small_deli()
  for i in 0..count {
    _ = before.add_order(Order { ..canceled, bag_id: "{i}", status: :canceled }, slip)
  }

  broken_by("bo", before: before, deli => order_for_bo(edit deli, 4))
}

test "no order is taken from someone who keeps canceling" {
  rule = "no order is taken from someone who keeps canceling"
  recent = Order { ..order_for("bo"), placed_at: Moment.epoch() - 24h + 1ms }
  expect broken_after_cancels(25, recent) == rule
  expect broken_after_cancels(24, recent) is none
  expect broken_after_cancels(25, Order { ..recent, placed_at: Moment.epoch() - 24h }) is none
  expect broken_after_cancels(25, Order { ..recent, customer_id: "cy" }) is none
  expect broken_after_cancels(25, Order { ..recent, staff_reason: "" }) is none
}

fn move_with_reason(edit deli: State, status: Status, on_hand: Portions) {
  move_order(edit deli, status, on_hand)
  _ = deli.orders.update(1, it => it.staff_reason = "")
}

test "an order says when it was placed, and who canceled it" {
  rule = "an order says when it was placed, and who canceled it"
  staff = Role.staff.rank()
  expect is_allowed("sam", staff, deli => move_with_reason(edit deli, :canceled, 5))
  expect broken_by("sam", staff, deli => move_order(edit deli, :canceled, 5)) == rule
  expect broken_by("sam", staff, deli => move_with_reason(edit deli, :making, 3)) == rule
  expect broken_by("ann", deli => move_with_reason(edit deli, :canceled, 5)) == rule
  expect broken_by("bo", deli => {
    order_for_bo(edit deli, 4)
    _ = deli.orders.update(2, it => it.placed_at = it.placed_at - 24h)
  }) == rule
}

// ## Room

// Two Plains with extra ham, for this many minutes after the tests' clock.
fn booking_for(customer_id: Str, minutes: Int?, room: Room?) -> Order {
  lines: List<Line> = [Line { item: extra_ham(), quantity: 2 }]
  pickup_at = minutes.map(it => Moment.epoch() + 1m * it)
  Order { ..order_for(customer_id), lines, portions: tally(lines), pickup_at, room }
}

fn place(edit deli: State, order: Order) {
  for id, count in order.portions { _ = deli.ingredients.update(id, it => it.held += count) }
  _ = deli.add_order(order, slip)
}

// The pace is three, and Cy has booked two sandwiches at 1:00.
fn busy_deli() -> State {
  var deli = State { ..small_deli(), schedule: night_shift(3) }
  set_rye(edit deli, 99, 1)
  set_ham(edit deli, 99, 2)
  place(edit deli, booking_for("cy", 60, [2, 0, 0, 0]))
  deli
}

fn broken_by_booking(minutes: Int?, room: Room?, before: State = busy_deli()) -> Text? {
  broken_by("bo", before: before, deli => place(edit deli, booking_for("bo", minutes, room)))
}

test "a new order is for a pickup time, and takes just its own room from what's left" {
  rule = "a new order is for a pickup time, and takes just its own room from what's left"
  expect broken_by_booking(60, [1, 1, 0, 0]) is none
  expect broken_by_booking(15, [2, 0, 0, 0]) is none

  expect broken_by_booking(60, [2, 0, 0, 0]) == rule
  expect broken_by_booking(105, [0, 0, 0, 2]) == rule
  expect broken_by_booking(30, none) == rule
  expect broken_by_booking(30, [0, 0, 0, 0]) == rule
  expect broken_by_booking(30, [1, 0, 0, 0]) == rule
  expect broken_by_booking(30, [2, 1, 0, 0]) == rule
  expect broken_by_booking(15, [1, 1, 0, 0]) == rule
  expect broken_by_booking(135, [0, 2, 0, 0]) == rule
  expect broken_by_booking(each(none, some(0), some(20)), [2, 0, 0, 0]) == rule
  expect broken_by_booking(30, [2, 0, 0, 0], State { ..busy_deli(), schedule: none }) == rule
}

test "orders are taken one at a time" {
  broken = broken_by("bo", before: busy_deli(), deli => {
    order = booking_for("bo", 30, [2, 0, 0, 0])
    place(edit deli, order)
    place(edit deli, Order { ..order, bag_id: "another" })
  })

  expect broken == "orders are taken one at a time"
}

test "no order's room ever moves" {
  broken = broken_by("sam", Role.staff.rank(), busy_deli(), deli => {
    _ = deli.orders.update(2, order => {
      order.status = :making
      order.room = [1, 1, 0, 0]
    })
  })

  expect broken == "an order only moves forward, and is never rewritten"
}
