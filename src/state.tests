// These tests break each rule in `State.rules` on purpose. The mutations never do, so nothing else
// would notice if a rule were weakened or removed.
import ../share/lines { Item, Line, Part, tally }

fn ingredient(name: Name, kind: Kind, on_hand: Portions) -> Ingredient {
  Ingredient { name, kind, extra_price: 1, on_hand }
}

// A Plain with its ham doubled, which costs a dollar more.
fn extra_ham() -> Item {
  parts: List<Part> = [
    Part { id: "rye", name: "Rye", kind: :dark_loaf, serving: 1, amount: :regular },
    Part { id: "ham", name: "Ham", kind: :ham, serving: 1, amount: :double },
  ]

  Item { sandwich_id: "plain", name: "Plain", price: 6, parts }
}

fn order_for(customer_id: Str, item: Item = extra_ham()) -> Order {
  lines: List<Line> = [Line { item, quantity: 1 }]
  Order { customer_id, bag_id: "bag", portions: tally(lines), lines, placed_at: Moment.epoch() }
}

fn set_rye(edit deli: State, on_hand: Portions, held: Portions) {
  deli.ingredients.put("rye", Ingredient { ..ingredient("Rye", :dark_loaf, on_hand), held })
}

fn set_ham(edit deli: State, on_hand: Portions, held: Portions) {
  deli.ingredients.put("ham", Ingredient { ..ingredient("Ham", :ham, on_hand), held })
}

// Ann's order, number 1, holds one of the five portions of rye, and two of the five of ham.
fn small_deli() -> State {
  var deli = State {}
  fillings: Fillings = [Filling { id: "ham" }]
  deli.recipes.insert("plain", Recipe { name: "Plain", price: 5, bread_id: "rye", fillings })
  deli.recipes.insert("posh", Recipe { name: "Posh", price: 9, bread_id: "bun", fillings })
  deli.ingredients.insert("bun", ingredient("Bun", :roll, 0))
  deli.menu_order = ["plain", "posh"]
  deli.orders.insert(1, order_for("ann"))
  set_rye(edit deli, 5, 1)
  set_ham(edit deli, 5, 2)
  deli
}

// Returns the first rule that's broken when `user_id` makes this edit.
fn broken_by(
  user_id: Str,
  role: Int = 0,
  before: State = small_deli(),
  make_edit: fn(edit State),
) -> Text? {
  var after = copy before, tx = saved_state.fake_tx(user_id, Moment.epoch(), role)
  make_edit(edit after)
  saved_state.run_rules(before, after, edit tx)
  tx.broken_rule.map(rule => Text(rule.text()))
}

fn is_allowed(user_id: Str, role: Int = 0, make_edit: fn(edit State)) -> Bool {
  broken_by(user_id, role, make_edit) is none
}

test "only staff can set someone else's name" {
  expect is_allowed("ann", current => current.names.put("ann", "Ann"))
  expect not is_allowed("bo", current => current.names.put("ann", "Ann"))
  expect is_allowed("bo", Role.staff.rank(), current => current.names.put("ann", "Ann"))
}

test "only staff can change the pantry" {
  expect is_allowed("sam", Role.staff.rank(), deli => set_ham(edit deli, 9, 2))
  expect not is_allowed("ann", deli => set_ham(edit deli, 9, 2))
}

fn delete_plain(edit deli: State) {
  deli.recipes.remove("plain")
  deli.menu_order.retain(id => id != "plain")
}

test "only staff can change the menu" {
  expect is_allowed("sam", Role.staff.rank(), deli => delete_plain(edit deli))
  expect not is_allowed("ann", deli => delete_plain(edit deli))
  expect is_allowed("sam", Role.staff.rank(), deli => deli.menu_order.reverse())
  expect not is_allowed("ann", deli => deli.menu_order.reverse())
}

test "every recipe has one place in the menu's order" {
  staff = Role.staff.rank()
  expect not is_allowed("sam", staff, deli => deli.menu_order.clear())
  expect not is_allowed("sam", staff, deli => deli.menu_order.push(each("plain", "unknown")))
  expect not is_allowed("sam", staff, deli => deli.recipes.remove("plain"))
}

test "a recipe's bread and fillings are in the pantry" {
  staff = Role.staff.rank()
  expect not is_allowed("sam", staff, deli => deli.ingredients.remove("bun"))
  expect not is_allowed(
    "sam",
    staff,
    deli => deli.ingredients.put("bun", ingredient("Bun", :ham, 5)),
  )
  expect not is_allowed(
    "sam",
    staff,
    deli => _ = deli.recipes.update("plain", it => it.bread_id = "roll"),
  )
}

test "a recipe has a filling, and lists each one once" {
  expect Fillings.of([]) is none
  expect Fillings.of([Filling { id: "ham" }, Filling { id: "ham", portions: 2 }]) is none
}

fn order_for_bo(edit deli: State, held: Portions) {
  deli.orders.insert(2, order_for("bo"))
  set_rye(edit deli, 5, 2)
  set_ham(edit deli, 5, held)
}

test "nobody can order in someone else's name" {
  expect is_allowed("bo", deli => order_for_bo(edit deli, 4))
  expect not is_allowed("cy", deli => order_for_bo(edit deli, 4))
  expect not is_allowed("cy", deli => deli.slips.put(1, Private("ann", Slip {
    name: "Cy",
    note: "",
  })))
}

test "what's held is exactly what waiting orders need" {
  expect not is_allowed("bo", deli => order_for_bo(edit deli, each(2, 3, 5)))
  expect not is_allowed("sam", Role.staff.rank(), deli => set_ham(edit deli, 5, each(1, 3)))
}

test "an order only holds what's in the pantry" {
  var posh = Item { ..extra_ham(), sandwich_id: "posh", name: "Posh", price: 10 }
  posh.parts[0] = Part { id: "bun", name: "Bun", kind: :roll, serving: 1, amount: :regular }
  broken = broken_by("bo", Role.staff.rank(), deli => {
    deli.orders.insert(2, order_for("bo", posh))
    set_ham(edit deli, 5, 4)
    _ = deli.recipes.update("posh", it => it.bread_id = "rye")
    deli.ingredients.remove("bun")
  })

  expect broken == "an order only holds what's in the pantry"
}

// Whether Bo may order a Plain with extra ham once it's been altered, if he holds what it takes.
fn may_order(alter: fn(edit Item)) -> Bool {
  var item = extra_ham()
  alter(edit item)
  order = order_for("bo", item)
  is_allowed("bo", deli => {
    for id, count in order.portions { _ = deli.ingredients.update(id, it => it.held += count) }
    deli.orders.insert(2, order)
  })
}

test "a new order has the menu's recipes and prices" {
  expect may_order(_ => {})
  expect may_order(it => {
    it.parts[1].amount = each(:off, :regular)
    it.price = 5
  })

  expect not may_order(it => it.price = each(5, 5.99, 6.01))
  expect not may_order(it => it.sandwich_id = each("posh", "unknown"))
  expect not may_order(it => it.name = "Posh")
  expect not may_order(it => it.parts[0].amount = :off)
  expect not may_order(it => it.parts[0].serving = 2)
  expect not may_order(it => it.parts[0].id = "ham")
  expect not may_order(it => it.parts[1].name = "Lobster")
  expect not may_order(it => it.parts[1].kind = :salad)
  expect not may_order(it => it.parts.push(it.parts[0]))
}

test "a sandwich that's off the menu can't be ordered" {
  var before = small_deli()
  _ = before.recipes.update("plain", it => it.is_listed = false)
  expect broken_by("bo", before: before, deli => order_for_bo(edit deli, 4))
    == "a new order has the menu's recipes and prices"
}

// Gives Ann's order this status, and leaves this much ham with none held.
fn move_order(edit deli: State, status: Status, on_hand: Portions) {
  deli.orders.put(1, Order { ..order_for("ann"), status })
  set_rye(edit deli, if status is :canceled { 5 } else { 4 }, 0)
  set_ham(edit deli, on_hand, 0)
}

test "all that a customer can do is cancel their own order" {
  expect is_allowed("ann", deli => move_order(edit deli, :canceled, 5))
  expect not is_allowed("bo", deli => move_order(edit deli, :canceled, 5))
}

test "an order only moves forward, and is never rewritten" {
  staff = Role.staff.rank()
  expect is_allowed("sam", staff, deli => move_order(edit deli, :making, 3))
  expect not is_allowed("sam", staff, deli => move_order(edit deli, each(:ready, :written_off), 3))
  expect not is_allowed("sam", staff, deli => {
    move_order(edit deli, :making, 3)
    deli.orders.put(1, Order { ..order_for("ann"), status: :making, bag_id: "another" })
  })

  expect not is_allowed("sam", staff, deli => {
    deli.orders.remove(1)
    set_ham(edit deli, 5, 0)
  })
}

test "an order's portions leave their trays just when it's started" {
  staff = Role.staff.rank()
  expect not is_allowed("sam", staff, deli => move_order(edit deli, :making, each(2, 4, 5)))
  expect not is_allowed("sam", staff, deli => move_order(edit deli, :canceled, each(3, 7)))
}

test "only staff can pause ordering, and then no order is taken" {
  expect not is_allowed("ann", deli => deli.is_open = false)
  expect is_allowed("bo", Role.staff.rank(), deli => deli.is_open = false)
  expect not is_allowed("bo", Role.staff.rank(), deli => {
    deli.is_open = false
    order_for_bo(edit deli, 4)
  })
}
