// These tests break each rule in `State.rules` on purpose. The mutations never do, so nothing else
// would notice if a rule were weakened or removed.
import ../share/lines { Item, Line, Part, tally }

fn ingredient(name: Name, kind: Kind, on_hand: Portions) -> Ingredient {
  Ingredient { name, kind, extra_price: 0, on_hand }
}

// An order for a sandwich that has only doubled ham.
fn order_for(customer_id: Str, ham_id: Str = "ham") -> Order {
  part = Part { id: ham_id, name: "Ham", kind: :ham, serving: 1, amount: :double }
  item = Item { sandwich_id: "plain", name: "Plain", price: 5, parts: [part] }
  lines: List<Line> = [Line { item, quantity: 1 }]
  Order { customer_id, bag_id: "bag", portions: tally(lines), lines, placed_at: Moment.epoch() }
}

fn set_ham(edit deli: State, on_hand: Portions, held: Portions) {
  deli.ingredients.put("ham", Ingredient { ..ingredient("Ham", :ham, on_hand), held })
}

// Ann's order, number 1, holds two of the five portions of ham.
fn small_deli() -> State {
  var deli = State {}
  deli.ingredients.insert("rye", ingredient("Rye", :dark_loaf, 5))
  deli.ingredients.insert("ham", ingredient("Ham", :ham, 5))
  fillings: Fillings = [Filling { id: "ham" }]
  deli.recipes.insert("plain", Recipe { name: "Plain", price: 5, bread_id: "rye", fillings })
  deli.recipes.insert("posh", Recipe { name: "Posh", price: 9, bread_id: "rye", fillings })
  deli.menu_order = ["plain", "posh"]
  deli.orders.insert(1, order_for("ann"))
  set_ham(edit deli, 5, 2)
  deli
}

// Returns whether the rules let `user_id` make this edit to the small deli.
fn is_allowed(user_id: Str, role: Int = 0, make_edit: fn(edit State)) -> Bool {
  before = small_deli()
  var after = copy before, tx = saved_state.fake_tx(user_id, Moment.epoch(), role)
  make_edit(edit after)
  saved_state.run_rules(before, after, edit tx)
  tx.broken_rule is none  // It's an Error, whose text() is the rule's message, or else its name.
}

test "only staff can set someone else's name" {
  expect is_allowed("ann", current => current.names.put("ann", "Ann"))
  expect not is_allowed("bo", current => current.names.put("ann", "Ann"))
  expect is_allowed("bo", Role.staff.rank(), current => current.names.put("ann", "Ann"))
}

test "only staff can change the pantry" {
  expect is_allowed("sam", Role.staff.rank(), deli => set_ham(edit deli, 9, 2))
  expect not is_allowed("ann", deli => set_ham(edit deli, 9, 2))
}

fn delete_plain(edit deli: State) {
  deli.recipes.remove("plain")
  deli.menu_order.retain(id => id != "plain")
}

test "only staff can change the menu" {
  expect is_allowed("sam", Role.staff.rank(), deli => delete_plain(edit deli))
  expect not is_allowed("ann", deli => delete_plain(edit deli))
  expect is_allowed("sam", Role.staff.rank(), deli => deli.menu_order.reverse())
  expect not is_allowed("ann", deli => deli.menu_order.reverse())
}

test "every recipe has one place in the menu's order" {
  staff = Role.staff.rank()
  expect not is_allowed("sam", staff, deli => deli.menu_order.clear())
  expect not is_allowed("sam", staff, deli => deli.menu_order.push(each("plain", "unknown")))
  expect not is_allowed("sam", staff, deli => deli.recipes.remove("plain"))
}

test "a recipe's bread and fillings are in the pantry" {
  staff = Role.staff.rank()
  expect not is_allowed("sam", staff, deli => deli.ingredients.remove("rye"))
  expect not is_allowed(
    "sam",
    staff,
    deli => deli.ingredients.put("rye", ingredient("Rye", :ham, 5)),
  )
  expect not is_allowed(
    "sam",
    staff,
    deli => _ = deli.recipes.update("plain", it => it.bread_id = "roll"),
  )
}

test "a recipe has a filling, and lists each one once" {
  expect Fillings.of([]) is none
  expect Fillings.of([Filling { id: "ham" }, Filling { id: "ham", portions: 2 }]) is none
}

fn order_for_bo(edit deli: State, held: Portions) {
  deli.orders.insert(2, order_for("bo"))
  set_ham(edit deli, 5, held)
}

test "nobody can order in someone else's name" {
  expect is_allowed("bo", deli => order_for_bo(edit deli, 4))
  expect not is_allowed("cy", deli => order_for_bo(edit deli, 4))
  expect not is_allowed("cy", deli => deli.slips.put(1, Private("ann", Slip {
    name: "Cy",
    note: "",
  })))
}

test "what's held is exactly what waiting orders need" {
  expect not is_allowed("bo", deli => order_for_bo(edit deli, each(2, 3, 5)))
  expect not is_allowed("sam", Role.staff.rank(), deli => set_ham(edit deli, 5, each(1, 3)))
}

test "an order only holds what's in the pantry" {
  expect not is_allowed("bo", deli => deli.orders.insert(2, order_for("bo", ham_id: "spam")))
}

// Gives Ann's order this status, and leaves this much ham with none held.
fn move_order(edit deli: State, status: Status, on_hand: Portions) {
  deli.orders.put(1, Order { ..order_for("ann"), status })
  set_ham(edit deli, on_hand, 0)
}

test "all that a customer can do is cancel their own order" {
  expect is_allowed("ann", deli => move_order(edit deli, :canceled, 5))
  expect not is_allowed("bo", deli => move_order(edit deli, :canceled, 5))
}

test "an order only moves forward, and is never rewritten" {
  staff = Role.staff.rank()
  expect is_allowed("sam", staff, deli => move_order(edit deli, :making, 3))
  expect not is_allowed("sam", staff, deli => move_order(edit deli, each(:ready, :written_off), 3))
  expect not is_allowed("sam", staff, deli => {
    move_order(edit deli, :making, 3)
    deli.orders.put(1, Order { ..order_for("ann"), status: :making, bag_id: "another" })
  })

  expect not is_allowed("sam", staff, deli => {
    deli.orders.remove(1)
    set_ham(edit deli, 5, 0)
  })
}

test "an order's portions leave their trays just when it's started" {
  staff = Role.staff.rank()
  expect not is_allowed("sam", staff, deli => move_order(edit deli, :making, each(2, 4, 5)))
  expect not is_allowed("sam", staff, deli => move_order(edit deli, :canceled, each(3, 7)))
}

test "only staff can pause ordering, and then no order is taken" {
  expect not is_allowed("ann", deli => deli.is_open = false)
  expect is_allowed("bo", Role.staff.rank(), deli => deli.is_open = false)
  expect not is_allowed("bo", Role.staff.rank(), deli => {
    deli.is_open = false
    order_for_bo(edit deli, 4)
  })
}
