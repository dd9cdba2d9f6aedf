// These tests break each rule in `State.rules` on purpose. The mutations never do, so nothing else
// would notice if a rule were weakened or removed.

fn ingredient(name: Name, kind: Kind, on_hand: Portions) -> Ingredient {
  Ingredient { name, kind, extra_price: 0, on_hand }
}

fn small_deli() -> State {
  var deli = State {}
  deli.ingredients.insert("rye", ingredient("Rye", :dark_loaf, 5))
  deli.ingredients.insert("ham", ingredient("Ham", :ham, 5))
  fillings: Fillings = [Filling { id: "ham" }]
  deli.recipes.insert("plain", Recipe { name: "Plain", price: 5, bread_id: "rye", fillings })
  deli.menu_order.push("plain")
  deli
}

// Returns whether the rules let `user_id` make this edit to the small deli.
fn is_allowed(user_id: Str, role: Int = 0, make_edit: fn(edit State)) -> Bool {
  before = small_deli()
  var after = copy before, tx = saved_state.fake_tx(user_id, Moment.epoch(), role)
  make_edit(edit after)
  saved_state.run_rules(before, after, edit tx)
  tx.broken_rule is none  // It's an Error, whose text() is the rule's message, or else its name.
}

test "only staff can set someone else's name" {
  expect is_allowed("ann", current => current.names.put("ann", "Ann"))
  expect not is_allowed("bo", current => current.names.put("ann", "Ann"))
  expect is_allowed("bo", Role.staff.rank(), current => current.names.put("ann", "Ann"))
}

test "only staff can change the pantry" {
  more_ham = ingredient("Ham", :ham, 9)
  expect is_allowed("sam", Role.staff.rank(), deli => deli.ingredients.put("ham", more_ham))
  expect not is_allowed("ann", deli => deli.ingredients.put("ham", more_ham))
}

test "only staff can change the menu" {
  expect is_allowed("sam", Role.staff.rank(), deli => deli.recipes.remove("plain"))
  expect not is_allowed("ann", deli => deli.recipes.remove("plain"))
  expect not is_allowed("ann", deli => deli.menu_order.clear())
}

test "a recipe's bread and fillings are in the pantry" {
  staff = Role.staff.rank()
  expect not is_allowed("sam", staff, deli => deli.ingredients.remove("ham"))
  expect not is_allowed(
    "sam",
    staff,
    deli => deli.ingredients.put("rye", ingredient("Rye", :ham, 5)),
  )
  expect not is_allowed(
    "sam",
    staff,
    deli => _ = deli.recipes.update("plain", it => it.bread_id = "roll"),
  )
}

test "a recipe has a filling, and lists each one once" {
  expect Fillings.of([]) is none
  expect Fillings.of([Filling { id: "ham" }, Filling { id: "ham", portions: 2 }]) is none
}
