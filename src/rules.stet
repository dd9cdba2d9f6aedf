// The rules that every change to the saved data has to follow. If one is broken, nothing is saved.
// Those with `proved require` are also proved of every mutation, including any that's added later.
// state.tests breaks each of them on purpose.
part of state

pub State is saved_state.Stored {
  keeps_members = true
  keeps_jobs = true
  staff_role = Role.staff.rank()  // The lowest rank for an export that takes `Staff`.

  fn rules(before: State, after: State, edit tx: saved_state.Tx) {
    rules_on_who_may_change_what(before, after, edit tx)
    rules_on_a_new_order(before, after, edit tx)
    rules_on_later_steps(before, after, edit tx)

    // This one is about both a new order and its later steps. Keep it here, since the others'
    // `proved require` lines are only passed on to the mutations if this function has one too.
    are_truthful =
      after.orders.all_changes(before.orders, (_, was, now) => is_truthful(was, now, tx))
    kept_record =
      tx.keeps_rule("an order says when it was placed, and who canceled it", are_truthful)
    proved require kept_record
  }

  // A new release also tests these on the rows that it starts with.
  fn invariants(before: State, after: State, edit checks: saved_state.Checks) {
    State { ingredients, orders, .. } = after

    checks.guard_rule("a recipe's bread and fillings are in the pantry", are_recipes_stocked(after))
    checks.guard_rule("every recipe has one place in the menu's order", are_recipes_in_order(after))

    is_zone_known = after.schedule == before.schedule or has_known_zone(after)
    checks.guard_rule("the deli's time zone is a known one", is_zone_known)

    is_real_food = orders.all_new_values(
      before.orders,
      order => (order.status, order.portions),
      ((status, portions)) => status is not :waiting
        or portions.all((id, count) => count == 0 or ingredients.has(id)),
    )
    kept_real = checks.keeps_rule("an order only holds what's in the pantry", is_real_food)
    proved require kept_real

    add_up = ingredient_ids(before, after).all(id => {
      orders.total_change(before.orders, order => order.holds(id))
        == after.held(id) - before.held(id)
    })

    kept_holds = checks.keeps_rule("what's held is exactly what waiting orders need", add_up)
    proved require kept_holds
  }
}

// ## Who may change what

fn rules_on_who_may_change_what(before: State, after: State, edit tx: saved_state.Tx) {
  // A new table won't compile until it's listed here.
  State { names, ingredients, recipes, menu_order, is_open, schedule, inviters, orders, slips } =
    after
  is_staff = tx.role >= Role.staff.rank()

  only_own_name = names.all_changes(before.names, (member_id, _, _) => member_id == tx.user_id)
  tx.guard_rule("only staff can set someone else's name", is_staff or only_own_name)

  only_as_self = inviters.all_changes(before.inviters, (_, _, now) => {
    is_staff and (now is none or now == tx.user_id)
  })

  tx.guard_rule("only staff can record an invitation, and only as their own", only_as_self)

  same_pantry =
    ingredients.all_changes(before.ingredients, (_, was, now) => differs_only_in_held(was, now))
  kept_pantry = tx.keeps_rule("only staff can change the pantry", is_staff or same_pantry)
  proved require kept_pantry

  same_menu = recipes.all_changes(before.recipes, (_, _, _) => false)
    and menu_order == before.menu_order
    and is_open == before.is_open
  kept_menu = tx.keeps_rule("only staff can change the menu", is_staff or same_menu)
  proved require kept_menu

  kept_schedule = tx.keeps_rule(
    "only staff can change the hours, zone or pace",
    is_staff or schedule == before.schedule,
  )
  proved require kept_schedule

  are_own = orders.all_new_values(before.orders, order => order.customer_id, id => id == tx.user_id)
    and slips.all_changes(before.slips, (_, was, now) => was is none and now?.owner == tx.user_id)
  kept_owners = tx.keeps_rule("nobody can order in someone else's name", are_own)
  proved require kept_owners

  only_cancels = orders.all_changes(before.orders, (_, was, now) => {
    order = was else return true
    order.customer_id == tx.user_id and now?.status == :canceled
  })

  kept_only_cancels =
    tx.keeps_rule("all that a customer can do is cancel their own order", is_staff or only_cancels)
  proved require kept_only_cancels
}

fn differs_only_in_held(was: Ingredient?, now: Ingredient?) -> Bool {
  was.map(it => Ingredient { ..it, held: 0 }) == now.map(it => Ingredient { ..it, held: 0 })
}

// ## A new order

fn rules_on_a_new_order(before: State, after: State, edit tx: saved_state.Tx) {
  have_slips = all_new_orders(before, after, (number, order) => {
    after.slips.get(number)?.owner == order.customer_id
  })

  kept_slips = tx.keeps_rule("an order is saved with its customer's slip", have_slips)
  proved require kept_slips

  none_added = all_new_orders(before, after, (_, _) => false)
  kept_pause =
    tx.keeps_rule("no order is taken while ordering is paused", after.is_open or none_added)
  proved require kept_pause

  kept_cancel_limit = tx.keeps_rule(
    "no order is taken from someone who keeps canceling",
    none_added or before.own_recent_cancels(tx).size < max_daily_cancels,
  )
  proved require kept_cancel_limit

  are_as_listed =
    all_new_orders(before, after, (_, order) => order.lines.all(line => before.sells(line.item)))
  kept_prices = tx.keeps_rule("a new order has the menu's recipes and prices", are_as_listed)
  proved require kept_prices

  have_room = all_new_orders(before, after, (_, order) => before.has_room_for(order, tx.now))
  kept_room = tx.keeps_rule(
    "a new order is for a pickup time, and takes just its own room from what's left",
    have_room,
  )
  proved require kept_room

  // Otherwise two orders could each be judged by the same room.
  are_next = all_new_orders(before, after, (number, _) => number == before.orders.size() + 1)
  kept_turns = tx.keeps_rule("orders are taken one at a time", are_next)
  proved require kept_turns
}

// Whether each order that this change adds passes the test, which is given its number too.
fn all_new_orders(before: State, after: State, passes: pure fn(Int, Order) -> Bool) -> Bool {
  after.orders.all_changes(before.orders, (number, was, now) => {
    was is not none or (now is some(order) and passes(number, order))
  })
}

// Whether an item has a listed recipe and its price. This goes by the saved rows, and shares no
// code with the menu that it checks.
pub fn State.sells(self, item: Item) -> Bool {
  recipe = @recipes.get(item.sandwich_id) else return false
  recipe.is_listed
    and item.name == recipe.name
    and item.parts.size == recipe.fillings.size + 1
    and @is_part(item.parts[0], recipe.bread_id, recipe.bread_portions)
    and (every i, filling in recipe.fillings {
      @is_part(item.parts[i + 1], filling.id, filling.portions)
    })
    and i128(item.price.units) - recipe.price.units == item.parts.sum(part => @extra_cents(part))
}

fn State.is_part(self, part: Part, id: Str, serving: Serving) -> Bool {
  tray = @ingredients.get(id) else return false
  part.id == id
    and part.serving == serving
    and part.name == tray.name
    and part.kind == tray.kind
    and (part.amount is :regular or not tray.kind.is_bread)
}

pub fn State.extra_cents(self, part: Part) -> i128 {
  if part.amount is not :double { return 0 }
  tray = @ingredients.get(part.id) else return 0
  part.serving * tray.extra_price.units
}

// This shares no code with the fitting that it checks.
fn State.has_room_for(self, order: Order, now: Moment) -> Bool {
  schedule = @schedule else return order.room is none
  (some(time), some(room)) = (order.pickup_at, order.room) else return false
  timetable = schedule.timetable()
  timetable.is_pickup_time(time, now)
    and room.sum() == order.lines.sum(line => Int(line.quantity))
    and every back in 0..4 {
      ends_at = time - 15m * back
      room[back] == 0
        or (timetable.is_pickup_time(ends_at, now)
          and room[back] <= schedule.pace - @booked(ends_at))
    }
}

// ## An order's later steps

fn rules_on_later_steps(before: State, after: State, edit tx: saved_state.Tx) {
  move_forward = after.orders.all_changes(before.orders, (_, was, now) => is_one_step(was, now))
  kept_steps = tx.keeps_rule("an order only moves forward, and is never rewritten", move_forward)
  proved require kept_steps

  are_exact = trays_follow_orders(before, after)
  kept_trays =
    tx.keeps_rule("an order's portions leave their trays just when it's started", are_exact)
  proved require kept_trays
}

fn is_one_step(was: Order?, now: Order?) -> Bool {
  later = now else return false
  earlier = was else return later.status is :waiting
  may_follow(earlier.status, later.status)
    and later == Order { ..earlier, status: later.status, staff_reason: later.staff_reason }
}

table may_follow(earlier: Status, later: Status) -> Bool {
  :waiting | :making or :canceled       => true
  :making  | :ready or :written_off     => true
  :ready   | :picked_up or :written_off => true
  _        | _                          => false
}

// Staff can set a tray's count to anything, but not in the same change as an order.
fn trays_follow_orders(before: State, after: State) -> Bool {
  if after.orders.all_changes(before.orders, (_, _, _) => false) { return true }
  ingredient_ids(before, after).all(id => {
    used = after.orders.total_change(before.orders, order => order.has_used(id))
    used == before.on_hand(id) - after.on_hand(id)
  })
}

// The limit on canceling goes by these fields, and so does what the customer is told.
fn is_truthful(was: Order?, now: Order?, tx: saved_state.Tx) -> Bool {
  order = now else return true
  if was is none {
    return order.placed_at == tx.now and order.staff_reason is none
  }

  if order.status is not (:canceled | :written_off) {
    return order.staff_reason == was?.staff_reason
  }

  is_staff = tx.role >= Role.staff.rank()
  if order.staff_reason is none { order.customer_id == tx.user_id } else { is_staff }
}

// ## For the invariants

fn are_recipes_stocked(db: State) -> Bool {
  db.recipes.all().values().all(recipe => db.has_ingredients_for(recipe))
}

fn are_recipes_in_order(db: State) -> Bool { db.menu_order.sorted() == db.recipes.all().keys() }

// Those two guards are run on every change, so what's proved of a sound state is true of a saved
// one.
pub fn guards_make_it_sound(db: State) -> ProofOnly<Bool> {
  claim result

  have_passed = are_recipes_stocked(db) and are_recipes_in_order(db)
  proof_only(if have_passed { db.is_sound() })
}

pub spec fn State.is_sound(self) -> Bool {
  every id: Text {
    if @recipes.row(id) is some(recipe) { @menu_order.has(id) and @has_ingredients_for(recipe) }
  }
}

fn has_known_zone(db: State) -> Bool {
  schedule = db.schedule else return true
  tzdata.load(schedule.zone) is not none
}

// ## The trays, before and after

fn ingredient_ids(before: State, after: State) -> List<Text> {
  before.ingredients.all().keys() + after.ingredients.all().keys()
}

fn State.held(self, id: Str) -> Int { @ingredients.get(id)?.held else 0 }
fn State.on_hand(self, id: Str) -> Int { @ingredients.get(id)?.on_hand else 0 }
