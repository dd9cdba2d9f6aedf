// Whole days at the deli, checked against the plain one in plain_deli.tests.
import tasks
import server/scenarios { Reply, kill, start, wait }
import ./account { joined }
import ./helpers/delis { open_small_deli }
import ./helpers/racing { Lag, race }
import ./helpers/requests { menu_line, ordering, recount, set_hours }
import ./main { play }
import ./orders
import ./plain_calls { Shop, open_shop }
import ./plain_deli { Customer, Dish, Food, Hours, Model, Need, Placed, Plan, Request, Shift, Zone }

with scenarios

type Few = Int where 1 <= it <= 3
type Count = Int where 0 <= it <= 12
type Position = Int where 0 <= it <= 2  // A bag has one line or two.
type Topping = Int where 2 <= it <= 4

pub table Choice | times: Int {
  regular        | 1
  off            | 0
  double         | 2
}

// How many quarter hours after the latest one an order is for.
type Soon = Int where 0 <= it <= 6
type Far = Int where 47 <= it <= 49
pub type When = soon(Soon) | at_once | far(Far) | between_quarters

// A bag's time is that of its first wish.
pub data Wish {
  dish: Dish,
  ham: Choice = :regular,
  swiss: Choice = :regular,
  avocado: Choice = :regular,
  quantity: Few = 1,
  when: When = :at_once,
}

pub type Rewrite =
  | dearer
  | other_bread
  | with_filling(Topping, Few, Bool)
  | without_last
  | off_or_on_menu

// A u8 picks one of the orders so far, counting back from the newest.
pub type Step =
  | order(Customer, Wish, Wish?)
  | order_from_opening_menu(Customer, Wish)
  | send_bag_again(u8)
  | send_same_bag_as(Customer, u8)
  | cancel(u8)
  | cancel_as(Customer, u8)
  | advance(u8)
  | staff_cancel(u8)
  | remake(u8, Position)
  | prepare(Food, Few)
  | recount(Food, Count)
  | throw_out(Food, Food)
  | charge_more_for(Food)
  | rewrite(Dish, Rewrite)
  | pause_or_resume
  | set_hours(Zone, Shift, Shift, Few)
  | let_time_pass(Few)
  | restart

type Steps = List<Step> where it.size <= 30

// What someone sends for this step, if their screen shows the model as it is now. It's none if
// there's nothing to send.
pub fn request_for(step: Step, model: Model) -> Request? {
  match step {
    :order(customer, wish, none) => new_bag(customer, [wish], model, seen: model)
    :order(customer, wish, some(another)) => new_bag(customer, [wish, another], model, seen: model)
    :order_from_opening_menu(customer, wish) => new_bag(customer, [wish], model)
    :send_bag_again(back) => :place(Placed { ..(try recent(model, back)).1, status: :waiting })
    :send_same_bag_as(customer, back) =>
      :place(Placed { ..(try recent(model, back)).1, customer, status: :waiting })
    :cancel(back) => {
      (number, order) = try recent(model, back)
      :cancel(order.customer, number)
    }
    :cancel_as(customer, back) => :cancel(customer, (try recent(model, back)).0)
    :advance(back) => {
      (number, order) = try recent(model, back)
      :advance(number, order.status)
    }
    :staff_cancel(back) => {
      (number, order) = try recent(model, back)
      :staff_cancel(number, order.status)
    }
    :remake(back, position) => :remake((try recent(model, back)).0, position)
    :prepare(food, portions) => :add_batch(food, portions)
    :recount(food, count) => :recount(model.shelf(food), count)
    :throw_out(food, another) => :throw_out([model.shelf(food), model.shelf(another)])
    :charge_more_for(food) => :set_extra(model.shelf(food), model.extra_cents[food] + 5)
    :rewrite(dish, how) => :rewrite(dish, model.plans[dish], rewritten(model.plans[dish], how))
    :pause_or_resume => :set_open(not model.is_open)
    :set_hours(zone, monday, other_days, pace) =>
      :set_hours(model.hours, Hours { zone, monday, other_days, pace })
    :let_time_pass(_) | :restart => none
  }
}

fn new_bag(customer: Customer, wishes: [Wish], model: Model, seen: Model = Model {}) -> Request {
  picks = wishes.map(
    it => seen.pick(it.dish, [1, 1, it.ham.times, it.swiss.times, it.avocado.times], it.quantity)
  )
  latest_quarter = model.now - model.now % 15
  time: Int? = match wishes[0].when {
    :at_once => none
    :soon(quarters) => latest_quarter + 15 * quarters
    :far(quarters) => latest_quarter + 15 * quarters
    :between_quarters => latest_quarter + 50
  }

  :place(Placed { customer, bag: model.orders.size, picks, time })
}

fn recent(model: Model, back: Int) -> (Int, Placed)? {
  if model.orders.is_empty() { return none }
  number = model.orders.size - back % model.orders.size
  (number, model.orders[number - 1])
}

fn rewritten(take plan: Plan, how: Rewrite) -> Plan {
  match how {
    :dearer => plan.cents += 1
    :other_bread => plan.needs[0].food = 1 - plan.needs[0].food
    :with_filling(food, serving, is_optional) => {
      need = Need { food, serving, is_optional }
      if plan.needs.find_where(it => it.food == food) is some(at) {
        plan.needs[at] = need
      } else {
        plan.needs.push(need)
      }
    }
    :without_last => plan.needs.truncate(max(2, plan.needs.size - 1))
    :off_or_on_menu => plan.is_listed = not plan.is_listed
  }

  plan
}

// Takes a step in both delis, and returns whether they accepted it.
pub fn take_step(step: Step, shop: Shop, edit model: Model) -> Bool {
  if step is :restart {
    kill()
    start([])
  }

  if step is :let_time_pass(amount) {
    wait(5m * amount)
    model.now += 5 * amount
  }

  request = request_for(step, model) else return true
  is_accepted = model.answer(request)
  expect was_accepted(shop.call_for(request).send()) == is_accepted
  is_accepted
}

// A 500 isn't a refusal, since it means that only a rule or a guard stopped the route.
pub fn was_accepted(reply: Reply) -> Bool {
  expect reply.status() is 200 | 400 | 404 | 409
  reply.status() == 200
}

test "every screen matches the plain deli after every step of any day" (steps: Steps) {
  set_time_limit(5m)
  play(() => {
    shop = open_shop()
    var model = Model {}
    for step in steps {
      _ = take_step(step, shop, edit model)
      expect shop.first_difference(model) == none
    }
  })
}

// The days above soon run out of portions, so these have plenty, and run out of room instead.
type BusyStep =
  | order(Customer, Few, Soon)
  | large_order(Customer, Few, Few, Soon)
  | send_bag_again(u8)
  | cancel(u8)
  | advance(u8)
  | staff_cancel(u8)
  | remake(u8, Position)
  | set_hours(Zone, Shift, Few)
  | let_time_pass(Few)

type BusySteps = List<BusyStep> where it.size <= 20

table BusyStep.as_step(self) -> Step {
  :order(by, quantity, quarters)             => :order(by, Wish { dish: 0, quantity, when: :soon(quarters) }, none)
  :large_order(by, quantity, more, quarters) => :order(by, Wish { dish: 0, quantity, when: :soon(quarters) }, Wish { dish: 1, quantity: more })
  :send_bag_again(back)                      => :send_bag_again(back)
  :cancel(back)                              => :cancel(back)
  :advance(back)                             => :advance(back)
  :staff_cancel(back)                        => :staff_cancel(back)
  :remake(back, position)                    => :remake(back, position)
  :set_hours(zone, monday, pace)             => :set_hours(zone, monday, :all_day, pace)
  :let_time_pass(amount)                     => :let_time_pass(amount)
}

test "so does every screen on a day when the kitchen's time is what's short" (
  zone: Zone,
  pace: Few,
  steps: BusySteps,
) {
  set_time_limit(5m)
  play(() => {
    shop = open_shop()
    var model = Model {}
    for food in 0..5 {
      batch: Request = :add_batch(food, 500)
      expect model.answer(batch) and was_accepted(shop.call_for(batch).send())
    }

    expect take_step(:set_hours(zone, :all_day, :all_day, pace), shop, edit model)
    for step in steps {
      _ = take_step(step.as_step(), shop, edit model)
      expect shop.first_difference(model) == none
    }
  })
}

// ## Days that are worked out by hand
// These check the plain deli too, and don't leave it to chance that each refusal is reached.

// Each step comes with whether it's accepted. Returns the plain deli as it is after the last.
fn follow(day: [(Step, Bool)]) -> Model {
  shop = open_shop()
  var model = Model {}
  for (step, is_accepted) in day {
    expect take_step(step, shop, edit model) == is_accepted
    expect shop.first_difference(model) == none
  }

  model
}

test "a day that's worked out by hand" {
  day: List<(Step, Bool)> = [
    (:order(:ann, Wish { dish: 0, ham: :double }, none), true),
    (:send_same_bag_as(:bo, 0), false),  // That takes four portions of ham, and three are free.
    (:order(:bo, Wish { dish: 1 }, none), true),
    (:order(:cy, Wish { dish: 2 }, none), false),  // Bo has the only avocado.
    (:cancel_as(:cy, 0), false),
    (:recount(2, 4), false),
    (:recount(2, 5), true),
    (:rewrite(0, :with_filling(2, 1, false)), true),
    (:pause_or_resume, true),
    (:send_bag_again(1), true),
    (:cancel(1), true),  // Ann's four portions go back, though the recipe now takes fewer.
    (:order(:cy, Wish { dish: 0 }, none), false),
    (:restart, true),
    (:pause_or_resume, true),
    (:order_from_opening_menu(:cy, Wish { dish: 0 }), false),
    (:charge_more_for(3), true),
    (:order_from_opening_menu(:cy, Wish { dish: 2, swiss: :double, avocado: :off }), false),
    (:order_from_opening_menu(:cy, Wish { dish: 2, avocado: :off }), true),
    (:throw_out(0, 2), true),
    (:advance(1), true),
    (:cancel(1), false),
    (:staff_cancel(1), true),
    (:advance(1), false),
    (:staff_cancel(0), true),
    (:staff_cancel(0), false),
    (:prepare(4, 3), true),
    (:rewrite(2, :off_or_on_menu), true),
    (:order(:ann, Wish { dish: 2 }, none), false),
  ]

  play(() => {
    model = follow(day)
    expect model.on_hand == [2, 7, 0, 4, 3]
    expect model.orders.map(it => it.status) == [:canceled, :written_off, :canceled]
    expect model.orders.map(it => it.picks[0].cents) == [1050, 950, 725]
  })
}

test "a morning under the hours that's worked out by hand" {
  for_ten = Wish { dish: 1, avocado: :off, quantity: 3, when: :soon(4) }
  day: List<(Step, Bool)> = [
    (:order(:ann, Wish { dish: 2 }, none), true),
    (:set_hours(:utc, :morning, :closed, 2), true),  // That's 9:30 to 10:30.
    (:order(:bo, Wish { ..for_ten, when: :at_once }, none), false),
    (:order(:bo, Wish { ..for_ten, when: :between_quarters }, none), false),
    (:order(:bo, Wish { ..for_ten, when: :soon(3) }, none), false),
    (:order(:bo, for_ten, none), true),
    (:order(:cy, Wish { ..for_ten, quantity: 2 }, none), false),
    (:cancel(0), true),
    (:order(:cy, for_ten, none), true),
    (:advance(0), true),
    (:staff_cancel(0), true),
    (:restart, true),
    (:order(:cy, Wish { ..for_ten, quantity: 2 }, none), false),
    (:order(:cy, Wish { ..for_ten, quantity: 1 }, none), true),
    (:set_hours(:honolulu, :all_day, :closed, 1), true),  // There, 10:00 is midnight.
    (:let_time_pass(3), true),
    (:send_bag_again(0), true),
    (:order(:ann, Wish { ..for_ten, quantity: 1, when: :far(49) }, none), false),
    (:order(:ann, Wish { ..for_ten, quantity: 2, when: :far(48) }, none), true),
  ]

  play(() => {
    model = follow(day)
    expect model.orders.map(it => it.places)
      == [[], [600, 600, 585], [600, 600, 585], [585], [1275, 1260]]
  })
}

test "a day of remakes that's worked out by hand" {
  day: List<(Step, Bool)> = [
    (:order(:ann, Wish { dish: 0, quantity: 2 }, Wish { dish: 1, ham: :off }), true),
    (:remake(0, 0), false),
    (:advance(0), true),
    (:remake(0, 1), false),  // That used the only avocado.
    (:remake(0, 2), false),
    (:order(:bo, Wish { dish: 0 }, none), true),
    (:remake(1, 0), false),  // There are three portions of ham, and Bo's order holds two.
    (:cancel(0), true),
    (:rewrite(0, :with_filling(2, 1, false)), true),
    (:pause_or_resume, true),
    (:remake(1, 0), true),
    (:prepare(4, 2), true),
    (:advance(1), true),
    (:restart, true),
    (:remake(1, 1), true),
    (:staff_cancel(1), true),
    (:remake(1, 1), false),
  ]

  play(() => {
    model = follow(day)
    expect model.on_hand == [7, 6, 1, 1, 1]
  })
}

test "when six people order at once, four get the four portions of Swiss" (lags: [Lag; 6]) {
  set_time_limit(5m)
  play(() => {
    deli = open_small_deli()
    people = ["ann", "bo", "cy", "di", "ed", "flo"].map(name => joined(name))
    wishes = [
      menu_line("Ham and Swiss", 1, [(deli.ham, :off)]),
      menu_line("Green Melt", 1, [(deli.avocado, :off)]),
    ]
    replies = race(List.filled_by(6, i => people[i].new_call(ordering([wishes[i % 2]]))), lags)
    expect replies.count(reply => reply.status() == 200) == 4 and deli.free()[3] == 0

    // Then everyone tries to cancel every order.
    _ = tasks.map_index(24, i => people[i % 6].post_call(Server.orders.cancel(i / 6 + 1)))
    expect deli.free() == [10, 8, 7, 4, 1]
  })
}
