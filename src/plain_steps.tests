// The steps that rush.tests and races.tests take, in both the plain deli and the real one.
import server/scenarios { Reply, kill, start, wait }
import ./plain_calls { Shop }
import ./plain_deli { Customer, Dish, Food, Hours, Model, Need, Placed, Plan, Request, Shift, Zone }

pub type Few = Int where 1 <= it <= 3
type Count = Int where 0 <= it <= 12
pub type Position = Int where 0 <= it <= 2  // A bag has one line or two.
type Topping = Int where 2 <= it <= 4

pub table Choice | times: Int {
  regular        | 1
  off            | 0
  double         | 2
}

// How many quarter hours after the latest one an order is for.
pub type Soon = Int where 0 <= it <= 6
type Far = Int where 47 <= it <= 49
pub type When = soon(Soon) | at_once | far(Far) | between_quarters

// A bag's time is that of its first wish.
pub data Wish {
  dish: Dish,
  ham: Choice = :regular,
  swiss: Choice = :regular,
  avocado: Choice = :regular,
  quantity: Few = 1,
  when: When = :at_once,
}

pub type Rewrite =
  | dearer
  | other_bread
  | with_filling(Topping, Few, Bool)
  | without_last
  | off_or_on_menu

// A u8 picks one of the orders so far, counting back from the newest.
pub type Step =
  | order(Customer, Wish, Wish?)
  | order_from_opening_menu(Customer, Wish)
  | send_bag_again(u8)
  | send_same_bag_as(Customer, u8)
  | cancel(u8)
  | cancel_as(Customer, u8)
  | advance(u8)
  | staff_cancel(u8)
  | remake(u8, Position)
  | prepare(Food, Few)
  | recount(Food, Count)
  | throw_out(Food, Food)
  | charge_more_for(Food)
  | rewrite(Dish, Rewrite)
  | pause_or_resume
  | set_hours(Zone, Shift, Shift, Few)
  | let_time_pass(Few)
  | restart

// What someone sends for this step, if their screen shows the model as it is now. It's none if
// there's nothing to send.
pub fn request_for(step: Step, model: Model) -> Request? {
  match step {
    :order(customer, wish, none) => new_bag(customer, [wish], model, seen: model)
    :order(customer, wish, some(another)) => new_bag(customer, [wish, another], model, seen: model)
    :order_from_opening_menu(customer, wish) => new_bag(customer, [wish], model)
    :send_bag_again(back) => :place(Placed { ..(try recent(model, back)).1, status: :waiting })
    :send_same_bag_as(customer, back) =>
      :place(Placed { ..(try recent(model, back)).1, customer, status: :waiting })
    :cancel(back) => {
      (number, order) = try recent(model, back)
      :cancel(order.customer, number)
    }
    :cancel_as(customer, back) => :cancel(customer, (try recent(model, back)).0)
    :advance(back) => {
      (number, order) = try recent(model, back)
      :advance(number, order.status)
    }
    :staff_cancel(back) => {
      (number, order) = try recent(model, back)
      :staff_cancel(number, order.status)
    }
    :remake(back, position) => :remake((try recent(model, back)).0, position)
    :prepare(food, portions) => :add_batch(food, portions)
    :recount(food, count) => :recount(model.shelf(food), count)
    :throw_out(food, another) => :throw_out([model.shelf(food), model.shelf(another)])
    :charge_more_for(food) => :set_extra(model.shelf(food), model.extra_cents[food] + 5)
    :rewrite(dish, how) => :rewrite(dish, model.plans[dish], rewritten(model.plans[dish], how))
    :pause_or_resume => :set_open(not model.is_open)
    :set_hours(zone, monday, other_days, pace) =>
      :set_hours(model.hours, Hours { zone, monday, other_days, pace })
    :let_time_pass(_) | :restart => none
  }
}

fn new_bag(customer: Customer, wishes: [Wish], model: Model, seen: Model = Model {}) -> Request {
  picks = wishes.map(
    it => seen.pick(it.dish, [1, 1, it.ham.times, it.swiss.times, it.avocado.times], it.quantity)
  )
  latest_quarter = model.now - model.now % 15
  time: Int? = match wishes[0].when {
    :at_once => none
    :soon(quarters) => latest_quarter + 15 * quarters
    :far(quarters) => latest_quarter + 15 * quarters
    :between_quarters => latest_quarter + 50
  }

  :place(Placed { customer, bag: model.orders.size, picks, time })
}

fn recent(model: Model, back: Int) -> (Int, Placed)? {
  if model.orders.is_empty() { return none }
  number = model.orders.size - back % model.orders.size
  (number, model.orders[number - 1])
}

fn rewritten(take plan: Plan, how: Rewrite) -> Plan {
  match how {
    :dearer => plan.cents += 1
    :other_bread => plan.needs[0].food = 1 - plan.needs[0].food
    :with_filling(food, serving, is_optional) => {
      need = Need { food, serving, is_optional }
      if plan.needs.find_where(it => it.food == food) is some(at) {
        plan.needs[at] = need
      } else {
        plan.needs.push(need)
      }
    }
    :without_last => plan.needs.truncate(max(2, plan.needs.size - 1))
    :off_or_on_menu => plan.is_listed = not plan.is_listed
  }

  plan
}

// Takes a step in both delis, and returns whether they accepted it.
pub fn take_step(step: Step, shop: Shop, edit model: Model) -> Bool {
  if step is :restart {
    kill()
    start([])
  }

  if step is :let_time_pass(amount) {
    wait(5m * amount)
    model.now += 5 * amount
  }

  request = request_for(step, model) else return true
  is_accepted = model.answer(request)
  expect was_accepted(shop.call_for(request).send()) == is_accepted
  is_accepted
}

// A 500 isn't a refusal, since it means that only a rule or a guard stopped the route.
pub fn was_accepted(reply: Reply) -> Bool {
  expect reply.status() is 200 | 400 | 404 | 409
  reply.status() == 200
}
