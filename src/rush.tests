// Whole days at the deli, checked against the plain one in plain_deli.tests.
import server/scenarios
import ./main { play }
import ./plain_calls { open_shop }
import ./plain_deli { Customer, Model, Request, Shift, Zone }
import ./plain_steps { Few, Position, Soon, Step, Wish, take_step, was_accepted }

with scenarios

type Steps = List<Step> where it.size <= 30

test "every screen matches the plain deli after every step of any day" (steps: Steps) {
  set_time_limit(5m)
  play(() => {
    shop = open_shop()
    var model = Model {}
    for step in steps {
      _ = take_step(step, shop, edit model)
      expect shop.first_difference(model) == none
    }
  })
}

// Days of any steps soon run out of portions, so these have plenty, and run out of room instead.
type BusyStep =
  | order(Customer, Few, Soon)
  | large_order(Customer, Few, Few, Soon)
  | send_bag_again(u8)
  | cancel(u8)
  | advance(u8)
  | staff_cancel(u8)
  | remake(u8, Position)
  | set_hours(Zone, Shift, Few)
  | let_time_pass(Few)

type BusySteps = List<BusyStep> where it.size <= 20

table BusyStep.as_step(self) -> Step {
  :order(by, quantity, quarters)             => :order(by, Wish { dish: 0, quantity, when: :soon(quarters) }, none)
  :large_order(by, quantity, more, quarters) => :order(by, Wish { dish: 0, quantity, when: :soon(quarters) }, Wish { dish: 1, quantity: more })
  :send_bag_again(back)                      => :send_bag_again(back)
  :cancel(back)                              => :cancel(back)
  :advance(back)                             => :advance(back)
  :staff_cancel(back)                        => :staff_cancel(back)
  :remake(back, position)                    => :remake(back, position)
  :set_hours(zone, monday, pace)             => :set_hours(zone, monday, :all_day, pace)
  :let_time_pass(amount)                     => :let_time_pass(amount)
}

test "every screen matches the plain deli on a day when the kitchen's time is what's short" (
  zone: Zone,
  pace: Few,
  steps: BusySteps,
) {
  set_time_limit(5m)
  play(() => {
    shop = open_shop()
    var model = Model {}
    for food in 0..5 {
      batch: Request = :add_batch(food, 500)
      expect model.answer(batch) and was_accepted(shop.call_for(batch).send())
    }

    expect take_step(:set_hours(zone, :all_day, :all_day, pace), shop, edit model)
    for step in steps {
      _ = take_step(step.as_step(), shop, edit model)
      expect shop.first_difference(model) == none
    }
  })
}

// ## Days that are worked out by hand
// These check the plain deli too, and don't leave it to chance that each refusal is reached.

// Each step comes with whether it's accepted. Returns the plain deli as it is after the last.
fn follow(day: [(Step, Bool)]) -> Model {
  shop = open_shop()
  var model = Model {}
  for (step, is_accepted) in day {
    expect take_step(step, shop, edit model) == is_accepted
    expect shop.first_difference(model) == none
  }

  model
}

test "a day of orders, cancels and changed recipes goes as it was worked out by hand" {
  day: List<(Step, Bool)> = [
    (:order(:ann, Wish { dish: 0, ham: :double }, none), true),
    (:send_same_bag_as(:bo, 0), false),  // That takes four portions of ham, and three are free.
    (:order(:bo, Wish { dish: 1 }, none), true),
    (:order(:cy, Wish { dish: 2 }, none), false),  // Bo has the only avocado.
    (:cancel_as(:cy, 0), false),
    (:recount(2, 4), false),
    (:recount(2, 5), true),
    (:rewrite(0, :with_filling(2, 1, false)), true),
    (:pause_or_resume, true),
    (:send_bag_again(1), true),
    (:cancel(1), true),  // Ann's four portions go back, though the recipe now takes fewer.
    (:order(:cy, Wish { dish: 0 }, none), false),
    (:restart, true),
    (:pause_or_resume, true),
    (:order_from_opening_menu(:cy, Wish { dish: 0 }), false),
    (:charge_more_for(3), true),
    (:order_from_opening_menu(:cy, Wish { dish: 2, swiss: :double, avocado: :off }), false),
    (:order_from_opening_menu(:cy, Wish { dish: 2, avocado: :off }), true),
    (:throw_out(0, 2), true),
    (:advance(1), true),
    (:cancel(1), false),
    (:staff_cancel(1), true),
    (:advance(1), false),
    (:staff_cancel(0), true),
    (:staff_cancel(0), false),
    (:prepare(4, 3), true),
    (:rewrite(2, :off_or_on_menu), true),
    (:order(:ann, Wish { dish: 2 }, none), false),
  ]

  play(() => {
    model = follow(day)
    expect model.on_hand == [2, 7, 0, 4, 3]
    expect model.orders.map(it => it.status) == [:canceled, :written_off, :canceled]
    expect model.orders.map(it => it.picks[0].cents) == [1050, 950, 725]
  })
}

test "a morning under the hours books the room that was worked out by hand" {
  for_ten = Wish { dish: 1, avocado: :off, quantity: 3, when: :soon(4) }
  day: List<(Step, Bool)> = [
    (:order(:ann, Wish { dish: 2 }, none), true),
    (:set_hours(:utc, :morning, :closed, 2), true),  // That's 9:30 to 10:30.
    (:order(:bo, Wish { ..for_ten, when: :at_once }, none), false),
    (:order(:bo, Wish { ..for_ten, when: :between_quarters }, none), false),
    (:order(:bo, Wish { ..for_ten, when: :soon(3) }, none), false),
    (:order(:bo, for_ten, none), true),
    (:order(:cy, Wish { ..for_ten, quantity: 2 }, none), false),
    (:cancel(0), true),
    (:order(:cy, for_ten, none), true),
    (:advance(0), true),
    (:staff_cancel(0), true),
    (:restart, true),
    (:order(:cy, Wish { ..for_ten, quantity: 2 }, none), false),
    (:order(:cy, Wish { ..for_ten, quantity: 1 }, none), true),
    (:set_hours(:honolulu, :all_day, :closed, 1), true),  // There, 10:00 is midnight.
    (:let_time_pass(3), true),
    (:send_bag_again(0), true),
    (:order(:ann, Wish { ..for_ten, quantity: 1, when: :far(49) }, none), false),
    (:order(:ann, Wish { ..for_ten, quantity: 2, when: :far(48) }, none), true),
  ]

  play(() => {
    model = follow(day)
    expect model.orders.map(it => it.places)
      == [[], [600, 600, 585], [600, 600, 585], [585], [1275, 1260]]
  })
}

test "a day of remakes leaves the portions that were worked out by hand" {
  day: List<(Step, Bool)> = [
    (:order(:ann, Wish { dish: 0, quantity: 2 }, Wish { dish: 1, ham: :off }), true),
    (:remake(0, 0), false),
    (:advance(0), true),
    (:remake(0, 1), false),  // That used the only avocado.
    (:remake(0, 2), false),
    (:order(:bo, Wish { dish: 0 }, none), true),
    (:remake(1, 0), false),  // There are three portions of ham, and Bo's order holds two.
    (:cancel(0), true),
    (:rewrite(0, :with_filling(2, 1, false)), true),
    (:pause_or_resume, true),
    (:remake(1, 0), true),
    (:prepare(4, 2), true),
    (:advance(1), true),
    (:restart, true),
    (:remake(1, 1), true),
    (:staff_cancel(1), true),
    (:remake(1, 1), false),
  ]

  play(() => {
    model = follow(day)
    expect model.on_hand == [7, 6, 1, 1, 1]
  })
}
