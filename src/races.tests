// People who act at the same moment.
import server/scenarios
import ./helpers/racing { Lag, race }
import ./main { play }
import ./plain_calls { open_shop }
import ./plain_deli { Customer, Model }
import ./plain_steps { Step, Wish, request_for, take_step, was_accepted }

with scenarios

// Ann's order is being made, and Bo's is waiting. That leaves three ham, two Swiss and one avocado.
const lead_up: List<Step> = [
  :order(:ann, Wish { dish: 0 }, none),
  :advance(0),
  :order(:bo, Wish { dish: 0 }, none),
]

// The replies and every screen have to be what the plain deli gives, with one or the other first.
fn check_that_one_goes_first(steps: [Step], lags: [Lag], earlier: [Step] = lead_up) {
  play(() => {
    shop = open_shop()
    var start = Model {}
    for step in earlier { expect take_step(step, shop, edit start) }

    requests = steps.filter_map(step => request_for(step, start))
    answers = race(requests.map(it => shop.call_for(it)), lags).map(it => was_accepted(it))
    in_turn = List.filled_by(requests.size, i => i)
    expect [in_turn, in_turn.reversed()].any(turns => {
      var model = copy start
      turns.all(i => model.answer(requests[i]) == answers[i])
        and shop.first_difference(model) is none
    })
  })
}

const cy_orders: Step = :order(:cy, Wish { dish: 0, swiss: :double }, none)

table Clash              | first: Step                                       | second: Step {
  order_and_its_repeat   | cy_orders                                         | cy_orders
  order_and_pause        | cy_orders                                         | :pause_or_resume
  order_and_new_price    | cy_orders                                         | :charge_more_for(3)
  order_and_new_recipe   | cy_orders                                         | :rewrite(0, :other_bread)
  order_and_recount      | cy_orders                                         | :recount(2, 2)
  order_and_throwing_out | cy_orders                                         | :throw_out(2, 3)
  order_and_cancel       | :order(:cy, Wish { dish: 0, ham: :double }, none) | :cancel(0)
  two_cancels            | :cancel(0)                                        | :staff_cancel(0)
  two_starts             | :advance(0)                                       | :advance(0)
  start_and_staff_cancel | :advance(0)                                       | :staff_cancel(0)
  start_and_recount      | :advance(0)                                       | :recount(2, 9)
  two_batches            | :prepare(2, 1)                                    | :prepare(2, 3)
}

test "when two people reach for the same thing, one of them goes first" (
  clash: Clash,
  lags: [Lag; 2],
) {
  set_time_limit(5m)
  check_that_one_goes_first([clash.first, clash.second], lags)
}

// Ann's sandwich takes two of the three portions of ham that are free.
test "when a remake clashes with another step, one of them goes first" (lags: [Lag; 2]) {
  set_time_limit(5m)
  remake: Step = :remake(1, 0)
  other: Step = each(remake, cy_orders, :staff_cancel(1), :recount(2, 2), :throw_out(2, 3))
  check_that_one_goes_first([remake, other], lags)
}

test "when any two steps are taken at once, one of them goes first" (
  steps: [Step; 2],
  lags: [Lag; 2],
) {
  set_time_limit(5m)
  check_that_one_goes_first(steps, lags)
}

fn for_pickup(customer: Customer, quarters: Int) -> Step {
  :order(customer, Wish { dish: 1, avocado: :off, when: :soon(quarters) }, none)
}

// The deli opens at 9:30 with a pace of one, and Ann has the place at 10:00.
test "when two people reach for the same room, one of them goes first" (lags: [Lag; 2]) {
  set_time_limit(5m)
  (first, second): (Step, Step) = each(
    (for_pickup(:bo, 3), for_pickup(:cy, 4)),
    (for_pickup(:bo, 3), :set_hours(:utc, :closed, :closed, 1)),
    (:set_hours(:utc, :closed, :closed, 1), :set_hours(:utc, :closed, :closed, 1)),
    (:order(:bo, Wish { dish: 0, quantity: 2, when: :soon(4) }, none), :cancel(0)),
  )

  check_that_one_goes_first([first, second], lags, [
    :set_hours(:utc, :morning, :closed, 1),
    for_pickup(:ann, 4),
  ])
}
