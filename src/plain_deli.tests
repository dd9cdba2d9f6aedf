// The small deli as NOTES.md describes it, worked out in the plainest way. It calls none of the
// app's code, and keeps no count of what's held, which it adds up from the orders each time.
// Its days are too short for anyone to reach the limit on canceling.
import ../share/status { Status }

// Rye, roll, ham, Swiss and avocado.
pub type Food = Int where 0 <= it <= 4

// Ham and Swiss, Ham Deluxe and Green Melt.
pub type Dish = Int where 0 <= it <= 2

pub type Customer = ann | bo | cy

pub data Need { food: Food, serving: Int = 1, is_optional: Bool = false }

// The first need is the bread.
pub data Plan { cents: Int, needs: List<Need>, is_listed: Bool = true }

// `times` is 0 if it's left off, and 2 if it's doubled.
pub data Helping { food: Food, serving: Int, times: Int }

// A line of an order, with the recipe and the price that its customer saw.
pub data Pick { dish: Dish, helpings: List<Helping>, cents: Int, quantity: Int }

// Every time here is in minutes since the first Monday began in UTC.
pub data Placed {
  customer: Customer,
  bag: Int,
  picks: List<Pick>,
  time: Int? = none,
  status: Status = :waiting,
  placed_at: Int = 0,
  places: List<Int> = [],  // for each sandwich, when the quarter hour that it's booked in ends
}

pub table Zone | id: Str            | minutes_ahead: Int {
  utc          | "UTC"              | 0
  kathmandu    | "Asia/Kathmandu"   | 345
  honolulu     | "Pacific/Honolulu" | -600
}

// Its opening and closing, in minutes since midnight.
pub table Shift | open: (Int, Int)? {
  all_day       | (0, 1425)
  morning       | (570, 630)
  afternoon     | (780, 960)
  closed        | none
}

pub data Hours {
  zone: Zone = :utc,
  monday: Shift = :all_day,
  other_days: Shift = :all_day,
  pace: Int,
}

// The hours of the day that this time falls in, and how far into that day it is.
fn Hours.day_at(self, time: Int) -> ((Int, Int)?, Int) {
  local = time + @zone.minutes_ahead
  shift = if local.floor_div(1440).floor_mod(7) == 0 { @monday } else { @other_days }
  (shift.open, local.floor_mod(1440))
}

fn Placed.takes(self, food: Food) -> Int {
  @picks.sum(pick => {
    pick.quantity * pick.helpings.filter(it => it.food == food).sum(it => it.times * it.serving)
  })
}

pub data Shelf { food: Food, on_hand: Int, held: Int, extra_cents: Int }

// Each `seen` is what the sender's screen showed.
pub type Request =
  | place(Placed)
  | cancel(by: Customer, number: Int)
  | advance(number: Int, seen: Status)
  | staff_cancel(number: Int, seen: Status)
  | remake(number: Int, position: Int)
  | add_batch(food: Food, portions: Int)
  | recount(seen: Shelf, count: Int)
  | throw_out(seen: List<Shelf>)
  | set_extra(seen: Shelf, cents: Int)
  | rewrite(dish: Dish, seen: Plan, plan: Plan)
  | set_open(Bool)
  | set_hours(seen: Hours?, hours: Hours)

const opening_plans: List<Plan> = [
  Plan {
    cents: 800,
    needs: [Need { food: 0 }, Need { food: 2, serving: 2 }, Need { food: 3, is_optional: true }],
  },
  Plan {
    cents: 950,
    needs: [Need { food: 1 }, Need { food: 2 }, Need { food: 4, is_optional: true }],
  },
  Plan { cents: 725, needs: [Need { food: 0, serving: 2 }, Need { food: 3 }, Need { food: 4 }] },
]

// An order's number is one more than its position.
pub data Model {
  on_hand: List<Int> = [10, 8, 7, 4, 1],
  extra_cents: List<Int> = [0, 0, 125, 75, 200],
  plans: List<Plan> = opening_plans,
  is_open: Bool = true,
  orders: List<Placed> = [],
  hours: Hours? = none,
  now: Int = 540,  // It's always a multiple of 5, and the real clock is a moment later.
}

pub fn Model.is_pickup_time(self, time: Int) -> Bool {
  (some((opens, closes)), minute) = (@hours else return false).day_at(time) else return false
  minute % 15 == 0 and opens < minute <= closes and @now + 10 < time <= @now + 720
}

pub fn Model.is_outside_hours(self, order: Placed) -> Bool {
  due = order.time else (order.placed_at + 11)  // That stands for ten minutes and a moment.
  (some((opens, closes)), minute) = (@hours else return false).day_at(due) else return true
  minute < opens or minute > closes
}

pub fn Model.booked(self, time: Int) -> Int {
  @orders
    .filter(it => it.status is not :canceled)
    .sum(it => it.places.count(place => place == time))
}

// Finds a place for one sandwich at a time, or none if the order can't be taken for its time.
fn Model.places_for(self, order: Placed) -> List<Int>? {
  hours = @hours else {
    time = order.time else return []
    return if @now < time <= @now + 720 { [] } else { none }
  }

  time = try order.time
  if not @is_pickup_time(time) { return none }
  usable = [time, time - 15, time - 30, time - 45].filter(it => @is_pickup_time(it))
  var places = List<Int>()
  for _ in 0..order.picks.sum(it => it.quantity) {
    place = try usable.first_where(it => @booked(it) + places.count(own => own == it) < hours.pace)
    places.push(place)
  }

  places
}

pub fn Model.shelf(self, food: Food) -> Shelf {
  held = @orders.filter(it => it.status is :waiting).sum(it => it.takes(food))
  Shelf { food, on_hand: @on_hand[food], held, extra_cents: @extra_cents[food] }
}

pub fn Model.free(self, food: Food) -> Int { @on_hand[food] - @shelf(food).held }

// The number beside a sandwich on the menu.
pub fn Model.count(self, dish: Dish) -> Int {
  kept = @plans[dish].needs.filter(it => not it.is_optional or @free(it.food) >= it.serving)
  kept.map(it => @free(it.food) / it.serving).min() else 0
}

// `times` goes by food.
pub fn Model.pick(self, dish: Dish, times: [Int], quantity: Int) -> Pick {
  plan = @plans[dish]
  helpings =
    plan.needs.map(it => Helping { food: it.food, serving: it.serving, times: times[it.food] })
  extra = helpings.filter(it => it.times == 2).sum(it => it.serving * @extra_cents[it.food])
  Pick { dish, helpings, cents: plan.cents + extra, quantity }
}

fn Model.still_sells(self, pick: Pick) -> Bool {
  times = List.filled_by(5, food => pick.helpings.first_where(it => it.food == food)?.times else 1)
  @plans[pick.dish].is_listed and pick == @pick(pick.dish, times, pick.quantity)
}

// Returns whether it's accepted. If not, nothing changes.
pub fn Model.answer(edit self, request: Request) -> Bool {
  match request {
    :place(order) => {
      same_bag = @orders.first_where(it => it.customer == order.customer and it.bag == order.bag)
      if same_bag is some(earlier) {
        return (earlier.picks, earlier.time) == (order.picks, order.time)
      }

      if not @is_open or not order.picks.all(it => @still_sells(it)) { return false }
      for food in 0..5 {
        if order.takes(food) > @free(food) { return false }
      }

      places = @places_for(order) else return false
      @orders.push(Placed { ..order, placed_at: @now, places })
    }
    :cancel(by, number) => {
      Placed { customer, status, .. } = @orders[number - 1]
      if by != customer or status is :making | :ready | :picked_up { return false }
      if status is :waiting { @orders[number - 1].status = :canceled }
    }
    :advance(number, seen) => {
      if @orders[number - 1].status != seen { return false }
      @orders[number - 1].status = match seen {
        :waiting => :making
        :making => :ready
        :ready => :picked_up
        else => return false
      }

      if seen is :waiting {
        for food in 0..5 { @on_hand[food] -= @orders[number - 1].takes(food) }
      }
    }
    :staff_cancel(number, seen) => {
      if @orders[number - 1].status != seen { return false }
      @orders[number - 1].status = match seen {
        :waiting => :canceled
        :making | :ready => :written_off
        else => return false
      }
    }
    :remake(number, position) => {
      if @orders[number - 1].status is not (:making | :ready) { return false }
      helpings = copy (@orders[number - 1].picks.get(position) else return false).helpings
      if helpings.any(it => it.times * it.serving > @free(it.food)) { return false }
      for helping in helpings { @on_hand[helping.food] -= helping.times * helping.serving }
    }
    :add_batch(food, portions) => @on_hand[food] += portions
    :recount(seen, count) => {
      if seen.on_hand != @on_hand[seen.food] { return false }
      if count < @shelf(seen.food).held { return false }
      @on_hand[seen.food] = count
    }
    :throw_out(seen) => {
      if seen.any(it => it != @shelf(it.food)) { return false }
      for shelf in seen { @on_hand[shelf.food] = shelf.held }
    }
    :set_extra(seen, cents) => {
      if seen.extra_cents != @extra_cents[seen.food] { return false }
      @extra_cents[seen.food] = cents
    }
    :rewrite(dish, seen, plan) => {
      if seen != @plans[dish] { return false }
      @plans[dish] = plan
    }
    :set_open(is_open) => @is_open = is_open
    :set_hours(seen, hours) => {
      if seen != @hours { return false }
      @hours = hours
    }
  }

  true
}
