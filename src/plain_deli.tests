// The small deli as NOTES.md describes it, worked out in the plainest way. It calls none of the
// app's code, and keeps no count of what's held, which it adds up from the orders each time.
// Its days are too short for anyone to reach the limit on canceling.
import ../share/status { Status }

// Rye, roll, ham, Swiss and avocado.
pub type Food = Int where 0 <= it <= 4

// Ham and Swiss, Ham Deluxe and Green Melt.
pub type Dish = Int where 0 <= it <= 2

pub type Customer = ann | bo | cy

pub data Need { food: Food, serving: Int = 1, is_optional: Bool = false }

// The first need is the bread.
pub data Plan { cents: Int, needs: List<Need>, is_listed: Bool = true }

// `times` is 0 if it's left off, and 2 if it's doubled.
pub data Helping { food: Food, serving: Int, times: Int }

// A line of an order, with the recipe and the price that its customer saw.
pub data Pick { dish: Dish, helpings: List<Helping>, cents: Int, quantity: Int }

pub data Placed { customer: Customer, bag: Int, picks: List<Pick>, status: Status = :waiting }

fn Placed.takes(self, food: Food) -> Int {
  @picks.sum(pick => {
    pick.quantity * pick.helpings.filter(it => it.food == food).sum(it => it.times * it.serving)
  })
}

pub data Shelf { food: Food, on_hand: Int, held: Int, extra_cents: Int }

// Each `seen` is what the sender's screen showed.
pub type Request =
  | place(Placed)
  | cancel(by: Customer, number: Int)
  | advance(number: Int, seen: Status)
  | staff_cancel(number: Int, seen: Status)
  | add_batch(food: Food, portions: Int)
  | recount(seen: Shelf, count: Int)
  | throw_out(seen: List<Shelf>)
  | set_extra(seen: Shelf, cents: Int)
  | rewrite(dish: Dish, seen: Plan, plan: Plan)
  | set_open(Bool)

const opening_plans: List<Plan> = [
  Plan {
    cents: 800,
    needs: [Need { food: 0 }, Need { food: 2, serving: 2 }, Need { food: 3, is_optional: true }],
  },
  Plan {
    cents: 950,
    needs: [Need { food: 1 }, Need { food: 2 }, Need { food: 4, is_optional: true }],
  },
  Plan { cents: 725, needs: [Need { food: 0, serving: 2 }, Need { food: 3 }, Need { food: 4 }] },
]

// An order's number is one more than its position.
pub data Model {
  on_hand: List<Int> = [10, 8, 7, 4, 1],
  extra_cents: List<Int> = [0, 0, 125, 75, 200],
  plans: List<Plan> = opening_plans,
  is_open: Bool = true,
  orders: List<Placed> = [],
}

pub fn Model.shelf(self, food: Food) -> Shelf {
  held = @orders.filter(it => it.status is :waiting).sum(it => it.takes(food))
  Shelf { food, on_hand: @on_hand[food], held, extra_cents: @extra_cents[food] }
}

pub fn Model.free(self, food: Food) -> Int { @on_hand[food] - @shelf(food).held }

// The number beside a sandwich on the menu.
pub fn Model.count(self, dish: Dish) -> Int {
  kept = @plans[dish].needs.filter(it => not it.is_optional or @free(it.food) >= it.serving)
  kept.map(it => @free(it.food) / it.serving).min() else 0
}

// `times` goes by food.
pub fn Model.pick(self, dish: Dish, times: [Int], quantity: Int) -> Pick {
  plan = @plans[dish]
  helpings =
    plan.needs.map(it => Helping { food: it.food, serving: it.serving, times: times[it.food] })
  extra = helpings.filter(it => it.times == 2).sum(it => it.serving * @extra_cents[it.food])
  Pick { dish, helpings, cents: plan.cents + extra, quantity }
}

fn Model.still_sells(self, pick: Pick) -> Bool {
  times = List.filled_by(5, food => pick.helpings.first_where(it => it.food == food)?.times else 1)
  @plans[pick.dish].is_listed and pick == @pick(pick.dish, times, pick.quantity)
}

// Returns whether it's accepted. If not, nothing changes.
pub fn Model.answer(edit self, request: Request) -> Bool {
  match request {
    :place(order) => {
      same_bag = @orders.first_where(it => it.customer == order.customer and it.bag == order.bag)
      if same_bag is some(earlier) { return earlier.picks == order.picks }
      if not @is_open or not order.picks.all(it => @still_sells(it)) { return false }
      for food in 0..5 {
        if order.takes(food) > @free(food) { return false }
      }

      @orders.push(order)
    }
    :cancel(by, number) => {
      Placed { customer, status, .. } = @orders[number - 1]
      if by != customer or status is :making | :ready | :picked_up { return false }
      if status is :waiting { @orders[number - 1].status = :canceled }
    }
    :advance(number, seen) => {
      if @orders[number - 1].status != seen { return false }
      @orders[number - 1].status = match seen {
        :waiting => :making
        :making => :ready
        :ready => :picked_up
        else => return false
      }

      if seen is :waiting {
        for food in 0..5 { @on_hand[food] -= @orders[number - 1].takes(food) }
      }
    }
    :staff_cancel(number, seen) => {
      if @orders[number - 1].status != seen { return false }
      @orders[number - 1].status = match seen {
        :waiting => :canceled
        :making | :ready => :written_off
        else => return false
      }
    }
    :add_batch(food, portions) => @on_hand[food] += portions
    :recount(seen, count) => {
      if seen.on_hand != @on_hand[seen.food] { return false }
      if count < @shelf(seen.food).held { return false }
      @on_hand[seen.food] = count
    }
    :throw_out(seen) => {
      if seen.any(it => it != @shelf(it.food)) { return false }
      for shelf in seen { @on_hand[shelf.food] = shelf.held }
    }
    :set_extra(seen, cents) => {
      if seen.extra_cents != @extra_cents[seen.food] { return false }
      @extra_cents[seen.food] = cents
    }
    :rewrite(dish, seen, plan) => {
      if seen != @plans[dish] { return false }
      @plans[dish] = plan
    }
    :set_open(is_open) => @is_open = is_open
  }

  true
}
