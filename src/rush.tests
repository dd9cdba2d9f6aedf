// Whole lunch rushes, checked against a plain count that shares no code with the server's.
import tasks
import server/scenarios { TestClient, kill, start }
import ../share/lines { Amount, Line }
import ./account { joined }
import ./kitchen
import ./main { play }
import ./orders
import ./pantry
import ./small_deli { Deli, menu_line, open_deli, ordering }

with scenarios

type Dish = Int where 0 <= it <= 2
type Food = Int where 0 <= it <= 4
type Few = Int where 1 <= it <= 3

// Each of the small deli's sandwiches has two fillings.
data Wish { dish: Dish, first: Amount, second: Amount, quantity: Few }

type Step = order(Wish, Wish?) | cancel(u8) | begin(u8) | prepare(Food, Few) | restart
type Steps = List<Step> where it.size <= 30

fn ids(deli: Deli) -> List<Text> { [deli.rye, deli.roll, deli.ham, deli.swiss, deli.avocado] }

fn Wish.line(self, deli: Deli) -> Line {
  match @dish {
    0 => menu_line("Ham and Swiss", @quantity, [(deli.ham, @first), (deli.swiss, @second)])
    1 => menu_line("Ham Deluxe", @quantity, [(deli.ham, @first), (deli.avocado, @second)])
    else => menu_line("Green Melt", @quantity, [(deli.swiss, @first), (deli.avocado, @second)])
  }
}

// Portions of rye, roll, ham, Swiss and avocado.
fn Wish.takes(self) -> List<Int> {
  (first, second) = (Int(@first), Int(@second))
  for_one = [[1, 0, 2 * first, second, 0], [0, 1, first, 0, second], [2, 0, 0, first, second]]
  for_one[@dish].map(portions => portions * @quantity)
}

fn plus(counts: [Int], others: [Int], times: Int = 1) -> List<Int> {
  List.filled_by(5, i => counts[i] + times * others[i])
}

// `holds` has an entry for each order, which is none once it's started or canceled.
data Model {
  free: List<Int> = [10, 8, 7, 4, 1],
  on_hand: List<Int> = [10, 8, 7, 4, 1],
  holds: List<List<Int>?> = [],
}

fn Model.take_step(edit self, step: Step, deli: Deli, ann: TestClient) {
  match step {
    :order(wish, none) => @order([wish], deli, ann)
    :order(wish, some(another)) => @order([wish, another], deli, ann)
    :cancel(pick) => {
      (number, held) = @settle(pick) else return
      _ = ann.post_call(Server.orders.cancel(number))
      @free = plus(@free, held)
    }
    :begin(pick) => {
      (number, held) = @settle(pick) else return
      _ = deli.staff.post_call(Server.kitchen.advance(number, :making))
      @on_hand = plus(@on_hand, held, times: -1)
    }
    :prepare(food, portions) => {
      deli.staff.send(Server.pantry.add_batch(ids(deli)[food], portions))
      @free[food] += portions
      @on_hand[food] += portions
    }
    :restart => {
      kill()
      start([])
    }
  }
}

fn Model.order(edit self, wishes: List<Wish>, deli: Deli, ann: TestClient) {
  needed = List.filled_by(5, i => wishes.sum(wish => wish.takes()[i]))
  left = plus(@free, needed, times: -1)
  is_taken = ann.post_call(ordering(wishes.map(wish => wish.line(deli)))).status() == 200
  expect is_taken == left.all(portions => portions >= 0)
  if is_taken {
    @free = left
    @holds.push(needed)
  }
}

// Picks any order, and gives its number and what it held until now.
fn Model.settle(edit self, pick: Int) -> (Int, List<Int>)? {
  if @holds.is_empty() { return none }
  position = pick % @holds.size
  (position + 1, @holds[position].take() else [0, 0, 0, 0, 0])
}

test "the pantry matches a plain count after every step of any day" (steps: Steps) {
  set_time_limit(5m)
  play(() => {
    (deli, ann) = (open_deli(), joined("ann"))
    var model = Model {}
    for step in steps {
      model.take_step(step, deli, ann)
      expect deli.free() == model.free and deli.on_hand() == model.on_hand
    }
  })
}

test "when six people order at once, four get the four portions of Swiss" {
  play(() => {
    deli = open_deli()
    people = ["ann", "bo", "cy", "di", "ed", "flo"].map(name => joined(name))
    wishes = [
      menu_line("Ham and Swiss", 1, [(deli.ham, :off)]),
      menu_line("Green Melt", 1, [(deli.avocado, :off)]),
    ]
    replies = simulate(only: [], () => tasks.map_index(6, i => people[i].post_call(ordering([
      wishes[i % 2],
    ]))))
    expect replies.count(reply => reply.status() == 200) == 4 and deli.free()[3] == 0

    // Then everyone tries to cancel every order.
    _ = tasks.map_index(24, i => people[i % 6].post_call(Server.orders.cancel(i / 6 + 1)))
    expect deli.free() == [10, 8, 7, 4, 1]
  })
}
