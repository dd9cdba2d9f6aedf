fn made_of(name: Str, needed: [Str], optional: [Str] = []) -> Sandwich {
  layers = needed.map(id => Layer { id, name: id, kind: :salad })
    + optional.map(id => Layer { id, name: id, kind: :salad, is_optional: true })
  Sandwich { id: name, name, description: "", price: 1, layers }
}

// There's rye, and nothing else.
fn ranking(menu: [Sandwich]) -> List<Text> {
  ranked(menu, Stock { portions: Map.of(["rye"], id => (Text(id), 9)) }).map(it => it.name)
}

test "an empty menu has no blockers" { expect ranking([]).is_empty() }

test "selling one sandwich out ranks above being left off two, and that only breaks ties" {
  menu = [
    made_of("A", ["egg"]),
    made_of("B", ["rye"], ["kale", "tuna"]),
    made_of("C", ["rye"], ["kale"]),
    made_of("D", ["ham"]),
    made_of("E", ["tuna", "ham"]),
  ]

  expect ranking(menu) == ["ham", "tuna", "egg", "kale"]
}

test "sandwiches that are sold out break no ties" {
  menu = [
    made_of("A", ["egg"], ["kale", "tuna"]),
    made_of("B", ["ham"], ["kale"]),
    made_of("C", ["tuna", "ham"]),
  ]

  expect ranking(menu) == ["ham", "egg", "tuna"]
}

test "a last portion blocks only the sandwich that takes two" {
  var big = made_of("Big", ["ham"])
  big.layers[0].serving = 2
  (menu, stock) =
    ([made_of("Small", ["ham"]), big], Stock { portions: Map.of(["ham"], id => (Text(id), 1)) })
  expect ranked(menu, stock).map(it => it.sells_out) == [["Big"]]
  expect running_low(menu, stock).is_empty()
}

// ## Any small deli, against a plain count

// With so few trays and portions, sandwiches are often short of several things at once.
type Food = rye | roll | ham | egg | kale
type Portions = Int where 0 <= it <= 5
type OneOrTwo = Int where 1 <= it <= 2

data Trays { rye: Portions, roll: Portions, ham: Portions, egg: Portions, kale: Portions }
data Need { serving: OneOrTwo, is_optional: Bool }
data Dish { is_on_rye: Bool, slices: OneOrTwo, ham: Need?, egg: Need?, kale: Need? }

fn Trays.free(self, food: Food) -> Size { [@rye, @roll, @ham, @egg, @kale][Int(food)] }

fn Dish.need(self, food: Food) -> Need? {
  match food {
    :rye | :roll if @is_on_rye == (food is :rye) => Need { serving: @slices, is_optional: false }
    :rye | :roll => none
    :ham => @ham
    :egg => @egg
    :kale => @kale
  }
}

fn Dish.sandwich(self, name: Str) -> Sandwich {
  layers = Food.all.filter_map(food => {
    Need { serving, is_optional } = try @need(food)
    kind: Kind = if food is :rye | :roll { :roll } else { :salad }
    some(Layer { id: food.name, name: food.name, kind, serving, is_optional })
  })

  Sandwich { id: name, name, description: "", price: 1, layers }
}

// The numbers of the dishes that a food sells out, and of those that it's left off.
fn effects(food: Food, dishes: [Dish], trays: Trays) -> (List<Text>, List<Text>) {
  var sells_out = List<Text>(), left_off = List<Text>()
  for i, dish in dishes {
    missing = Food.all.filter(it => trays.free(it) < (dish.need(it)?.serving else 0))
    essential = missing.filter(it => dish.need(it)?.is_optional == false)
    if essential.has(food) { sells_out.push("{i}") }
    if essential.is_empty() and missing.has(food) { left_off.push("{i}") }
  }

  (sells_out, left_off)
}

test "each ingredient is listed for just what it does to the menu" (
  dishes: List<Dish>,
  trays: Trays,
) {
  menu = List.filled_by(dishes.size, i => dishes[i].sandwich("{i}"))
  stock = Stock { portions: Map.of(Food.all, food => (Text(food.name), trays.free(food))) }
  (blocking, low) = (ranked(menu, stock), running_low(menu, stock))
  for food in Food.all {
    (sells_out, left_off) = effects(food, dishes, trays)
    rows = blocking.filter(it => it.id == food.name)
    times_low = low.count(it => it.id == food.name)
    if sells_out.is_empty() and left_off.is_empty() {
      is_low =
        dishes.any(it => it.need(food) is some(need) and trays.free(food) / need.serving <= 3)
      expect rows.is_empty() and times_low == Int(is_low)
    } else {
      expect rows.map(it => (it.sells_out, it.left_off)) == [(sells_out, left_off)]
      expect rows[0].free == trays.free(food) and times_low == 0
    }
  }
}
