import ../../share/lines { Part }
import ../../share/sandwich { made_with }

fn line(item: Item, quantity: Quantity) -> Line { Line { item, quantity } }

test "an order takes from as many lines as it needs, and no more than are there" {
  ham = made_with([])
  expect left_after([line(ham, 20), line(ham, 3)], [line(ham, 20), line(ham, 1)]) == [line(ham, 2)]
  expect left_after([line(ham, 1)], [line(ham, 2)]).is_empty()
  expect left_after([], [line(ham, 2)]).is_empty()
}

test "another sandwich stays, and so does the same one with other fillings" {
  others = [
    line(Item { ..made_with([]), sandwich_id: "another" }, 1),
    line(made_with([("swiss", :off)]), 2),
    line(made_with([("swiss", :double)]), 1),
  ]
  expect left_after(others, [line(made_with([]), 9)]) == others
}

test "it's still the same sandwich after staff change its price, its names or its layers' order" {
  ham = made_with([])
  parts = ham.parts.reversed().map(part => Part { ..part, name: "Best {part.name}" })
  updated = Item { ..ham, name: "The Classic", price: 12, parts }
  expect left_after([line(updated, 3)], [line(ham, 1)]) == [line(updated, 2)]
}
