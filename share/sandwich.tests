import ./lines { Line, tally, total }

pub fn ham_and_swiss() -> Sandwich {
  layers: List<Layer> = [
    Layer { id: "rye", name: "Rye", kind: :dark_loaf, extra_price: 5 },
    Layer { id: "ham", name: "Ham", kind: :ham, serving: 2, extra_price: 1.25 },
    Layer { id: "swiss", name: "Swiss", kind: :white_cheese, is_optional: true, extra_price: 0.75 },
  ]

  Sandwich { id: "hs", name: "Ham and Swiss", description: "", price: 8, layers }
}

pub fn made_with(amounts: [(Text, Amount)]) -> Item {
  ham_and_swiss().item(Map.of(amounts, it => it))
}

test "doubles and omissions count for each sandwich on each line" {
  order = [
    Line { item: made_with([("ham", :double), ("swiss", :off)]), quantity: 3 },
    Line { item: made_with([]), quantity: 1 },
  ]

  expect ["rye", "ham", "swiss", "egg"].map(id => tally(order).get(id) else 0) == [4, 14, 1, 0]
  expect total(order) == 39.50
}

test "bread can't be left off or doubled" {
  expect made_with([("rye", each(:off, :double))]) == made_with([])
}

test "an item isn't on the menu if its price or its recipe is different" {
  (menu, item) = ([ham_and_swiss()], made_with([("swiss", :double)]))
  expect is_on_menu(menu, item) and not is_on_menu([], item)
  expect not is_on_menu(menu, Item { ..item, price: 8 })
  expect not is_on_menu(menu, Item { ..item, parts: item.parts[1..] })

  var skimpy = copy item
  skimpy.parts[1].serving = 1
  expect not is_on_menu(menu, skimpy)
}

test "an item isn't on the menu if it has another name, or a filling too many" {
  (menu, item) = ([ham_and_swiss()], made_with([]))
  expect not is_on_menu(menu, Item { ..item, name: "Lobster Roll" })
  expect not is_on_menu(menu, Item { ..item, parts: item.parts + [item.parts[2]] })

  var renamed = copy item
  renamed.parts[1].name = "Lobster"
  expect not is_on_menu(menu, renamed)
}
