fn made_of(name: Str, needed: [Str], optional: [Str] = []) -> Sandwich {
  layers = needed.map(id => Layer { id, name: id, kind: :salad })
    + optional.map(id => Layer { id, name: id, kind: :salad, is_optional: true })
  Sandwich { id: name, name, description: "", price: 1, layers }
}

fn ranking(menu: [Sandwich]) -> List<Text> {
  ranked(menu, Stock { portions: Map() }).map(it => it.name)
}

test "an empty menu has no blockers" { expect ranking([]).is_empty() }

test "selling one sandwich out ranks above being left off two, and that only breaks ties" {
  menu = [
    made_of("A", ["egg"], ["kale", "tuna"]),
    made_of("B", ["ham"], ["kale"]),
    made_of("C", ["tuna", "ham"]),
  ]

  expect ranking(menu) == ["ham", "tuna", "egg", "kale"]
}

test "a last portion blocks only the sandwich that takes two" {
  var big = made_of("Big", ["ham"])
  big.layers[0].serving = 2
  (menu, stock) =
    ([made_of("Small", ["ham"]), big], Stock { portions: Map.of(["ham"], id => (Text(id), 1)) })
  expect ranked(menu, stock).map(it => it.sells_out) == [["Big"]]
  expect running_low(menu, stock).is_empty()
}
