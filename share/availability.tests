import ./sandwich { ham_and_swiss, made_with }

fn stock(rye: Size, ham: Size, swiss: Size) -> Stock {
  Stock {
    portions: Map.of(
      [("rye", rye), ("ham", ham), ("swiss", swiss)],
      ((id, count)) => (Text(id), count),
    ),
  }
}

test "the scarcest ingredient sets the count, and a part of a serving is no use" {
  expect stock(9, 7, 9).how_many(made_with([])) == 3
  expect stock(2, 7, 9).how_many(made_with([])) == 2
  expect stock(9, 7, 9).how_many(made_with([("ham", :double)])) == 1
  expect stock(9, 0, 5).how_many(made_with([("ham", :off)])) == 5
  expect Stock { portions: Map() }.how_many(made_with([])) == 0
}

test "a sandwich is offered without a missing filling only if that's optional" {
  no_swiss = stock(9, 7, 0).offer(ham_and_swiss())
  expect no_swiss.item == made_with([("swiss", :off)]) and no_swiss.count == 3

  no_ham = stock(9, 1, 0).offer(ham_and_swiss())
  expect no_ham.count == 0 and no_ham.short.map(layer => layer.name) == ["Ham", "Swiss"]
}

test "wanting more leaves off the optional filling that's in the way" {
  expect stock(9, 8, 2).offer(ham_and_swiss(), wanted: 2).count == 2
  expect stock(9, 8, 2).offer(ham_and_swiss(), wanted: 3).count == 4
}

test "the count is how many come out when they're made one at a time" (
  rye: u8,
  ham: u8,
  swiss: u8,
  ham_amount: Amount,
  swiss_amount: Amount,
) {
  (ham_each, swiss_each) = ([0, 2, 4][Int(ham_amount)], [0, 1, 2][Int(swiss_amount)])
  var made = 0, ham_left = Int(ham), swiss_left = Int(swiss)
  while made < rye and ham_left >= ham_each and swiss_left >= swiss_each {
    made += 1
    ham_left -= ham_each
    swiss_left -= swiss_each
  }

  item = made_with([("ham", ham_amount), ("swiss", swiss_amount)])
  expect stock(rye, ham, swiss).how_many(item) == made
}

test "lines take what they need from the stock, and never leave less than nothing" {
  expect stock(9, 3, 5).after([Line { item: made_with([]), quantity: 2 }]) == stock(7, 0, 3)
}

test "a line is short of just what it takes too much of" {
  line = Line { item: made_with([("ham", :double), ("swiss", :off)]), quantity: 2 }
  expect stock(2, 8, 0).short_for(line).is_empty()
  expect stock(2, 7, 0).short_for(line) == ["Ham"]
  expect stock(1, 7, 0).short_for(line) == ["Rye", "Ham"]
}
