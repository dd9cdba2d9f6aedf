// What's left of a bag once an order has taken its own sandwiches out.
import ../../share/lines { Amount, Item, Line, Quantity }

// Items with the same Choice are the same sandwich with the same fillings, even if staff changed
// its price or a name between the times that they were picked.
pub data Choice { sandwich_id: Text, fillings: List<(Text, Amount)> }

fn choice_of(item: Item) -> Choice {
  used = item.parts.filter(part => not part.kind.is_bread and part.amount is not :off)
  Choice {
    sandwich_id: item.sandwich_id,
    fillings: used.sorted_by(part => part.id[..]).map(part => (part.id, part.amount)),
  }
}

pub fn count_of(all: [Line], choice: Choice) -> Int {
  all.sum(line => if choice_of(line.item) == choice { Int(line.quantity) } else { 0 })
}

// The earliest lines go first.
pub fn left_after(in_bag: [Line], ordered: [Line]) -> List<Line> {
  claim every choice: Choice {
    count_of(result, choice) == max(0, count_of(in_bag, choice) - count_of(ordered, choice))
  }

  // Nothing that stays gets another recipe or price.
  claim every line in result { in_bag.any(it => it.item == line.item) }

  var rest = List<Line>()
  for done, line in in_bag {
    invariant every choice: Choice {
      count_of(rest, choice) == max(0, count_of(in_bag[..done], choice) - count_of(ordered, choice))
    }

    own_choice = choice_of(line.item)
    still_owed = max(0, count_of(ordered, own_choice) - count_of(in_bag[..done], own_choice))
    quantity = Quantity.of(line.quantity - still_owed) else continue
    rest.push(Line { ..line, quantity })
  }

  rest
}
