// What can still be made, and what leaving something off would allow.
import ./lines { Amount, Item, Line, Tally, asked_for, lone_part_is_all_thats_asked, tally }
import ./sandwich { Layer, Sandwich, is_made_from, is_well_formed }

// With this many sandwiches left or fewer, customers and staff are warned.
pub const few = 3

// The portions that no order holds, by ingredient id.
pub data Stock { portions: Tally }

pub fn Stock.free(self, ingredient_id: Str) -> Size { @portions.get(ingredient_id) else 0 }

// What would be left once these lines had taken all that they could.
pub fn Stock.after(self, taken: [Line]) -> Stock {
  claim every id: Text { result.free(id) == max(0, @free(id) - asked_for(taken, id)) }

  needed = tally(taken)
  Stock {
    portions: Map.of(@portions.keys(), id => (id, max(0, @free(id) - (needed.get(id) else 0)))),
  }
}

pub fn Stock.how_many(self, item: Item) -> Size {
  // There's enough of everything for that many, and too little of something for one more.
  claim every part in item.parts { result * item.needs(part.id) <= @free(part.id) }
  claim if item.parts.any(part => item.needs(part.id) > 0) {
    any part in item.parts { (result + 1) * item.needs(part.id) > @free(part.id) }
  } else {
    result == 0
  }

  used = item.parts.filter(part => item.needs(part.id) > 0)
  used.map(part => @free(part.id) / item.needs(part.id)).min() else 0
}

// The names of the ingredients that there's too little of for this line.
pub fn Stock.short_for(self, line: Line) -> List<Text> {
  // A line is held up just when the stock won't cover it. No recipe lists an ingredient twice.
  claim if line.item.parts.all_distinct(part => part.id) {
    result.is_empty() == every id: Text { asked_for([line], id) <= @free(id) }
  }

  // Nothing is blamed that there's enough of, and nothing that's short goes unnamed.
  claim if line.item.parts.all_distinct(part => part.id) {
    every name: Text {
      result.has(name) == any part in line.item.parts {
        part.name == name and asked_for([line], part.id) > @free(part.id)
      }
    }
  }

  short = line.item.parts.filter(part => @free(part.id) < line.quantity * part.portions())
  short.map(part => part.name)
}

// `short` has the layers that there's too little of. `item` leaves off the optional ones, so if any
// other is short, `count` is less than was wanted.
pub data Offer { item: Item, count: Size, short: List<Layer> }

// The nearest that the deli can come to making `wanted` of a sandwich.
pub fn Stock.offer(self, sandwich: Sandwich, wanted: Size = 1) -> Offer {
  // A filling is left off just when it's both optional and short, and nothing else is changed.
  claim result.item.parts.size == sandwich.layers.size
  claim every i, layer in sandwich.layers {
    is_spared =
      layer.is_optional and not layer.kind.is_bread and @free(layer.id) < wanted * layer.serving
    result.item.parts[i].amount == (if is_spared { Amount.off } else { Amount.regular })
  }

  claim is_made_from(result.item, sandwich)
  claim result.count == @how_many(result.item)
  claim result.short == sandwich.layers.filter(layer => @free(layer.id) < wanted * layer.serving)

  // The card shows the listed price, so its button mustn't add something that costs more or less.
  claim result.item.price == sandwich.price

  item = sandwich.item_by(layer => if layer.is_optional and @is_short_of(layer, wanted) {
    :off
  } else {
    :regular
  })

  Offer {
    count: @how_many(item),
    item,
    short: sandwich.layers.filter(layer => @is_short_of(layer, wanted)),
  }
}

// What leaving off optional fillings would allow, if that's more than the menu offers.
pub fn Stock.suggestion(self, sandwich: Sandwich) -> Offer? {
  spec one_more = @offer(sandwich).count + 1

  // There is one whenever the layers that can't be left off would stretch to one more.
  claim if is_well_formed(sandwich) {
    (result is not none) == every layer in sandwich.layers {
      layer.is_optional or @free(layer.id) >= one_more * layer.serving
    }
  }

  // It names the optional fillings that are too short for one more, and leaves off just those.
  claim if is_well_formed(sandwich) and result is some(better) {
    better.count >= one_more
      and is_made_from(better.item, sandwich)
      and every i, layer in sandwich.layers {
        is_named = layer.is_optional and @free(layer.id) < one_more * layer.serving
        better.short.has(layer) == is_named
          and better.item.parts[i].amount == (if is_named { Amount.off } else { Amount.regular })
      }
  }

  count = @offer(sandwich).count
  stretched = @offer(sandwich, wanted: count + 1)
  proof only_required_layers_fall_short(self, sandwich, count + 1)
  if stretched.count > count { stretched } else { none }
}

pub fn Stock.is_short_of(self, layer: Layer, wanted: Size) -> Bool {
  @free(layer.id) < wanted * layer.serving
}

// The menu never promises too much. If a bag can be made, so can all that's offered on top of it.
pub proof fn offer_fits_beside_bag(stock: Stock, bag: [Line], sandwich: Sandwich, id: Str) {
  require asked_for(bag, id) <= stock.free(id)

  claim if stock.after(bag) returns left {
    offer = left.offer(sandwich)
    asked_for(bag, id) + offer.count * offer.item.needs(id) <= stock.free(id)
  }
}

// "We can make N" is right. If a bag can be made, N can be made beside it, and one more can't.
pub proof fn suggestion_fits_beside_bag(stock: Stock, bag: [Line], sandwich: Sandwich, id: Str) {
  require asked_for(bag, id) <= stock.free(id)

  claim if stock.after(bag).suggestion(sandwich) returns some(better) {
    asked_for(bag, id) + better.count * better.item.needs(id) <= stock.free(id)
  }
}

pub proof fn one_more_does_not_fit(stock: Stock, bag: [Line], sandwich: Sandwich) {
  claim if stock.after(bag).suggestion(sandwich) returns some(better) {
    any part in better.item.parts {
      asked_for(bag, part.id) + (better.count + 1) * better.item.needs(part.id)
        > stock.free(part.id)
    }
  }
}

// An offer has as many as were wanted, unless something that can't be left off is short.
proof fn only_required_layers_fall_short(stock: Stock, sandwich: Sandwich, wanted: Size) {
  claim if is_well_formed(sandwich) {
    (stock.offer(sandwich, wanted: wanted).count >= wanted) == every layer in sandwich.layers {
      layer.is_optional or stock.free(layer.id) >= wanted * layer.serving
    }
  }

  if not is_well_formed(sandwich) { return }
  item = stock.offer(sandwich, wanted: wanted).item
  prove item.parts.all_distinct(it => it.id)
  prove every i, part in item.parts { item.needs(part.id) == part.portions() } by {
    lone_part_is_all_thats_asked(item.parts, i)
  }

  prove item.needs(item.parts[0].id) > 0
  prove every i, part in item.parts {
    not sandwich.layers[i].is_optional and stock.free(part.id) < wanted * sandwich.layers[i].serving
      or wanted * item.needs(part.id) <= stock.free(part.id)
  }
}
