// Which ingredients are holding the menu back, so that staff know what to prepare next.
import ./availability { Stock, few }
import ./food { Kind }
import ./lines { lone_part_is_all_thats_asked }
import ./sandwich { Layer, Sandwich, is_well_formed }

pub data Blocker {
  key id: Text,
  name: Text,
  kind: Kind,
  free: Size,
  sells_out: List<Text>,  // the sandwiches that are short of it, and can't do without it
  left_off: List<Text>,   // those that the menu offers without it
}

// Gives the worst first.
pub fn ranked(menu: [Sandwich], stock: Stock) -> List<Blocker> {
  // "Sells out" names just the sandwiches that are short of an ingredient they can't do without.
  claim every blocker in result { blocker.sells_out == sold_out_by(menu, stock, blocker.id) }
  claim every sandwich in menu {
    every layer in sandwich.layers {
      if is_sold_out_by(sandwich, stock, layer.id) { result.any(it => it.id == layer.id) }
    }
  }

  // Staff are told that a filling is left off a sandwich exactly when the menu offers it that way.
  claim every blocker in result { blocker.left_off == offered_without(menu, stock, blocker.id) }
  claim every sandwich in menu {
    every layer in sandwich.layers {
      if is_offered_without(sandwich, stock, layer.id) { result.any(it => it.id == layer.id) }
    }
  }

  claim result.all_distinct(it => it.id)

  // Each row has its own ingredient's name and count.
  claim every blocker in result {
    blocker.free == stock.free(blocker.id) and any sandwich in menu {
      any layer in sandwich.layers { layer.id == blocker.id and layer.name == blocker.name }
    }
  }

  // Nobody is sent to prepare something that's in the way of nothing.
  claim every blocker in result { blocker.sells_out.size + blocker.left_off.size > 0 }

  claim every i in 1..result.size { result[i - 1].sells_out.size >= result[i].sells_out.size }
  claim every i in 1..result.size {
    (above, below) = (result[i - 1], result[i])
    if above.sells_out.size == below.sells_out.size { above.left_off.size >= below.left_off.size }
  }

  on_offer = menu.filter(sandwich => stock.offer(sandwich).count > 0)
  short = short_layers(menu, stock, 1).map(layer => Blocker {
    id: layer.id,
    name: layer.name,
    kind: layer.kind,
    free: stock.free(layer.id),
    sells_out: sandwiches_short_of(menu, stock, layer.id, is_optional: false),
    left_off: sandwiches_short_of(on_offer, stock, layer.id, is_optional: true),
  })

  prove every blocker in short { blocker.sells_out == sold_out_by(menu, stock, blocker.id) } by {
    finds_what_is_sold_out(menu, stock, blocker.id)
  }

  prove every sandwich in menu {
    every layer in sandwich.layers {
      if is_sold_out_by(sandwich, stock, layer.id) { short.any(it => it.id == layer.id) }
    }
  }

  prove every blocker in short { blocker.left_off == offered_without(menu, stock, blocker.id) } by {
    left_off_matches_menu(menu, stock, blocker.id)
  }

  prove every sandwich in menu {
    every layer in sandwich.layers {
      if is_offered_without(sandwich, stock, layer.id) { short.any(it => it.id == layer.id) }
    }
  } by {
    offer_leaves_off_what_is_short(sandwich, stock, layer.id)
  }

  prove short.all_distinct(it => it.id)
  var found = short.filter(it => not it.sells_out.is_empty() or not it.left_off.is_empty())
  prove found.all_distinct(it => it.id)
  found.sort_by(it => (-it.sells_out.size, -it.left_off.size))
  prove every blocker in short {
    if blocker.sells_out.size + blocker.left_off.size > 0 { found.any(it => it.id == blocker.id) }
  }

  found
}

// The ingredients that block nothing now, but would make only a few of some sandwich, or none.
pub fn running_low(menu: [Sandwich], stock: Stock) -> List<Layer> {
  // Whatever a sandwich is short of is shown exactly once, as blocking or as running low.
  claim result.all_distinct(it => it.id)
  claim every sandwich in menu {
    every layer in sandwich.layers {
      if stock.free(layer.id) < layer.serving {
        ranked(menu, stock).any(it => it.id == layer.id) != result.any(it => it.id == layer.id)
      }
    }
  }

  // Of the rest, it lists just those that would make three or fewer of some sandwich.
  claim every id: Text {
    is_low = any sandwich in menu {
      any layer in sandwich.layers { layer.id == id and stock.free(id) < 4 * layer.serving }
    }

    result.any(it => it.id == id) == (is_low and not ranked(menu, stock).any(it => it.id == id))
  }

  blocking = ranked(menu, stock)
  short_layers(menu, stock, few + 1).filter(layer => not blocking.any(it => it.id == layer.id))
}

// One layer for each ingredient that would stop the deli making `wanted` of some sandwich.
fn short_layers(menu: [Sandwich], stock: Stock, wanted: Size) -> List<Layer> {
  claim result.all_distinct(it => it.id)
  claim every sandwich in menu {
    every layer in sandwich.layers {
      if stock.is_short_of(layer, wanted) { result.any(it => it.id == layer.id) }
    }
  }

  claim every layer in result {
    stock.is_short_of(layer, wanted) and any sandwich in menu { sandwich.layers.has(layer) }
  }

  short =
    menu.flat_map(sandwich => sandwich.layers).filter(layer => stock.is_short_of(layer, wanted))
  by_id = Map.of(short, layer => (layer.id, layer))
  prove every id, layer in by_id { layer.id == id }
  prove every layer in short { by_id.has(layer.id) }
  by_id.values()
}

fn sandwiches_short_of(menu: [Sandwich], stock: Stock, id: Str, is_optional: Bool) -> List<Text> {
  affected = menu.filter(sandwich => sandwich.layers.any(layer => {
    layer.id == id and layer.is_optional == is_optional and stock.is_short_of(layer, 1)
  }))

  affected.map(sandwich => sandwich.name)
}

// ## For the claims

spec fn is_sold_out_by(sandwich: Sandwich, stock: Stock, id: Str) -> Bool {
  any layer in sandwich.layers {
    layer.id == id and not layer.is_optional and stock.free(id) < layer.serving
  }
}

spec fn sold_out_by(menu: [Sandwich], stock: Stock, id: Str) -> List<Text> {
  claim (result.size > 0) == any sandwich in menu { is_sold_out_by(sandwich, stock, id) }

  menu.filter(it => is_sold_out_by(it, stock, id)).map(it => it.name)
}

// Staff and customers never disagree. The menu says "Sold out" just when something is blamed for
// it.
pub proof fn sells_out_matches_menu(sandwich: Sandwich, stock: Stock) {
  require is_well_formed(sandwich)

  claim (stock.offer(sandwich).count == 0)
    == any layer in sandwich.layers { is_sold_out_by(sandwich, stock, layer.id) }

  // No ingredient comes twice, so each layer can be judged by itself.
  item = stock.offer(sandwich).item
  prove item.parts.all_distinct(it => it.id)
  prove every i, part in item.parts { item.needs(part.id) == part.portions() } by {
    lone_part_is_all_thats_asked(item.parts, i)
  }
}

// No ingredient, whether it's listed or not, sells out more sandwiches than the one at the top.
pub proof fn worst_comes_first(menu: [Sandwich], stock: Stock, id: Str) {
  claim if ranked(menu, stock) returns rows {
    sold_out_by(menu, stock, id).size <= (rows.first()?.sells_out.size else 0)
  }
}

// Someone with an empty bag can add this sandwich from the menu, and it comes with that left off.
spec fn is_offered_without(sandwich: Sandwich, stock: Stock, id: Str) -> Bool {
  offer = stock.offer(sandwich)
  offer.count > 0 and offer.item.parts.any(part => part.id == id and part.amount is :off)
}

spec fn offered_without(menu: [Sandwich], stock: Stock, id: Str) -> List<Text> {
  claim (result.size > 0) == any sandwich in menu { is_offered_without(sandwich, stock, id) }

  menu.filter(it => is_offered_without(it, stock, id)).map(it => it.name)
}

proof fn finds_what_is_sold_out(menu: [Sandwich], stock: Stock, id: Str) {
  claim sandwiches_short_of(menu, stock, id, false) == sold_out_by(menu, stock, id)

  if menu.size > 0 { finds_what_is_sold_out(menu[..menu.size - 1], stock, id) }
}

// If a sandwich is offered at all, it's without just its optional fillings that are short.
proof fn offer_leaves_off_what_is_short(sandwich: Sandwich, stock: Stock, id: Str) {
  spec is_short =
    sandwich.layers.any(it => it.id == id and it.is_optional and stock.is_short_of(it, 1))
  claim is_offered_without(sandwich, stock, id) == (stock.offer(sandwich).count > 0 and is_short)

  // The offer has a part for each layer, in the same order.
  item = stock.offer(sandwich).item
  prove every i, layer in sandwich.layers {
    item.parts[i].id == layer.id and item.parts[i].serving == layer.serving
  }
}

// The same for a whole menu, a sandwich at a time.
proof fn left_off_matches_menu(menu: [Sandwich], stock: Stock, id: Str) {
  spec on_offer = menu.filter(sandwich => stock.offer(sandwich).count > 0)
  claim sandwiches_short_of(on_offer, stock, id, true) == offered_without(menu, stock, id)

  last = menu.last() else return
  left_off_matches_menu(menu[..menu.size - 1], stock, id)
  offer_leaves_off_what_is_short(last, stock, id)
}
