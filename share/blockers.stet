// Which ingredients are holding the menu back, so that staff know what to prepare next.
import ./availability { Stock, few }
import ./food { Kind }
import ./sandwich { Layer, Sandwich }

// The two lists have the names of the sandwiches that there's too little of it for.
pub data Blocker {
  key id: Text,
  name: Text,
  kind: Kind,
  free: Size,
  sells_out: List<Text>,
  left_off: List<Text>,
}

// Gives the worst first.
pub fn ranked(menu: [Sandwich], stock: Stock) -> List<Blocker> {
  // Staff are told that a filling is left off a sandwich exactly when the menu offers it that way.
  claim every blocker in result {
    blocker.left_off
      == menu.filter(it => is_offered_without(it, stock, blocker.id)).map(it => it.name)
  }

  claim every sandwich in menu {
    every layer in sandwich.layers {
      if is_offered_without(sandwich, stock, layer.id) { result.any(it => it.id == layer.id) }
    }
  }

  claim result.all_distinct(it => it.id)

  // Nobody is sent to prepare something that's in the way of nothing.
  claim every blocker in result { blocker.sells_out.size + blocker.left_off.size > 0 }

  claim every i in 1..result.size { result[i - 1].sells_out.size >= result[i].sells_out.size }
  claim every i in 1..result.size {
    (above, below) = (result[i - 1], result[i])
    if above.sells_out.size == below.sells_out.size { above.left_off.size >= below.left_off.size }
  }

  var found = short_layers(menu, stock, 1).map(layer => Blocker {
    id: layer.id,
    name: layer.name,
    kind: layer.kind,
    free: stock.free(layer.id),
    sells_out: sandwiches_short_of(menu, stock, layer.id, is_optional: false),
    left_off: sandwiches_short_of(menu, stock, layer.id, is_optional: true),
  })

  found.sort_by(it => (-it.sells_out.size, -it.left_off.size))
  found
}

// The ingredients that block nothing yet, but would after a few more of some sandwich.
pub fn running_low(menu: [Sandwich], stock: Stock) -> List<Layer> {
  // Whatever a sandwich is short of is shown exactly once, as blocking or as running low.
  claim result.all_distinct(it => it.id)
  claim every sandwich in menu {
    every layer in sandwich.layers {
      if stock.free(layer.id) < layer.serving {
        ranked(menu, stock).any(it => it.id == layer.id) != result.any(it => it.id == layer.id)
      }
    }
  }

  blocking = short_layers(menu, stock, 1)
  short_layers(menu, stock, few + 1).filter(layer => not blocking.any(it => it.id == layer.id))
}

// One layer for each ingredient that would stop the deli making `wanted` of some sandwich.
fn short_layers(menu: [Sandwich], stock: Stock, wanted: Size) -> List<Layer> {
  short =
    menu.flat_map(sandwich => sandwich.layers).filter(layer => stock.is_short_of(layer, wanted))
  Map.of(short, layer => (layer.id, layer)).values()
}

fn sandwiches_short_of(menu: [Sandwich], stock: Stock, id: Str, is_optional: Bool) -> List<Text> {
  affected = menu.filter(sandwich => sandwich.layers.any(layer => {
    layer.id == id and layer.is_optional == is_optional and stock.is_short_of(layer, 1)
  }))

  affected.map(sandwich => sandwich.name)
}

// Someone with an empty bag can add this sandwich from the menu, and it comes with that left off.
spec fn is_offered_without(sandwich: Sandwich, stock: Stock, id: Str) -> Bool {
  offer = stock.offer(sandwich)
  offer.count > 0 and offer.item.parts.any(part => part.id == id and part.amount is :off)
}
