// Which ingredients are holding the menu back, so that staff know what to prepare next.
import ./availability { Stock, few }
import ./food { Kind }
import ./sandwich { Layer, Sandwich }

// The two lists have the names of the sandwiches that there's too little of it for.
pub data Blocker {
  key id: Text,
  name: Text,
  kind: Kind,
  free: Size,
  sells_out: List<Text>,
  left_off: List<Text>,
}

// Gives the worst first.
pub fn ranked(menu: [Sandwich], stock: Stock) -> List<Blocker> {
  claim every i in 1..result.size { result[i - 1].sells_out.size >= result[i].sells_out.size }

  var found = short_layers(menu, stock, 1).map(layer => Blocker {
    id: layer.id,
    name: layer.name,
    kind: layer.kind,
    free: stock.free(layer.id),
    sells_out: sandwiches_short_of(menu, stock, layer.id, is_optional: false),
    left_off: sandwiches_short_of(menu, stock, layer.id, is_optional: true),
  })

  found.sort_by(it => (-it.sells_out.size, -it.left_off.size))
  found
}

// The ingredients that block nothing yet, but would after a few more of some sandwich.
pub fn running_low(menu: [Sandwich], stock: Stock) -> List<Layer> {
  blocking = short_layers(menu, stock, 1)
  short_layers(menu, stock, few + 1).filter(layer => not blocking.any(it => it.id == layer.id))
}

// One layer for each ingredient that would stop the deli making `wanted` of some sandwich.
fn short_layers(menu: [Sandwich], stock: Stock, wanted: Size) -> List<Layer> {
  short =
    menu.flat_map(sandwich => sandwich.layers).filter(layer => stock.is_short_of(layer, wanted))
  Map.of(short, layer => (layer.id, layer)).values()
}

fn sandwiches_short_of(menu: [Sandwich], stock: Stock, id: Str, is_optional: Bool) -> List<Text> {
  affected = menu.filter(sandwich => sandwich.layers.any(layer => {
    layer.id == id and layer.is_optional == is_optional and stock.is_short_of(layer, 1)
  }))

  affected.map(sandwich => sandwich.name)
}
