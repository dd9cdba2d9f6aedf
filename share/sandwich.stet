// A sandwich as the menu lists it, and the items that a customer can make of it.
import ./food { Kind, Price, Serving, Usd }
import ./lines { Amount, Item, Part }

// The bread or a filling. `id` is the ingredient's.
pub data Layer {
  key id: Text,
  name: Text,
  kind: Kind,
  serving: Serving = 1,
  is_optional: Bool = false,
  extra_price: Price = 0,
}

pub fn Layer.price_to_double(self) -> Usd { @extra_price * @serving }

// The bread is the first layer.
pub data Sandwich { key id: Text, name: Text, description: Text, price: Price, layers: List<Layer> }

// Makes it with these amounts, by ingredient id. A filling that isn't mentioned is regular.
pub fn Sandwich.item(self, amounts: Map<Text, Amount> = Map()) -> Item {
  @item_by(layer => amounts.get(layer.id) else :regular)
}

pub fn Sandwich.item_by(self, amount_of: pure fn(Layer) -> Amount) -> Item {
  claim is_made_from(result, self)
  claim every i, layer in @layers {
    layer.kind.is_bread or result.parts[i].amount == amount_of(layer)
  }

  proof doubles_add_up(@layers, amount_of)
  doubled = @layers.filter(layer => layer.part(amount_of(layer)).amount is :double)
  Item {
    sandwich_id: @id,
    name: @name,
    price: @price + doubled.sum(layer => layer.price_to_double()),
    parts: @layers.map(layer => layer.part(amount_of(layer))),
  }
}

// Bread is always regular, whatever was asked for.
pub fn Layer.part(self, asked: Amount) -> Part {
  amount: Amount = if @kind.is_bread { :regular } else { asked }
  Part { id: @id, name: @name, kind: @kind, serving: @serving, amount }
}

// Whether the menu would still give exactly this item, with the same recipe and price.
pub fn is_on_menu(menu: [Sandwich], item: Item) -> Bool {
  claim if result {
    every part in item.parts { not part.kind.is_bread or part.amount is :regular }
  }

  claim if result {
    any sandwich in menu { is_made_from(item, sandwich) }
  }

  // Nor is a fair choice turned away. No recipe lists an ingredient twice.
  claim every sandwich in menu {
    if sandwich.layers.all_distinct(it => it.id) and is_made_from(item, sandwich) { result }
  }

  menu.any(sandwich => sandwich.id == item.sandwich_id and sandwich.item(item.amounts()) == item)
}

// ## For the claims

// It begins with its only bread, which isn't optional, and it lists no ingredient twice.
pub spec fn is_well_formed(sandwich: Sandwich) -> Bool {
  sandwich.layers.first()?.is_optional == false
    and (every i, layer in sandwich.layers { layer.kind.is_bread == (i == 0) })
    and sandwich.layers.all_distinct(it => it.id)
}

// The item has this sandwich's name and recipe, with only fillings left off or doubled. It costs
// the listed price, and the extra price of each portion that doubling adds.
pub spec fn is_made_from(item: Item, sandwich: Sandwich) -> Bool {
  item.sandwich_id == sandwich.id
    and item.name == sandwich.name
    and item.parts.size == sandwich.layers.size
    and (every i, layer in sandwich.layers { is_part_for(item.parts[i], layer) })
    and item.price.units == sandwich.price.units + extra_cents(sandwich.layers, item.parts)
}

pub spec fn is_part_for(part: Part, layer: Layer) -> Bool {
  (part.id, part.name, part.kind, part.serving) == (layer.id, layer.name, layer.kind, layer.serving)
    and (part.amount is :regular or not layer.kind.is_bread)
}

pub spec fn extra_cents(layers: [Layer], parts: [Part]) -> Int {
  layer = layers.last() else return 0
  part = parts.last() else return 0
  added = if part.amount is :double { layer.serving } else { 0 }
  extra_cents(layers[..layers.size - 1], parts[..parts.size - 1]) + added * layer.extra_price.units
}

// Pricing just the doubled layers comes to the same as going through them all.
proof fn doubles_add_up(layers: [Layer], amount_of: pure fn(Layer) -> Amount) {
  spec doubled = layers.filter(layer => layer.part(amount_of(layer)).amount is :double)
  claim doubled.sum(layer => layer.price_to_double()).units
    == extra_cents(layers, layers.map(layer => layer.part(amount_of(layer))))

  if layers.size > 0 { doubles_add_up(layers[..layers.size - 1], amount_of) }
}
