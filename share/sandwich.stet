// A sandwich as the menu lists it, and the items that a customer can make of it.
import ./food { Kind, Price, Serving, Usd }
import ./lines { Amount, Item, Part }

// The bread or a filling. `id` is the ingredient's.
pub data Layer {
  key id: Text,
  name: Text,
  kind: Kind,
  serving: Serving = 1,
  is_optional: Bool = false,
  extra_price: Price = 0,
}

pub fn Layer.price_to_double(self) -> Usd { @extra_price * @serving }

// The bread is the first layer.
pub data Sandwich { key id: Text, name: Text, description: Text, price: Price, layers: List<Layer> }

// Makes it with these amounts, by ingredient id. A filling that isn't mentioned is regular.
pub fn Sandwich.item(self, amounts: Map<Text, Amount> = Map()) -> Item {
  @item_by(layer => amounts.get(layer.id) else :regular)
}

pub fn Sandwich.item_by(self, amount_of: pure fn(Layer) -> Amount) -> Item {
  doubled = @layers.filter(layer => layer.part(amount_of(layer)).amount is :double)
  Item {
    sandwich_id: @id,
    name: @name,
    price: @price + doubled.sum(layer => layer.price_to_double()),
    parts: @layers.map(layer => layer.part(amount_of(layer))),
  }
}

// Bread is always regular, whatever was asked for.
pub fn Layer.part(self, asked: Amount) -> Part {
  amount: Amount = if @kind.is_bread { :regular } else { asked }
  Part { id: @id, name: @name, kind: @kind, serving: @serving, amount }
}

// Whether the menu would still give exactly this item, with the same recipe and price.
pub fn is_on_menu(menu: [Sandwich], item: Item) -> Bool {
  claim if result {
    every part in item.parts { not part.kind.is_bread or part.amount is :regular }
  }

  menu.any(sandwich => sandwich.id == item.sandwich_id and sandwich.item(item.amounts()) == item)
}
