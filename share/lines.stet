// What a customer asks for, and the portions that it takes. The page and the server both count with
// these functions.
import json { Json }
import ./food { Kind, Serving, Usd }

pub type Amount = off | regular | double
pub Amount is Json

// One ingredient of an item. `serving` is what the recipe called for.
pub data Part { key id: Text, name: Text, kind: Kind, serving: Serving, amount: Amount }
pub Part is Json

pub fn Part.portions(self) -> Size {
  match @amount {
    :off => 0
    :regular => @serving
    :double => 2 * @serving
  }
}

// One sandwich, as someone wants it. It has its own copy of the recipe and the price, so it means
// the same after those have changed.
pub data Item { sandwich_id: Text, name: Text, price: Usd, parts: List<Part> }
pub Item is Json

// How many portions of an ingredient one of these takes.
pub fn Item.needs(self, ingredient_id: Str) -> Int {
  claim result >= 0

  @parts.sum(part => if part.id == ingredient_id { part.portions() } else { 0 })
}

// The amount of each ingredient, by id.
pub fn Item.amounts(self) -> Map<Text, Amount> { Map.of(@parts, part => (part.id, part.amount)) }

pub const max_quantity = 20

pub type Quantity = Int where 1 <= it <= max_quantity, "Order from 1 to 20 at a time."

pub data Line { item: Item, quantity: Quantity }
pub Line is Json

pub fn Line.price(self) -> Usd { @item.price * @quantity }

pub fn total(lines: [Line]) -> Usd { lines.sum(line => line.price()) }

// How many portions of an ingredient these lines take between them.
pub fn needs(lines: [Line], ingredient_id: Str) -> Int {
  claim result >= 0
  claim result == lines.sum(line => line.quantity * line.item.parts.sum(part => asked_for(part, ingredient_id)))

  lines.sum(line => line.quantity * line.item.needs(ingredient_id))
}

// The brief's rule, kept apart from the code that it checks: a serving unless it's left off, and
// another if it's doubled.
spec fn asked_for(part: Part, ingredient_id: Str) -> Int {
  if part.id != ingredient_id or part.amount is :off { return 0 }
  part.serving + (if part.amount is :double { part.serving } else { 0 })
}
