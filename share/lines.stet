// What a customer asks for, and the portions that it takes. The page and the server both count with
// these functions.
import json { Json }
import ./food { Kind, Serving, Usd }

pub type Amount = off | regular | double
pub Amount is Json

// One ingredient of an item. `serving` is what the recipe called for.
pub data Part { key id: Text, name: Text, kind: Kind, serving: Serving, amount: Amount }
pub Part is Json

pub fn Part.portions(self) -> Size {
  match @amount {
    :off => 0
    :regular => @serving
    :double => 2 * @serving
  }
}

// One sandwich, as someone wants it. It has its own copy of the recipe and the price, so it means
// the same after those have changed.
pub data Item { sandwich_id: Text, name: Text, price: Usd, parts: List<Part> }
pub Item is Json

// How many portions of an ingredient one of these takes.
pub fn Item.needs(self, ingredient_id: Str) -> Int {
  claim result >= 0 and result == asked_for_one(@parts, ingredient_id)

  @parts.sum(part => if part.id == ingredient_id { part.portions() } else { 0 })
}

// The amount of each ingredient, by id.
pub fn Item.amounts(self) -> Map<Text, Amount> { Map.of(@parts, part => (part.id, part.amount)) }

pub const max_quantity = 20
pub const max_lines = 20

pub type Quantity = Int where 1 <= it <= max_quantity, "Order from 1 to 20 at a time."

pub data Line { item: Item, quantity: Quantity }
pub Line is Json

pub fn Line.price(self) -> Usd { @item.price * @quantity }

pub fn total(lines: [Line]) -> Usd { lines.sum(line => line.price()) }

pub fn sandwich_count(lines: [Line]) -> Size { lines.sum(line => Int(line.quantity)) }

// A number of portions for each ingredient, by id.
pub type Tally = Map<Text, Size>

// All that these lines take. An ingredient that's only ever left off isn't in it.
pub fn tally(lines: [Line]) -> Tally {
  claim every id: Text { (result.get(id) else 0) == asked_for(lines, id) }
  claim every _, count in result { count > 0 }

  var portions = Tally()
  for done, line in lines {
    invariant every id: Text { (portions.get(id) else 0) == asked_for(lines[..done], id) }
    invariant every _, count in portions { count > 0 }

    add_line(edit portions, line)
  }

  portions
}

fn add_line(edit portions: Tally, line: Line) {
  for done, part in line.item.parts {
    invariant every id, count in portions { count > 0 or (old portions).get(id) == 0 }
    invariant every id: Text {
      added = line.quantity * asked_for_one(line.item.parts[..done], id)
      (portions.get(id) else 0) == ((old portions).get(id) else 0) + added
    }

    if part.amount is :off { continue }
    portions.get_or_insert(part.id, 0) += line.quantity * part.portions()
  }
}

// These two state the brief's rule, apart from the code that they check. Each sandwich takes a
// serving of whatever isn't left off, and another of whatever is doubled.
pub spec fn asked_for(lines: [Line], ingredient_id: Str) -> Int {
  lines.sum(line => line.quantity * asked_for_one(line.item.parts, ingredient_id))
}

pub spec fn asked_for_one(parts: [Part], ingredient_id: Str) -> Int {
  parts.sum(part => {
    if part.id != ingredient_id or part.amount is :off { return 0 }
    part.serving + (if part.amount is :double { part.serving } else { 0 })
  })
}

// If no ingredient comes twice, a sandwich takes just as much of each as its one part does.
pub proof fn lone_part_is_all_thats_asked(parts: [Part], position: Int) {
  require parts.all_distinct(it => it.id) and 0 <= position < parts.size

  claim asked_for_one(parts, parts[position].id) == parts[position].portions()

  if position < parts.size - 1 {
    lone_part_is_all_thats_asked(parts[..parts.size - 1], position)
  }
}
