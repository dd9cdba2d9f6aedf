// What someone has picked out but not yet ordered. It's kept on their device, so it lasts through
// signing in.
import calls
import json { Json }
import page
import storage
import ../../share/lines { Line, Quantity, max_lines }

// The server takes each id once, and every change makes a new one.
data Bag { id: Text = "", lines: List<Line> = [] }
Bag is Json

live saved = storage.slot("bag", Bag {}, area: :device)

pub live id = @saved.value.id
pub live lines = @saved.value.lines
pub live sandwich_count = @lines.sum(line => line.quantity)

pub fn add(line: Line) { replace_with(plus(@lines, line)) }
pub fn remove(line: Line) { replace_with(without(line)) }

pub fn change(line: Line, changed: Line) {
  var new_lines = copy @lines
  position = new_lines.find(line) else return add(changed)
  new_lines[position] = changed
  replace_with(new_lines)
}

// The rest of the bag.
pub fn without(line: Line) -> List<Line> {
  var rest = copy @lines
  if rest.find(line) is some(position) { _ = rest.remove(position) }
  rest
}

fn replace_with(new_lines: List<Line>) { @saved.set(Bag { id: page.uuid(), lines: new_lines }) }

// Adds to a line that has the same item, if that has room.
fn plus(earlier: [Line], added: Line) -> List<Line> {
  var all: List<Line> = earlier
  for edit line in all {
    if line.item != added.item { continue }
    line.quantity = Quantity.of(line.quantity + added.quantity) else continue
    return all
  }

  if all.size >= max_lines {
    fail calls.invalid("Your bag is full. Order these, and then start another.")
  }

  all + [added]
}
