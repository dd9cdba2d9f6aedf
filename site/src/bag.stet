// What someone has picked out but not yet ordered. It's kept on their device, so it lasts through
// signing in.
import calls
import json { Json }
import page
import storage
import widgets/toasts
import ../../share/lines { Line, Quantity, max_lines }
import ../../src/orders
import ./pickup_entry

// The server takes each id once, and every change makes a new one.
data Bag { id: Text = "", lines: List<Line> = [] }
Bag is Json

live saved = storage.slot("bag", Bag {}, area: :device)

pub live id = @saved.value.id
pub live lines = @saved.value.lines
pub live sandwich_count = @lines.sum(line => line.quantity)

pub fn add(line: Line) { update(all => plus(all, line)) }
pub fn remove(line: Line) { update(all => minus(all, line)) }
pub fn change(line: Line, changed: Line) { update(all => with_change(all, line, changed)) }

// The rest of the bag.
pub fn without(line: Line) -> List<Line> { minus(@lines, line) }

// Clears the checkout, and empties the bag if it's still the one that was ordered.
pub fn finish(ordered_id: Str, number: Int) {
  pickup_entry.clear()
  @saved.read_again()
  if @id != ordered_id { return }
  update(_ => [])
  toasts.show("Order #{number} is in.", kind: :success)
}

// The page may have been closed before it heard that an order went in. This finds out, so that the
// same sandwiches aren't left in the bag to be ordered again.
pub view OrderWatcher() {
  live ordered = Server.orders.number_for_bag(@id)

  task empty_if_ordered {
    restart on @ordered

    if @ordered is some(some(number)) { finish(@id, number) }
  }
}

// This starts from what's stored, since a tab that was asleep may have missed another's changes.
fn update(new_lines: pure fn([Line]) -> List<Line> fails calls.CallError) {
  new_id = page.uuid()
  @saved.change(bag => bag = Bag { id: new_id, lines: new_lines(bag.lines) })
}

fn minus(earlier: [Line], line: Line) -> List<Line> {
  var rest: List<Line> = earlier
  if rest.find(line) is some(position) { _ = rest.remove(position) }
  rest
}

fn with_change(earlier: [Line], line: Line, changed: Line) -> List<Line> {
  position = earlier.find(line) else return plus(earlier, changed)
  var all: List<Line> = earlier
  all[position] = changed
  all
}

// Adds to a line that has the same item, if that has room.
fn plus(earlier: [Line], added: Line) -> List<Line> {
  var all: List<Line> = earlier
  for edit line in all {
    if line.item != added.item { continue }
    line.quantity = Quantity.of(line.quantity + added.quantity) else continue
    return all
  }

  if all.size >= max_lines {
    fail calls.invalid("Your bag is full. Order these, and then start another.")
  }

  all + [added]
}
