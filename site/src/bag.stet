// What someone has picked out but not yet ordered. It's kept on their device, so it lasts through
// signing in.
import calls
import json { Json }
import page
import storage
import widgets/toasts
import ../../share/lines { Line, Quantity, max_lines }
import ../../src/orders { BagId, Lines, Pickup }
import ./pickup_entry
import ./taking_out { Choice, count_of, left_after }

// A bag as it was when Place order was pressed.
data Sent { id: Text, lines: List<Line> }
Sent is Json

// The server takes each id once, and every change to the lines makes a new one.
data Bag {
  id: Text = "",
  lines: List<Line> = [],

  // There's one for each press that may yet become an order, since two tabs can send the same bag.
  unanswered: List<Sent> = [],

  // The orders that have had their sandwiches taken out. A tab that was asleep can send one again.
  finished_ids: List<Text> = [],
}

Bag is Json

live saved = storage.slot("bag", Bag {}, area: :device)

pub live id = @saved.value.id
pub live lines = @saved.value.lines
pub live sandwich_count = @lines.sum(line => line.quantity)

pub fn add(line: Line) { update(all => plus(all, line)) }
pub fn remove(line: Line) { update(all => minus(all, line)) }
pub fn change(line: Line, changed: Line) { update(all => with_change(all, line, changed)) }

// The rest of the bag.
pub fn without(line: Line) -> List<Line> { minus(@lines, line) }

// Sends the bag as an order, and takes that out of it once it's in. Until the answer is known
// there's a record of it, for any tab that hears of the order later.
pub fn order(bag_id: BagId, ordered: Lines, pickup: Pickup) {
  sent = Sent { id: bag_id, lines: ordered }
  @saved.change(bag => bag.unanswered.push(sent))
  number = await Server.orders.place(bag_id, ordered, pickup) catch e {
    may_have_gone_in = e.kind is :uncertain | :failed
    if not may_have_gone_in {
      @saved.change(bag => bag.unanswered = minus(bag.unanswered, sent))
    }

    fail e
  }

  finish(sent, number)
}

// The first tab to hear that an order is in takes it out of the bag. If that leaves any sandwiches,
// the name, time and note at the checkout stay for them.
fn finish(ordered: Sent, number: Int) {
  new_id = page.uuid()
  is_first = @saved.change(bag => bag.take_out(ordered, new_id))
  if not is_first { return }
  if @lines.is_empty() { pickup_entry.clear() }
  toasts.show("Order #{number} is in.", kind: :success)
}

// Returns false if that has already been done.
fn Bag.take_out(edit self, ordered: Sent, new_id: Str) -> Bool {
  claim result == not (old @finished_ids).has(ordered.id)
  claim every other: Text {
    @finished_ids.has(other) == (other == ordered.id or (old @finished_ids).has(other))
  }

  claim if not result { @lines == old @lines }
  claim if result {
    every choice: Choice {
      count_of(@lines, choice)
        == max(0, count_of(old @lines, choice) - count_of(ordered.lines, choice))
    }
  }

  claim every sent in old @unanswered { sent.id == ordered.id or @unanswered.has(sent) }

  @unanswered.retain(sent => sent.id != ordered.id)
  if @finished_ids.has(ordered.id) { return false }
  @finished_ids.push(ordered.id)
  rest = left_after(@lines, ordered.lines)
  if rest != @lines { @set_lines(rest, new_id) }
  true
}

fn Bag.set_lines(edit self, take new_lines: List<Line>, new_id: Str) {
  @id = new_id
  @lines = new_lines
}

// The page may have been closed before it heard that an order went in. This finds out, so that the
// same sandwiches aren't left in the bag to be ordered again.
pub view OrderWatchers() {
  for _, sent in @saved.value.maybe_ordered() key sent.id { <OrderWatcher sent={sent}/> }
}

// Goes by id. It has the bag as it is too, which an older page may have sent without a record.
fn Bag.maybe_ordered(self) -> Map<Text, Sent> {
  var all = Map.of(@unanswered, sent => (sent.id, sent))
  if not @lines.is_empty() { all[@id] = Sent { id: @id, lines: @lines } }
  all
}

view OrderWatcher(sent: Sent) {
  live ordered = Server.orders.number_for_bag(sent.id)

  task finish_if_ordered {
    restart on @ordered

    if @ordered is some(some(number)) { finish(sent, number) }
  }
}

// This starts from what's stored, since a tab that was asleep may have missed another's changes.
fn update(new_lines: pure fn([Line]) -> List<Line> fails calls.CallError) {
  new_id = page.uuid()
  @saved.change(bag => bag.set_lines(new_lines(bag.lines), new_id))
}

// Removes only the first that matches.
fn minus<T: Equal + Copy>(earlier: [T], unwanted: T) -> List<T> {
  var rest: List<T> = earlier
  if rest.find(unwanted) is some(position) { _ = rest.remove(position) }
  rest
}

fn with_change(earlier: [Line], line: Line, changed: Line) -> List<Line> {
  position = earlier.find(line) else return plus(earlier, changed)
  var all: List<Line> = earlier
  all[position] = changed
  all
}

// Adds to a line that has the same item, if that has room.
fn plus(earlier: [Line], added: Line) -> List<Line> {
  var all: List<Line> = earlier
  for edit line in all {
    if line.item != added.item { continue }
    line.quantity = Quantity.of(line.quantity + added.quantity) else continue
    return all
  }

  if all.size >= max_lines {
    fail calls.invalid("Your bag is full. Order these, and then start another.")
  }

  all + [added]
}
