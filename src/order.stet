// An order, as it's saved.
import ../share/food { Name, Remark }
import ../share/lines { Line, Tally, tally }
import ../share/room { Room, no_room, quarter }
import ../share/status { Status }

pub data Order {
  customer_id: Text,
  bag_id: Text,
  lines: List<Line>,
  portions: Tally,
  placed_at: Moment,
  pickup_at: Moment? = none,  // none for as soon as possible
  status: Status = :waiting,
  staff_reason: Remark? = none,  // if it was staff who canceled it
  room: Room = no_room,  // as it was taken, even if it has since been freed
} where portions == tally(lines)

// The portions of an ingredient that are set aside for this order.
pub fn Order.holds(self, ingredient_id: Str) -> Size {
  if @status is :waiting { @portions.get(ingredient_id) else 0 } else { 0 }
}

// The portions of an ingredient that have gone into this order.
pub fn Order.has_used(self, ingredient_id: Str) -> Size {
  if @status is :waiting | :canceled { 0 } else { @portions.get(ingredient_id) else 0 }
}

// Orders are kept for good. Any other order takes portions or the staff's time, so without this
// limit only these could fill the server.
pub const max_daily_cancels = 25

pub fn Order.was_canceled_by_customer(self) -> Bool {
  @status is :canceled and @staff_reason is none
}

const usual_wait = 10m

pub fn Order.due_at(self) -> Moment { @pickup_at else (@placed_at + usual_wait) }

// The beginning of the earliest quarter hour that it took, if it took any.
pub fn Order.start_by(self) -> Moment? {
  time = try @pickup_at
  furthest_back = try @room.find_last_where(count => count > 0)
  time - quarter * (furthest_back + 1)
}

// What a customer writes on their order. A note may be about their health, so this is kept private.
pub data Slip { name: Name, note: Remark }
