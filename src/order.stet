// An order, as it's saved.
import ../share/food { Name, Remark }
import ../share/lines { Line, Tally, tally }
import ../share/room { Room, quarter }
import ../share/status { Status }

pub data Order {
  customer_id: Text,
  bag_id: Text,
  lines: List<Line>,
  portions: Tally,
  placed_at: Moment,
  pickup_at: Moment? = none,  // none for as soon as possible
  status: Status = :waiting,
  staff_reason: Remark? = none,  // if it was staff who canceled it

  // This is what it took, even if that has been freed. It's none if there were no hours then.
  room: Room? = none,
} where portions == tally(lines)

// The portions of an ingredient that are set aside for this order.
pub fn Order.holds(self, ingredient_id: Str) -> Size {
  if @status is :waiting { @portions.get(ingredient_id) else 0 } else { 0 }
}

// The portions of an ingredient that have gone into this order.
pub fn Order.has_used(self, ingredient_id: Str) -> Size {
  if @status is :waiting | :canceled { 0 } else { @portions.get(ingredient_id) else 0 }
}

// Orders are kept for good. Any other order takes portions or the staff's time, so without this
// limit only these could fill the server.
pub const max_daily_cancels = 25

pub fn Order.was_canceled_by_customer(self) -> Bool {
  @status is :canceled and @staff_reason is none
}

const usual_wait = 10m

pub fn Order.due_at(self) -> Moment { @pickup_at else (@placed_at + usual_wait) }

// The beginning of the earliest quarter hour that it took, if it took any.
pub fn Order.start_by(self) -> Moment? {
  claim (result is none) == (@pickup_at is none or (@room?.sum() else 0) == 0)
  claim if result is some(start) and @pickup_at is some(due) and @room is some(taken) {
    (any back in 0..4 { taken[back] > 0 and start == due - 15m * (back + 1) })
      and every back in 0..4 { taken[back] == 0 or start <= due - 15m * (back + 1) }
  }

  (time, room) = (try @pickup_at, try @room)
  furthest_back = try room.find_last_where(count => count > 0)
  time - quarter * (furthest_back + 1)
}

// What a customer writes on their order. A note may be about their health, so this is kept private.
pub data Slip { name: Name, note: Remark }
