// How an order's sandwiches fit into the kitchen's quarter hours. The page and the server both go
// by these functions. A quarter hour is named by the moment that it ends.

pub const quarter = 15m

// The sandwiches that an order has booked at its own time, and then in each of the three quarter
// hours before that.
pub type Room = [Size; 4]

// Every pickup time that there is now, soonest first, with how many more sandwiches it can take.
pub type RoomLeft = Map<Moment, Size>

pub const time_is_gone = "That time is no longer available. Choose another."

// The room that an order would take, or none if that time isn't available for it.
pub fn room_for(left: RoomLeft, time: Moment, sandwiches: Size) -> Room? {
  claim (result is not none) == is_available(left, time, sandwiches)
  claim if result is some(room) {
    room.sum() == sandwiches and every back in 0..4 {
      free = left.get(time - 15m * back) else 0

      // It only reaches further back than a quarter hour that it has filled.
      room[back] <= free
        and every further in back + 1..4 { room[further] == 0 or room[back] == free }
    }
  }

  if not left.has(time) { return none }
  var room: Room = [0, 0, 0, 0], rest = sandwiches
  for back in 0..4 {
    room[back] = min(rest, left.get(time - quarter * back) else 0)
    rest -= room[back]
  }

  if rest == 0 { room } else { none }
}

// The times to offer for a bag.
pub fn times_for(left: RoomLeft, sandwiches: Size) -> List<Moment> {
  claim result == left.keys().filter(time => is_available(left, time, sandwiches))

  left.keys().filter(time => room_for(left, time, sandwiches) is not none)
}

// It's a pickup time, and the hour that ends then has room for them all.
pub spec fn is_available(left: RoomLeft, time: Moment, sandwiches: Int) -> Bool {
  left.has(time)
    and sandwiches
      <= (left.get(time) else 0)
        + (left.get(time - 15m) else 0)
        + (left.get(time - 30m) else 0)
        + (left.get(time - 45m) else 0)
}
