fn at(position: Int) -> Moment { Moment.epoch() + quarter * position }

// Quarter hours in a row, where none is one that isn't a pickup time.
fn quarters(rooms: [Size?]) -> RoomLeft {
  var left = RoomLeft()
  for position, room in rooms {
    if room is some(count) { left[at(position)] = count }
  }

  left
}

test "an order takes what it can at its own time, and the rest from before, latest first" {
  left = quarters([4, 4, 4, 1, 4])
  expect room_for(left, at(3), 1) == [1, 0, 0, 0]
  expect room_for(left, at(3), 6) == [1, 4, 1, 0]
  expect room_for(left, at(4), 13) == [4, 1, 4, 4]
  expect room_for(left, at(4), 14) is none
}

test "a time that's full is available if there's room before it" {
  expect room_for(quarters([2, 0, 0, 0]), at(3), 2) == [0, 0, 0, 2]
  expect room_for(quarters([2, 0, 0, 0, 0]), at(4), 1) is none
}

test "only a pickup time can be ordered for, or gives any room" {
  left = quarters([4, none, 4, none])
  expect room_for(left, each(at(1), at(3), at(2) + 1us), 1) is none
  expect room_for(left, at(2), 8) == [4, 0, 4, 0] and room_for(left, at(2), 9) is none
}

test "a bag is offered just the times that it fits, soonest first" {
  left = quarters([4, 3, 0, 0, 4, 4])
  expect times_for(left, 7) == [1, 2, 3, 4, 5].map(at)
  expect times_for(left, 8) == [at(5)]
  expect times_for(left, 9).is_empty() and times_for(RoomLeft(), 1).is_empty()
}
