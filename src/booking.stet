// The room that's left in each pickup time, and what a new order takes of it. Nothing is saved
// here, since each order keeps its own room, and State.booked adds those up.
import calls
import server/backend { Now }
import ../share/room { Room, RoomLeft, quarter, room_for, time_is_gone }
import ./schedule { Schedule, longest_notice }
import ./state { State }

// The quarter hours that end in the next 12 hours, which are all that can be booked and not over.
pub fn quarters_ahead(now: Now) -> List<Moment> {
  claim every time: Moment {
    result.has(time) == (time.micros() % 900_000_000 == 0 and now < time <= now + 12h)
  }

  List.filled_by(longest_notice / quarter, i => now.round_down(quarter) + quarter * (i + 1))
}

pub fn room_left(db: State, schedule: Schedule, now: Now) -> RoomLeft {
  claim every time: Moment {
    result.get(time)
      == if schedule.timetable().is_pickup_time(time, now) {
        some(max(0, schedule.pace - db.booked(time)))
      } else {
        none
      }
  }

  timetable = schedule.timetable()
  var left = RoomLeft()
  for time in quarters_ahead(now) {
    if timetable.is_pickup_time(time, now) { left[time] = max(0, schedule.pace - db.booked(time)) }
  }

  left
}

// Gives the room that a new order takes, or else refuses its time. It takes none until the hours
// are first saved.
pub fn room_to_take(db: State, asked: Moment?, sandwiches: Size, now: Now) -> Room? {
  claim succeeds == fits(db, asked, sandwiches, now)
  claim if succeeds { is_right_room(result, db, asked, sandwiches, now) }
  claim if fails and db.schedule is not none {
    fails calls.CallError(refusal)
      and refusal.message == "That time is no longer available. Choose another."
  }

  schedule = db.schedule else {
    check_time_without_hours(asked, now)
    return none
  }

  refusal = calls.invalid(time_is_gone, field: "time")
  time = asked else fail refusal
  some(room_for(room_left(db, schedule, now), time, sandwiches) else fail refusal)
}

// Until the hours are first saved there are no pickup times, and this is all that's asked.
fn check_time_without_hours(asked: Moment?, now: Moment) {
  claim succeeds == is_in_time(asked, now)

  time = asked else return
  if time < now {
    fail calls.invalid("That time has passed. Choose a later one.", field: "time")
  }

  if time > now + longest_notice {
    fail calls.invalid("We can only hold an order for 12 hours.", field: "time")
  }
}

// ## For the claims

// Whether an order of this many sandwiches may be taken for this time.
pub spec fn fits(db: State, asked: Moment?, sandwiches: Int, now: Moment) -> Bool {
  if db.schedule is none { return is_in_time(asked, now) }
  time = asked else return false
  db.schedule?.timetable().is_pickup_time(time, now) == true
    and sandwiches
      <= room_in(db, time, now)
        + room_in(db, time - 15m, now)
        + room_in(db, time - 30m, now)
        + room_in(db, time - 45m, now)
}

// Each quarter hour, latest first, gives all that it has until every sandwich has a place.
pub spec fn is_right_room(
  taken: Room?,
  db: State,
  asked: Moment?,
  sandwiches: Int,
  now: Moment,
) -> Bool {
  if db.schedule is none { return taken is none }
  (some(time), some(room)) = (asked, taken) else return false
  room.sum() == sandwiches and every back in 0..4 {
    room[back] == min(sandwiches - room[..back].sum(), room_in(db, time - 15m * back, now))
  }
}

// A pickup time's room is the pace less what's booked in it, or none. Any other time has none.
pub spec fn room_in(db: State, time: Moment, now: Moment) -> Int {
  schedule = db.schedule else return 0
  if schedule.timetable().is_pickup_time(time, now) {
    max(0, schedule.pace - db.booked(time))
  } else {
    0
  }
}

spec fn is_in_time(asked: Moment?, now: Moment) -> Bool {
  time = asked else return true
  now <= time <= now + 12h
}
