// The deli's hours, its time zone and its pace, which staff set, and the room that those leave.
import calls { Edit }
import time { Date }
import tzdata
import zone { Zone }
import server/backend { Now, Staff }
import ../share/clocks { Change, Clocks }
import ../share/room { RoomLeft }
import ../share/week { OpenDay, Pace, Week }
import ./booking
import ./schedule { Schedule }
import ./state { State }

// What the Hours screen edits. It's blank until it's first saved.
pub data Settings { zone: Text? = none, week: Week = Week {}, pace: Pace? = none }

// The day that it is at the deli, by the server's clock. `hours` is none if it's closed all day.
pub data Day { clocks: Clocks, date: Date, hours: OpenDay? }

// Gives none until the hours are first saved.
export query today(now: Now, db: State) -> Day? by anyone {
  schedule = try db.schedule
  zone_rules = schedule.timetable().zone_rules
  date = zone_rules.to_local(now).date
  Day { clocks: clocks_for(zone_rules, now), date, hours: schedule.week.on(date) }
}

const before_any_order = time.parse("2026-01-01T00:00:00Z") else panic("it's a time")

// An order can stay open for any length of time, so this goes back to before the first. It goes a
// year ahead, which is far past the last pickup time.
fn clocks_for(zone_rules: Zone, now: Moment) -> Clocks {
  var changes = List<Change>(), latest = before_any_order
  while zone_rules.next_change(latest) is some(at) and at <= now + 24h * 365 {
    changes.push(Change { at, ahead: 1s * zone_rules.offset_at(at).seconds })
    latest = at
  }

  Clocks { first: 1s * zone_rules.offset_at(before_any_order).seconds, changes }
}

// Gives none until the hours are first saved.
export query room_left(now: Now, db: State) -> RoomLeft? by anyone {
  booking.room_left(db, try db.schedule, now)
}

export query settings(_: Staff, db: State) -> Settings { settings_of(db.schedule) }

export query zones(_: Staff) -> List<Text> { tzdata.names() }

export mutation save(_: Staff, edit db: State, change: Edit<Settings>) -> Settings {
  claim if succeeds { settings_of(db.schedule) == result }

  // No order is moved or canceled.
  claim identical(db.order_rows(), (old db).order_rows())

  wanted = change.over(settings_of(db.schedule))
  zone = wanted.zone else fail calls.invalid("Choose the deli's time zone.", field: "zone")
  if tzdata.load(zone) is none {
    fail calls.invalid("We don't know that time zone.", field: "zone")
  }

  pace = wanted.pace else fail calls.invalid("Enter the kitchen's pace.", field: "pace")
  db.schedule = Schedule { zone, week: wanted.week, pace }
  wanted
}

fn settings_of(saved: Schedule?) -> Settings {
  Schedule { zone, week, pace } = saved else return Settings {}
  Settings { zone, week, pace }
}
