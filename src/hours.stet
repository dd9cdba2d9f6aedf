// The deli's hours, its time zone and its pace, which staff set, and the room that those leave.
import calls { Edit }
import time { Date }
import tzdata
import server/backend { Now, Staff }
import ../share/room { RoomLeft }
import ../share/week { OpenDay, Pace, Week }
import ./booking
import ./schedule { Schedule }
import ./state { State }

// What the Hours screen edits. It's blank until it's first saved.
pub data Settings { zone: Text? = none, week: Week = Week {}, pace: Pace? = none }

// The day that it is at the deli, by the server's clock. `hours` is none if it's closed all day.
pub data Day { zone: Text, date: Date, hours: OpenDay? }

// Gives none until the hours are first saved.
export query today(now: Now, db: State) -> Day? by anyone {
  schedule = try db.schedule
  date = schedule.timetable().clocks.to_local(now).date
  Day { zone: schedule.zone, date, hours: schedule.week.on(date) }
}

// Gives none until the hours are first saved.
export query room_left(now: Now, db: State) -> RoomLeft? by anyone {
  booking.room_left(db, try db.schedule, now)
}

export query settings(_: Staff, db: State) -> Settings { settings_of(db.schedule) }

export query zones(_: Staff) -> List<Text> { tzdata.names() }

export mutation save(_: Staff, edit db: State, change: Edit<Settings>) -> Settings {
  claim if succeeds { settings_of(db.schedule) == result }

  // No order is moved or canceled.
  claim identical(db.order_rows(), (old db).order_rows())

  wanted = change.over(settings_of(db.schedule))
  zone = wanted.zone else fail calls.invalid("Choose the deli's time zone.", field: "zone")
  if tzdata.load(zone) is none {
    fail calls.invalid("We don't know that time zone.", field: "zone")
  }

  pace = wanted.pace else fail calls.invalid("Enter the kitchen's pace.", field: "pace")
  db.schedule = Schedule { zone, week: wanted.week, pace }
  wanted
}

fn settings_of(saved: Schedule?) -> Settings {
  Schedule { zone, week, pace } = saved else return Settings {}
  Settings { zone, week, pace }
}
