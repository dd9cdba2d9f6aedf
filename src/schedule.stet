// The deli's hours as they're saved, and what they say about a moment.
import tzdata
import zone { LocalTime, Zone }
import ../share/room { quarter }
import ../share/week { Pace, Week }

// `zone` is a name such as America/New_York.
pub data Schedule { zone: Text, week: Week, pace: Pace }

// The hours with their zone looked up, which is too slow to do again for each ticket.
pub data Timetable { zone_rules: Zone, week: Week }

pub fn Schedule.timetable(self) -> Timetable {
  zone_rules = tzdata.load(@zone) else panic("the deli's time zone is a known one")
  Timetable { zone_rules, week: @week }
}

pub const shortest_notice = 10m
pub const longest_notice = 12h

// Every zone is a whole number of quarter hours from UTC, so they all have the same ones.
pub fn Timetable.is_pickup_time(self, at: Moment, now: Moment) -> Bool {
  claim result
    == (at.micros() % 900_000_000 == 0
      and now + 10m <= at <= now + 12h
      and @week.on(@zone_rules.to_local(at).date) is some(day)
      and day.opens < @zone_rules.to_local(at).time <= day.closes)

  if at.round_down(quarter) != at { return false }
  if at < now + shortest_notice or at > now + longest_notice { return false }
  LocalTime { date, time } = @zone_rules.to_local(at)
  day = @week.on(date) else return false
  day.opens < time and time <= day.closes
}

// Opening itself is within the hours, though it isn't a pickup time.
pub fn Timetable.is_outside_hours(self, at: Moment) -> Bool {
  LocalTime { date, time } = @zone_rules.to_local(at)
  day = @week.on(date) else return true
  time < day.opens or time > day.closes
}
