// The deli's hours as they're saved, and what they say about a moment.
import tzdata
import zone { LocalTime }
import ../share/week { Pace, Week }

// `zone` is a name such as America/New_York.
pub data Schedule { zone: Text, week: Week, pace: Pace }

// What the deli's clocks and calendar show.
pub fn Schedule.local(self, at: Moment) -> LocalTime {
  tzdata.load(@zone)?.to_local(at) else panic("the deli's time zone is a known one")
}
