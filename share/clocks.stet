// What the deli's clocks show. The server sends this in place of the zone's name, since a browser
// may have other rules for that zone, or none.
import time { Date, Seconds, TimeOfDay }

// How far the clocks are ahead of UTC at first, and after each change, earliest first.
pub data Clocks { first: Seconds, changes: List<Change> }
pub data Change { at: Moment, ahead: Seconds }

pub fn Clocks.read(self, at: Moment) -> (Date, TimeOfDay) {
  shown = at + (@changes.last_where(change => change.at <= at)?.ahead else @first)
  (time.date(shown), time.time_of_day(shown))
}
