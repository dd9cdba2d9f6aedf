// Moments, as scenes write them.
import time

// A time such as "11:15", in UTC, on the Monday when a scene starts.
pub fn monday(on_clock: Str) -> Moment { utc("2027-03-01T{on_clock}") }

pub fn utc(minute: Str) -> Moment { time.parse("{minute}:00Z") else panic("it isn't a time") }
