// When the deli is open, by its own clocks, and how fast it works.
import json { Json }
import time { Date, TimeOfDay }

// How many sandwiches the kitchen can make in a quarter hour.
pub type Pace = Int where 1 <= it <= 999, "Enter a whole number from 1 to 999."

pub type QuarterHour = TimeOfDay
  where it.minute % 15 == 0 and it.second == 0 and it.ms == 0,
    "Choose a time on a quarter hour, such as 11:00 or 11:15."

pub data OpenDay { opens: QuarterHour, closes: QuarterHour }
  where opens < closes, "Closing has to be later in the day than opening."

pub OpenDay is Json

// A day that's none is closed.
pub data Week {
  monday: OpenDay? = none,
  tuesday: OpenDay? = none,
  wednesday: OpenDay? = none,
  thursday: OpenDay? = none,
  friday: OpenDay? = none,
  saturday: OpenDay? = none,
  sunday: OpenDay? = none,
}

pub Week is Json

pub fn Week.on(self, date: Date) -> OpenDay? {
  days = [@monday, @tuesday, @wednesday, @thursday, @friday, @saturday, @sunday]
  days[date.weekday() - 1]
}
