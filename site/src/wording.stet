// How amounts and times are written.
import locale
import ../../share/food { Usd }
import ../../src/hours { Day }

pub fn dollars(amount: Usd) -> Text { locale.money(amount, "USD") }

// Gives "Ham" for one portion, and "2 × Ham" for two.
pub fn portions_of(name: Str, portions: Int) -> Text {
  if portions == 1 { name } else { "{portions} × {name}" }
}

// Gives "11:15 AM", or "11:15 AM on Sunday" if that isn't today, by the deli's clocks. Until the
// hours are saved the deli has no zone, so this goes by the device's.
pub fn deli_time(at: Moment, day: Day?) -> Text {
  Day { clocks, date: today, .. } = day else return locale.moment_time(at)
  (date, time) = clocks.read(at)
  if date == today { return locale.time(time) }
  "{locale.time(time)} on {locale.weekday_name(date.weekday())}"
}
