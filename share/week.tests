pub fn open_day(opens: Str, closes: Str) -> OpenDay {
  OpenDay { opens: time_of_day(opens), closes: time_of_day(closes) }
}

fn time_of_day(text: Str) -> TimeOfDay { TimeOfDay.parse(text) else panic("it isn't a time") }

pub fn every_day(opens: Str, closes: Str) -> Week {
  day = open_day(opens, closes)
  Week {
    monday: day,
    tuesday: day,
    wednesday: day,
    thursday: day,
    friday: day,
    saturday: day,
    sunday: day,
  }
}

test "each date has its own weekday's hours" {
  week = Week {
    monday: open_day("01:00", "12:00"),
    tuesday: open_day("02:00", "12:00"),
    wednesday: open_day("03:00", "12:00"),
    thursday: open_day("04:00", "12:00"),
    friday: open_day("05:00", "12:00"),
    saturday: open_day("06:00", "12:00"),
    sunday: open_day("07:00", "12:00"),
  }

  // March 1, 2027 is a Monday.
  day = each(1..=7)
  date = Date { year: 2027, month: 3, day }
  expect week.on(date)?.opens.hour == day and Week {}.on(date) is none
}
