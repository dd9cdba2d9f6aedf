import ../share/week { every_day }
import ./helpers/times { monday }

test "opening and closing are themselves within the hours" {
  lunch = Schedule { zone: "UTC", week: every_day("11:00", "14:00"), pace: 4 }.timetable()
  expect not lunch.is_outside_hours(monday(each("11:00", "12:07", "14:00")))
  expect lunch.is_outside_hours(each(monday("11:00") - 1ms, monday("14:00") + 1ms))
}
