import time { Date }
import ./samples { day_of_march, weekdays_only }

test "a day's weekday is the one that the date library gives" (day: time.DayNumber) {
  weekday = each(1..=7)
  expect Calendar { weekdays: [weekday] }.is_working(day)
    == (Date.from_day_number(day).weekday() == weekday)
}

test "work skips weekends and days off" {
  var calendar = weekdays_only()
  expect calendar.span(day_of_march(1), 5) == Span { first: day_of_march(1), last: day_of_march(5) }
  expect calendar.span(day_of_march(5), 2) == Span { first: day_of_march(5), last: day_of_march(8) }
  expect calendar.span(day_of_march(6), 1) == Span { first: day_of_march(8), last: day_of_march(8) }

  calendar.days_off.add(day_of_march(8))
  expect calendar.span(day_of_march(5), 2) == Span { first: day_of_march(5), last: day_of_march(9) }
}

test "each day has the week that was in force" {
  var calendar = weekdays_only()
  calendar.past_weeks.push(PastWeek { weekdays: [1, 2, 3], until: day_of_march(3) })
  calendar.past_weeks.push(PastWeek { weekdays: [6, 7], until: day_of_march(7) })
  expect List.filled_by(9, i => i + 1).filter(day => calendar.is_working(day_of_march(day)))
    == [1, 2, 6, 8, 9]
}

test "the day that the machines come isn't counted" {
  expect weekdays_only().count_working_days(day_of_march(1), day_of_march(9)) == 6
  expect weekdays_only().count_working_days(day_of_march(9), each(day_of_march(9), day_of_march(1)))
    == 0
}
