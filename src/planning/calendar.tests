import time { Date }

// March 1, 2027 is a Monday.
pub fn march(day: Int) -> Int { (Date.of(2027, 3, 1) else never).day_number() + day - 1 }

pub fn weekdays_only() -> Calendar { Calendar { weekdays: [1, 2, 3, 4, 5] } }

test "a day's weekday is the one that the date library gives" (day: time.DayNumber) {
  weekday = each(1..=7)
  expect Calendar { weekdays: [weekday] }.is_working(day)
    == (Date.from_day_number(day).weekday() == weekday)
}

test "work skips weekends and days off" {
  var calendar = weekdays_only()
  expect calendar.span(march(1), 5) == Span { first: march(1), last: march(5) }
  expect calendar.span(march(5), 2) == Span { first: march(5), last: march(8) }
  expect calendar.span(march(6), 1) == Span { first: march(8), last: march(8) }

  calendar.days_off.add(march(8))
  expect calendar.span(march(5), 2) == Span { first: march(5), last: march(9) }
}

test "each day has the week that was in force" {
  var calendar = weekdays_only()
  calendar.past_weeks.push(PastWeek { weekdays: [1, 2, 3], until: march(3) })
  calendar.past_weeks.push(PastWeek { weekdays: [6, 7], until: march(7) })
  expect List.filled_by(9, i => i + 1).filter(day => calendar.is_working(march(day)))
    == [1, 2, 6, 8, 9]
}

test "the day that the machines come isn't counted" {
  expect weekdays_only().count_working_days(march(1), march(9)) == 6
  expect weekdays_only().count_working_days(march(9), each(march(9), march(1))) == 0
}
