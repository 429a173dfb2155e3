// Which days the crew works.
import time { Date }

// A count from January 1, 1970, as `Date.day_number` gives it. The range is far wider than a
// Date's, and only keeps sums from overflowing.
pub type Day = Int where -1_000_000_000 <= it <= 1_000_000_000

// `weekdays` go from 1 for Monday to 7 for Sunday.
pub data Calendar { weekdays: List<Int>, days_off: Set<Int> = Set() }
  where weekdays.any(weekday => 1 <= weekday <= 7)

// The first and last day of some work.
pub data Span { first: Day, last: Day }

pub fn Calendar.is_working(self, day: Int) -> Bool {
  weekday = (day.floor_mod(7) + 3) % 7 + 1  // Day 0 was a Thursday.
  @weekdays.has(weekday) and not @days_off.has(day)
}

// How many working days there are from `from` up to the day before `until`.
pub spec fn Calendar.working_days(self, from: Int, until: Int) -> Int {
  claim 0 <= result <= max(0, until - from)
  decreases max(0, until - from)

  if until <= from { return 0 }
  @working_days(from, until - 1) + if @is_working(until - 1) { 1 } else { 0 }
}

pub fn Calendar.count_working_days(self, from: Int, until: Int) -> Int {
  claim result == @working_days(from, until)

  var count = 0
  for day in from..until {
    if @is_working(day) { count += 1 }
  }

  count
}

// The first working day that isn't before `from`.
pub fn Calendar.next_working_day(self, from: Int) -> Day {
  claim result >= from and @is_working(result) and @working_days(from, result) == 0

  var day = from
  while not @is_working(day) { day += 1 }

  day
}

// When work of this many days is done, if it begins as soon as it can from `from` on.
pub fn Calendar.span(self, from: Int, days: Int) -> Span {
  require days >= 1
  claim from <= result.first <= result.last
  claim @is_working(result.first) and @is_working(result.last)
  claim @working_days(from, result.first) == 0 and @working_days(from, result.last + 1) == days

  first = @next_working_day(from)
  var last = first
  for done in 1..days {
    invariant first <= last and @is_working(last) and @working_days(from, last + 1) == done

    last = @next_working_day(last + 1)
  }

  Span { first, last }
}

pub proof fn days_add_up(calendar: Calendar, from: Int, middle: Int, until: Int) {
  require from <= middle <= until
  claim calendar.working_days(from, until)
    == calendar.working_days(from, middle) + calendar.working_days(middle, until)
}

// Every other claim about days rests on `is_working`, so this checks it against the date library.
pub proof fn works_on_its_weekdays(calendar: Calendar, date: Date) {
  claim calendar.is_working(date.day_number())
    == (calendar.weekdays.has(date.weekday()) and not calendar.days_off.has(date.day_number()))
}
