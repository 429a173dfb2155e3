// Counting days, and which of them the crew works.
import time { Date }

// A count from January 1, 1970, as `Date.day_number` gives it. The range is far wider than a
// Date's, and only keeps sums from overflowing.
pub type Day = Int where -1_000_000_000 <= it <= 1_000_000_000

// This counts calendar days, whether or not the crew works on them.
pub fn later(day: Date, days: Int) -> Date {
  claim result.day_number() == day.day_number() + days

  day.plus_days(days) else panic("a zone's date is within five years")
}

// A week that the crew used to work, up to the day before `until`.
pub data PastWeek { weekdays: List<Int>, until: Day }

// `weekdays` go from 1 for Monday to 7 for Sunday. `past_weeks` has the oldest first.
pub data Calendar {
  weekdays: List<Int>,
  past_weeks: List<PastWeek> = [],
  days_off: Set<Int> = Set(),
} where weekdays.any(weekday => 1 <= weekday <= 7)

// The first and last day of some work.
pub data Span { first: Day, last: Day }

// A large site spends most of its time here.
pub inline fn Calendar.is_working(self, day: Int) -> Bool {
  weekday = (day.floor_mod(7) + 3) % 7 + 1  // Day 0 was a Thursday.
  @week_on(day).has(weekday) and not @days_off.has(day)
}

fn Calendar.week_on(self, day: Int) -> [Int] {
  // Nearly every day that's asked about is after the last change, and needs no search.
  if @past_weeks.last() is some(latest) and day < latest.until {
    if @past_weeks.find_where(week => day < week.until) is some(at) {
      return @past_weeks[at].weekdays
    }
  }

  @weekdays
}

// How many working days there are from `from` up to the day before `until`.
pub spec fn Calendar.working_days(self, from: Int, until: Int) -> Int {
  claim 0 <= result <= max(0, until - from)
  decreases max(0, until - from)

  if until <= from { return 0 }
  @working_days(from, until - 1) + if @is_working(until - 1) { 1 } else { 0 }
}

pub fn Calendar.count_working_days(self, from: Int, until: Int) -> Int {
  claim result == @working_days(from, until)

  var count = 0
  for day in from..until {
    if @is_working(day) { count += 1 }
  }

  count
}

// The first working day that isn't before `from`.
pub fn Calendar.next_working_day(self, from: Int) -> Day {
  claim result >= from and @is_working(result) and @working_days(from, result) == 0

  var day = from
  while not @is_working(day) { day += 1 }

  day
}

// When work of this many days is done, if it begins as soon as it can from `from` on.
pub fn Calendar.span(self, from: Int, days: Int) -> Span {
  require days >= 1
  claim from <= result.first <= result.last
  claim @is_working(result.first) and @is_working(result.last)
  claim @working_days(from, result.first) == 0 and @working_days(from, result.last + 1) == days

  first = @next_working_day(from)
  var last = first
  for done in 1..days {
    invariant first <= last and @is_working(last) and @working_days(from, last + 1) == done

    last = @next_working_day(last + 1)
  }

  Span { first, last }
}

pub proof fn days_add_up(calendar: Calendar, from: Int, middle: Int, until: Int) {
  require from <= middle <= until
  claim calendar.working_days(from, until)
    == calendar.working_days(from, middle) + calendar.working_days(middle, until)
}

// Every other claim about days rests on `is_working`, so this checks it against the date library.
pub proof fn works_on_its_weekdays(calendar: Calendar, date: Date) {
  require every week in calendar.past_weeks {
    calendar.past_weeks.last() is some(latest) and week.until <= latest.until
  }

  spec day = date.day_number()
  spec week = calendar.past_weeks.first_where(it => day < it.until)?.weekdays else calendar.weekdays
  claim calendar.is_working(day) == (week.has(date.weekday()) and not calendar.days_off.has(day))
}
