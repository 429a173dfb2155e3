// Compares the forecast, the suggestion and what a delay saves with a slow model, which walks the
// calendar a day at a time and tries every order. It shares no code with them.
import ./planning/calendar { Calendar }
import ./planning/suggestion { suggest }
import ./state { Dates, Find, Stage, Zone }
import ./zones { march }
import ./outlook { outlooks }

type Small = Int where 0 <= it <= 11
type Which = Int where 0 <= it <= 1
type Effort = Int where 1 <= it <= 4
type Waiting = List<(Which, Effort)> where it.size <= 4
type Begun = nothing | started(days_ago: Small, days: Effort) | lifted(days_ago: Small)

// Today is Wednesday the 17th. Each of two zones has a date from yesterday on, and any find that
// has been begun is in the first.
data Case { dates: (Small, Small), waiting: Waiting, begun: Begun, day_off: Small }

const today = 17

fn Case.arrival(self, zone: Int) -> Int {
  today - 1 + if zone == 0 { @dates.0 } else { @dates.1 }
}

fn Case.works_on(self, day: Int) -> Bool { day % 7 != 6 and day % 7 != 0 and day != 14 + @day_off }

fn Case.last_day(self, from: Int, days: Int) -> Int {
  var day = from - 1, left = days
  while left > 0 {
    day += 1
    if @works_on(day) { left -= 1 }
  }

  day
}

// How many of the finds that are still in the ground this order saves, if the first zone's date is
// `delay` days later.
fn Case.saves(self, order: [(Which, Effort)], delay: Int) -> Int {
  arrivals = [@arrival(0) + delay, @arrival(1)]
  var last: Int = match @begun {
    :nothing => 0
    :started(ago, days) => max(@last_day(today - ago, days), @last_day(today, 1))
    :lifted(ago) => today - ago
  }

  var saved = if @begun is :started(_, _) and last < arrivals[0] { 1 } else { 0 }
  for (zone, days) in order {
    would_end = @last_day(max(today, last + 1), days)
    if would_end >= arrivals[zone] { continue }
    last = would_end
    saved += 1
  }

  saved
}

fn Case.most_saved(self, first: [(Which, Effort)], rest: [(Which, Effort)], delay: Int) -> Int {
  var most = @saves(first + rest, delay)
  for at in 0..rest.size {
    most = max(most, @most_saved(first + rest[at..at + 1], rest[..at] + rest[at + 1..], delay))
  }

  most
}

fn Case.survey(self) -> Survey {
  var finds = Map<Text, Find>(), zones = Map<Text, Zone>()
  for zone in 0..2 {
    zones["{zone}"] = Zone { name: "Zone", arrival: march(@arrival(zone)) }
  }

  for i, (zone, days) in @waiting { finds["{i}"] = find_in(zone, days, :waiting) }
  match @begun {
    :nothing => {}
    :started(ago, days) => finds["begun"] = find_in(0, days, :started(march(today - ago)))
    :lifted(ago) =>
      finds["begun"] = find_in(0, 1, :lifted(Dates { first: march(1), last: march(today - ago) }))
  }

  days_off = Set.of([Int(march(14 + @day_off).day_number())])
  Survey {
    today: march(today),
    calendar: Calendar { weekdays: [1, 2, 3, 4, 5], days_off },
    zones,
    finds,
    order: [],
    must_save: [],
  }
}

fn find_in(zone: Int, days: Effort, stage: Stage) -> Find {
  Find {
    name: "Find",
    kind: :bone,
    zone_id: "{zone}",
    days,
    stage,
    recorded_by: "",
    recorded_at: Moment.epoch(),
  }
}

test "the present order and the suggested one save what the model says" (case: Case) {
  site = case.survey()
  lifted_in_time = Int(case.begun is :lifted(ago) and today - ago < case.arrival(0))
  expect outlooks(site, site.queue()).count(outlook.is_safe)
    == lifted_in_time + case.saves(case.waiting, 0)
  suggested = outlooks(site, suggest(site.crew(), site.queue()))
  expect suggested.count(outlook.is_safe) == lifted_in_time + case.most_saved([], case.waiting, 0)
}

test "each delay gains what the model says, in the counts and in the lists of names" (case: Case) {
  (site, arrival) = (case.survey(), march(case.arrival(0)))
  baseline = case.most_saved([], case.waiting, 0)
  expected = List.filled_by(8, i => case.most_saved([], case.waiting, i + 1) - baseline)
  expect Gains(site).of_each_delay("0", arrival, 8) == expected
  expect Gains(site).of_shortest_delay("0", arrival, 8)
    == expected.find_where(gain => gain > 0).map(at => (at + 1, expected[at]))

  for i, gain in expected {
    at_best = what_if.difference(site, "0", later(arrival, i + 1))
    expect at_best.gained.size - at_best.given_up.size == gain
    as_ordered = what_if.difference_as_ordered(site, "0", later(arrival, i + 1))
    expect as_ordered.gained.size - as_ordered.given_up.size
      == case.saves(case.waiting, i + 1) - case.saves(case.waiting, 0)
  }
}

test "no date, sooner or later, names a find that has been lifted" (case: Case, days_ahead: Small) {
  (site, arrival) = (case.survey(), march(today + days_ahead))
  changes = [
    what_if.difference(site, "0", arrival),
    what_if.difference_as_ordered(site, "0", arrival),
  ]
  named = changes.flat_map(change => change.gained + change.given_up)
  expect case.begun is not :lifted(_) or named.all(find => find.id != "begun")
}

fn date_of(day: Int) -> Date { later(march(1), day - 1) }

// Each morning that it's free, the crew takes the first find in the queue that it can still save.
test "the forecast comes true, if the crew keeps to the order and its estimates" (case: Case) {
  var site = case.survey()
  foretold = outlooks(site, site.queue())
  var free_from = today
  for find in foretold.filter(it => it.stage is not :waiting) {
    free_from = max(today, time.days_between(march(1), find.work?.last else never) + 2)
  }

  var worked = Map<Text, Dates>()
  loop {
    site.today = date_of(case.last_day(free_from, 1))
    task = site.queue().first_where(it => {
      date_of(case.last_day(free_from, it.days)).day_number() < it.deadline
    }) else break

    last = case.last_day(free_from, task.days)
    worked[task.id] = Dates { first: site.today, last: date_of(last) }
    site.finds.retain((id, _) => id != task.id)
    free_from = last + 1
  }

  for find in foretold.filter(it => it.stage is :waiting) {
    expect find.work == worked.get(find.id)
  }
}
