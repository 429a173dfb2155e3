// A slow model of the whole plan, which walks the calendar a day at a time and tries every order.
// The forecast, both offers, the list's standings and each delay are compared with it. It shares no
// code with them or with their claims, and has to stay that way.
import time { Date }
import ../share/differences { Mention }
import ./gains { Gains }
import ./offers { Choice, Terms }
import ./outlook { outlooks }
import ./plan { Plan }
import ./planning/calendar { Calendar, later }
import ./planning/suggestion { suggest }
import ./site_settings { Site }
import ./state { Dates, Find, Stage, Zone }
import ./survey { Survey }
import ./testing/days { march }
import ./what_if

// ## The model

type Small = Int where 0 <= it <= 11
type Which = Int where 0 <= it <= 1
type Effort = Int where 1 <= it <= 4
type Waiting = List<(Which, Effort)> where it.size <= 4
type Picks = List<Small> where it.size <= 4
type Begun = nothing | started(days_ago: Small, days: Effort) | lifted(days_ago: Small)

// Today is Wednesday the 17th. Each of two zones has a date from yesterday on, and any find that
// has been begun is in the first. `picks` says which finds are listed.
data Case { dates: (Small, Small), waiting: Waiting, begun: Begun, day_off: Small, picks: Picks }

const today = 17

fn Case.arrival(self, zone: Int) -> Int {
  today - 1 + if zone == 0 { @dates.0 } else { @dates.1 }
}

// The ids of the listed finds, from the top down.
fn Case.listed(self) -> List<Text> {
  var ids = List.filled_by(@waiting.size, i => "{i}"), listed = List<Text>()
  if @begun is not :nothing { ids.push("begun") }
  for pick in @picks {
    if not ids.is_empty() { listed.push(ids.remove(pick % ids.size)) }
  }

  listed
}

fn Case.works_on(self, day: Int) -> Bool { day % 7 != 6 and day % 7 != 0 and day != 14 + @day_off }

fn Case.last_day(self, from: Int, days: Int) -> Int {
  var day = from - 1, left = days
  while left > 0 {
    day += 1
    if @works_on(day) { left -= 1 }
  }

  day
}

// The ids of the finds that are still in the ground and that this order saves, if the first zone's
// date is `delay` days later.
fn Case.saves(self, order: [Int], delay: Int) -> List<Text> {
  arrivals = [@arrival(0) + delay, @arrival(1)]
  var last: Int = match @begun {
    :nothing => 0
    :started(ago, days) => max(@last_day(today - ago, days), @last_day(today, 1))
    :lifted(ago) => today - ago
  }

  var saved: List<Text> = if @begun is :started(_, _) and last < arrivals[0] {
    ["begun"]
  } else {
    []
  }

  for at in order {
    (zone, days) = @waiting[at]
    would_end = @last_day(max(today, last + 1), days)
    if would_end >= arrivals[zone] { continue }
    last = would_end
    saved.push("{at}")
  }

  saved
}

fn Case.as_recorded(self) -> List<Int> { List.filled_by(@waiting.size, i => Int(i)) }

// What each order saves, of those that begin with `first`.
fn Case.outcomes(self, first: [Int], rest: [Int], delay: Int) -> List<List<Text>> {
  if rest.is_empty() { return [@saves(first, delay)] }
  var all = List<List<Text>>()
  for at in 0..rest.size {
    all.append(@outcomes(first + rest[at..at + 1], rest[..at] + rest[at + 1..], delay))
  }

  all
}

// The listed finds that the best order saves and its total, and the greatest total of any order.
data Best { listed: List<Text>, total: Int, greatest: Int }

fn Best.is_met_by(self, saved: [Text]) -> Bool {
  @listed.all(id => saved.has(id)) and saved.size >= @total
}

fn Case.best(self, delay: Int) -> Best {
  var outcomes = @outcomes([], @as_recorded(), delay), listed = List<Text>()
  greatest = outcomes.map(saved => saved.size).max() else 0
  for id in @listed() {
    if not outcomes.any(saved => saved.has(id)) { continue }
    outcomes.retain(saved => saved.has(id))
    listed.push(id)
  }

  Best { listed, total: outcomes.map(saved => saved.size).max() else 0, greatest }
}

// The listed finds that the second choice saves. Going down the list, that's each one which some
// order of the greatest number saves with those above it.
fn Case.listed_in_second_choice(self) -> List<Text> {
  var outcomes = @outcomes([], @as_recorded(), 0)
  greatest = outcomes.map(saved => saved.size).max()
  outcomes.retain(saved => saved.size == greatest)
  for id in @listed() {
    if outcomes.any(saved => saved.has(id)) { outcomes.retain(saved => saved.has(id)) }
  }

  @listed().filter(id => outcomes[0].has(id))
}

fn Case.follow(self, order: [Text]) -> List<Text> {
  @saves(order.map(id => id.to_int() else panic("only waiting finds are ordered")), 0)
}

// ## The program, against the model

fn Case.survey(self) -> Survey {
  var finds = Map<Text, Find>(), zones = Map<Text, Zone>()
  for zone in 0..2 {
    zones["{zone}"] = Zone { name: "Zone", arrival: march(@arrival(zone)) }
  }

  for i, (zone, days) in @waiting { finds["{i}"] = find_in(zone, days, :waiting) }
  match @begun {
    :nothing => {}
    :started(ago, days) => finds["begun"] = find_in(0, days, :started(march(today - ago)))
    :lifted(ago) =>
      finds["begun"] = find_in(0, 1, :lifted(Dates { first: march(1), last: march(today - ago) }))
  }

  days_off = Set.of([Int(march(14 + @day_off).day_number())])
  Survey {
    today: march(today),
    calendar: Calendar { weekdays: [1, 2, 3, 4, 5], days_off },
    zones,
    finds,
    order: [],
    must_save: @listed(),
  }
}

fn find_in(zone: Int, days: Effort, stage: Stage) -> Find {
  Find {
    name: "Find",
    kind: :bone,
    zone_id: "{zone}",
    days,
    stage,
    recorded_by: "",
    recorded_at: Moment.epoch(),
  }
}

fn offered(plan: Plan, choice: Choice) -> Terms? {
  plan.offers.first_where(offer => offer.terms.choice == choice)?.terms
}

fn only_in(these: [Text], others: [Text]) -> List<Text> {
  these.filter(id => not others.has(id)).sorted()
}

fn listed_ids(finds: [Mention]) -> List<Text> {
  finds.filter(find => find.is_listed).map(find => find.id).sorted()
}

test "the present order and the suggested one save what the model says" (case: Case) {
  site = case.survey()
  lifted_in_time = Int(case.begun is :lifted(ago) and today - ago < case.arrival(0))
  expect outlooks(site, site.queue()).count(outlook.is_safe)
    == lifted_in_time + case.saves(case.as_recorded(), 0).size
  suggested = outlooks(site, suggest(site.crew(), site.queue(), site.kept()))
  expect suggested.count(outlook.is_safe) == lifted_in_time + case.best(0).total
}

test "the plan offers the orders that the model says, and says why a find isn't kept" (case: Case) {
  plan = Plan(case.survey(), Site { name: none, time_zone: none })
  (best, present) = (case.best(0), case.saves(case.as_recorded(), 0))
  expect (offered(plan, :best) is none) == best.is_met_by(present)
  if offered(plan, :best) is some(offer) { expect best.is_met_by(case.follow(offer.order)) }

  expect (offered(plan, :second) is not none) == (best.greatest > max(present.size, best.total))
  if offered(plan, :second) is some(offer) {
    saved = case.follow(offer.order)
    expect saved.size == best.greatest
    expect case.listed().filter(id => saved.has(id)) == case.listed_in_second_choice()
  }

  for offer in plan.offers.map(it => it.terms) {
    saved = case.follow(offer.order)
    expect listed_ids(offer.misses) == only_in(best.listed, saved)
    expect offer.difference.gained.map(find => find.id).sorted() == only_in(saved, present)
    expect offer.difference.given_up.map(find => find.id).sorted() == only_in(present, saved)
  }

  outcomes = case.outcomes([], case.as_recorded(), 0)
  expect plan.must_save.map(it => it.find.id) == case.listed()
  for it in plan.must_save {
    expect it.standing == match it.find.id {
      "begun" => none
      id if best.listed.has(id) => some(:kept)
      id if outcomes.any(saved => saved.has(id)) => some(:gives_way)
      else => some(:hopeless)
    }
  }
}

// Few drawn cases have a second choice, so this puts a listed find that takes all of the first
// zone's four working days in front of three that are drawn.
test "the second choice saves the listed finds that the model says, and the first of those alike" (
  days: (Effort, Effort, Effort),
  last_zone: Which,
  picks: (Small, Small, Small),
) {
  for listed in 0..=3 {
    waiting: Waiting = [(0, 4), (0, days.0), (0, days.1), (last_zone, days.2)]
    all_picks: Picks = [0, picks.0, picks.1, picks.2]
    case = Case { dates: (7, 4), waiting, begun: :nothing, day_off: 0, picks: all_picks[..=listed] }
    plan = Plan(case.survey(), Site { name: none, time_zone: none })
    offer = offered(plan, :second) else continue
    saved = case.follow(offer.order)
    expect saved.size == case.best(0).greatest
    expect case.listed().filter(id => saved.has(id)) == case.listed_in_second_choice()

    unlisted = case.as_recorded().filter(at => not case.listed().has("{at}"))
    for at in unlisted.filter(it => saved.has("{it}")) {
      expect unlisted.all(it => it >= at or waiting[it] != waiting[at] or saved.has("{it}"))
    }
  }
}

test "each delay gains what the model says, in the counts and in the lists of names" (case: Case) {
  (site, arrival, baseline) = (case.survey(), march(case.arrival(0)), case.best(0))
  bests = List.filled_by(8, i => case.best(i + 1))
  expected = bests.map(best => best.total - baseline.total)
  expect Gains(site).of_each_delay("0", arrival, 8) == expected

  rescuing = List.filled_by(8, i => i + 1).filter(days => {
    not only_in(bests[days - 1].listed, baseline.listed).is_empty()
  })

  expect Gains(site).rescuing_delays("0", arrival, 8) == rescuing
  if rescuing.is_empty() {
    expect Gains(site).of_shortest_delay("0", arrival, 8)
      == expected.find_where(gain => gain > 0).map(at => (at + 1, expected[at]))
  }

  for i, gain in expected {
    at_best = what_if.difference(site, "0", later(arrival, i + 1))
    expect at_best.gained.size - at_best.given_up.size == gain
    as_ordered = what_if.difference_as_ordered(site, "0", later(arrival, i + 1))
    expect as_ordered.gained.size - as_ordered.given_up.size
      == case.saves(case.as_recorded(), i + 1).size - case.saves(case.as_recorded(), 0).size
  }
}

test "any date names just the listed finds that it changes, and no other trade" (
  case: Case,
  days_ahead: Small,
) {
  (before, after) = (case.best(0), case.best(today + days_ahead - case.arrival(0)))
  change = what_if.difference(case.survey(), "0", march(today + days_ahead))
  expect listed_ids(change.gained) == only_in(after.listed, before.listed)
  expect listed_ids(change.given_up) == only_in(before.listed, after.listed)
  expect change.gain() == after.total - before.total
  if after.listed == before.listed and after.total == before.total {
    expect change.gained.is_empty()
  }
}

test "no date, sooner or later, names a find that has been lifted" (case: Case, days_ahead: Small) {
  (site, arrival) = (case.survey(), march(today + days_ahead))
  changes = [
    what_if.difference(site, "0", arrival),
    what_if.difference_as_ordered(site, "0", arrival),
  ]
  named = changes.flat_map(change => change.gained + change.given_up)
  expect case.begun is not :lifted(_) or named.all(find => find.id != "begun")
}

fn date_of(day: Int) -> Date { later(march(1), day - 1) }

// Each morning that it's free, the crew takes the first find in the queue that it can still save.
test "the forecast comes true, if the crew keeps to the order and its estimates" (case: Case) {
  var site = case.survey()
  foretold = outlooks(site, site.queue())
  var free_from = today
  for find in foretold.filter(it => it.stage is not :waiting) {
    free_from = max(today, time.days_between(march(1), find.work?.last else never) + 2)
  }

  var worked = Map<Text, Dates>()
  loop {
    site.today = date_of(case.last_day(free_from, 1))
    task = site.queue().first_where(it => {
      date_of(case.last_day(free_from, it.days)).day_number() < it.deadline
    }) else break

    last = case.last_day(free_from, task.days)
    worked[task.id] = Dates { first: site.today, last: date_of(last) }
    site.finds.retain((id, _) => id != task.id)
    free_from = last + 1
  }

  for find in foretold.filter(it => it.stage is :waiting) {
    expect find.work == worked.get(find.id)
  }
}
