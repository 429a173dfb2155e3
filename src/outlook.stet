// What has become of each find, or will if the crew follows an order.
import time { Date }
import ../share/differences { Difference, Mention }
import ../share/labels { Kind, Verdict }
import ./planning/calendar { Span }
import ./planning/forecast { Crew, Slot }
import ./planning/jobs { Task }
import ./state { Dates, Find, Stage }
import ./survey { Survey }

// `work` is none for a waiting find that wouldn't end in time. If it could still be begun at its
// turn, `missed` has the days that it would have taken. `spare_days` are the working days that are
// left between the end of its work and `arrival`. A find `is_listed` if it's on the must-save list.
pub data Outlook {
  key id: Text,
  name: Text,
  kind: Kind,
  days: Int,
  zone_id: Text,
  zone: Text,
  arrival: Date,
  stage: Stage,
  work: Dates?,
  missed: Dates?,
  verdict: Verdict,
  spare_days: Int,
  is_listed: Bool,
}

// `lost` includes those that were lifted late.
pub data Tally { saved: Int, in_time: Int, too_late: Int, lost: Int }

pub fn Tally.new(finds: [Outlook]) -> Tally {
  claim result.saved + result.in_time + result.too_late + result.lost == finds.size
  claim result.saved + result.in_time == finds.count(is_safe)

  Tally {
    saved: finds.count(find => find.verdict is :saved),
    in_time: finds.count(find => find.verdict is :in_time),
    too_late: finds.count(find => find.verdict is :too_late),
    lost: finds.count(find => find.verdict is :lifted_late | :lost),
  }
}

pub fn mention_of(find: Outlook) -> Mention {
  Mention { id: find.id, name: find.name, zone: find.zone, is_listed: find.is_listed }
}

pub fn difference_between(before: [Outlook], after: [Outlook]) -> Difference {
  proved require before.all_distinct(find => find.id) and after.all_distinct(find => find.id)
  claim is_between(result, before, after)
  claim result.gain() == after.count(is_on_course) - before.count(is_on_course)

  proof on_course_in_both(before, after)
  proof on_course_in_both(after, before)  // Neither count is the larger, so they cancel.
  Difference {
    gained: only_on_course_in(after, before),
    given_up: only_on_course_in(before, after),
  }
}

pub spec fn is_on_course_in(finds: [Outlook], id: Str) -> Bool {
  any find in finds { find.id == id and is_on_course(find) }
}

pub spec fn is_between(change: Difference, before: [Outlook], after: [Outlook]) -> Bool {
  names_only_on_course_in(change.gained, after, before)
    and names_only_on_course_in(change.given_up, before, after)
}

spec fn names_only_on_course_in(named: [Mention], these: [Outlook], others: [Outlook]) -> Bool {
  named
    == these
      .filter(find => is_on_course(find) and not is_on_course_in(others, find.id))
      .map(find => Mention {
        id: find.id,
        name: find.name,
        zone: find.zone,
        is_listed: find.is_listed,
      })
}

fn only_on_course_in(these: [Outlook], others: [Outlook]) -> List<Mention> {
  claim names_only_on_course_in(result, these, others)
  claim result.size
    == these.count(is_on_course)
      - these.count(find => is_on_course(find) and is_on_course_in(others, find.id))

  also_saved = Set.of(others.filter(is_on_course).map(find => find.id))
  prove every find in these { also_saved.has(find.id) == is_on_course_in(others, find.id) }
  these.filter(find => is_on_course(find) and not also_saved.has(find.id)).map(mention_of)
}

pub proof fn listed_are_named(
  site: Survey,
  changed: Survey,
  before: [Outlook],
  after: [Outlook],
  change: Difference,
) {
  require shows_all(site, before)
    and shows_all(changed, after)
    and changed.must_save == site.must_save
  require is_between(change, before, after)
  claim every id in site.must_save {
    (was, now) = (is_on_course_in(before, id), is_on_course_in(after, id))
    change.gained.any(find => find.id == id and find.is_listed) == (now and not was)
      and change.given_up.any(find => find.id == id and find.is_listed) == (was and not now)
  } by {
    is_named(change.gained, after, before, id)
    is_named(change.given_up, before, after, id)
  }
}

proof fn is_named(named: [Mention], these: [Outlook], others: [Outlook], id: Text) {
  require names_only_on_course_in(named, these, others)
  require every find in these { find.id != id or find.is_listed }
  claim named.any(find => find.id == id and find.is_listed)
    == (is_on_course_in(these, id) and not is_on_course_in(others, id))
}

// The finds that two plans both save are as many, whichever list they're counted in.
proof fn on_course_in_both(these: [Outlook], others: [Outlook]) {
  require these.all_distinct(find => find.id)

  spec here = these.filter(find => is_on_course(find) and is_on_course_in(others, find.id))
  spec there = others.filter(find => is_on_course(find) and is_on_course_in(these, find.id))
  claim here.size <= there.size

  pigeonhole(here, find => find.id, there.map(find => find.id))
}

pub fn is_safe(find: Outlook) -> Bool { find.verdict is :saved | :in_time }

pub fn is_on_course(find: Outlook) -> Bool { find.verdict is :in_time }

// Whether it's waiting, and still has a place in the order.
pub fn is_queued(find: Outlook) -> Bool { find.stage is :waiting and find.verdict is not :lost }

// Whether all that's shown of a find is true, apart from when a waiting one is reached.
pub spec fn is_true_to(site: Survey, shown: Outlook) -> Bool {
  find = site.finds.get(shown.id) else return false
  (shown.name, shown.kind, shown.days) == (find.name, find.kind, find.days)
    and (shown.zone_id, shown.stage) == (find.zone_id, find.stage)
    and shown.is_listed == site.must_save.has(shown.id)
    and site.zones.get(find.zone_id) is some(zone)
    and (shown.zone, shown.arrival) == (zone.name, zone.arrival)
    and has_true_verdict(shown, site.today)
    and has_true_days(site, shown)
}

// A find counts as saved just when all of its work ends before its zone's date.
spec fn has_true_verdict(shown: Outlook, today: Date) -> Bool {
  work = shown.work else {
    return if shown.arrival <= today { shown.verdict is :lost } else { shown.verdict is :too_late }
  }

  (is_lifted, is_in_time) = (shown.stage is :lifted(_), work.last < shown.arrival)
  match shown.verdict {
    :saved => is_lifted and is_in_time
    :lifted_late => is_lifted and not is_in_time
    :in_time => not is_lifted and is_in_time
    :too_late => not is_lifted and not is_in_time
    :lost => false
  }
}

spec fn has_true_days(site: Survey, shown: Outlook) -> Bool {
  work = shown.work else {
    return shown.stage is :waiting and if shown.missed is some(turn) { turn.last >= shown.arrival }
  }

  last = work.last.day_number()
  shown.missed is none
    and shown.spare_days == site.calendar.working_days(last + 1, shown.arrival.day_number())
    and match shown.stage {
      :waiting => work.last < shown.arrival
      :started(since) => work.first == since and site.is_done_on(since, shown.days, last)
      :lifted(dates) => work == dates
    }
}

// Whether this lists every find once, and truly.
pub spec fn shows_all(site: Survey, shown: [Outlook]) -> Bool {
  shown.all_distinct(find => find.id)
    and (every find in shown { is_true_to(site, find) })
    and every id, _ in site.finds {
      any find in shown { find.id == id }
    }
}

// Nobody is told to give up on a find that the machines haven't reached.
pub spec fn are_only_lost_if_reached(site: Survey, shown: [Outlook]) -> Bool {
  every find in shown {
    if find.verdict is :lost { find.stage is :waiting and find.arrival <= site.today }
  }
}

// Whether this lists just the finds of `order`, each with the days of its turn if it's reached.
pub spec fn shows_order(crew: Crew, order: [Task], shown: [Outlook]) -> Bool {
  shown.size == order.size and every i, find in shown {
    find.id == order[i].id and match find.work else find.missed {
      some(turn) => crew.is_turn(order[..i + 1], turn.first.day_number(), turn.last.day_number())
      none => not crew.reaches(order[..i + 1])
    }
  }
}

pub spec fn shows_who_is_on_course(
  site: Survey,
  crew: Crew,
  order: [Task],
  shown: [Outlook],
) -> Bool {
  every find in shown {
    is_on_course(find)
      == if find.stage is :waiting {
        crew.saved_ids(order).has(find.id)
      } else {
        find.stage is :started(_)
          and site.finds.get(find.id) is some(it)
          and site.is_begun_in_time(it)
      }
  }
}

// Every find, with those in `order` first.
pub fn outlooks(site: Survey, order: [Task]) -> List<Outlook> {
  proved require site.is_workable(order) and site.is_complete(order)
  claim shows_all(site, result)
  claim shows_order(site.crew(), order, result.filter(is_queued))
  claim are_only_lost_if_reached(site, result)
  claim result.filter(is_queued).count(is_safe) == site.crew().saves(order)
  claim result.count(is_safe) == site.crew().saves(order) + site.begun_in_time()
  claim result.count(is_on_course) == site.crew().saves(order) + site.started_in_time()
  claim shows_who_is_on_course(site, site.crew(), order, result)

  queued = in_order(site, order)
  others = outside(site, order)
  prove (queued + others).filter(is_queued) == queued
  proof on_course_is_shown(site, site.crew(), order, queued, others)
  queued + others
}

proof fn on_course_is_shown(
  site: Survey,
  crew: Crew,
  order: [Task],
  queued: [Outlook],
  others: [Outlook],
) {
  require (queued + others).all_distinct(find => find.id)
  require every find in queued { is_queued(find) }
  require queued.filter(is_on_course).map(find => find.id) == crew.saved_ids(order)
  require every find in others { is_true_to(site, find) and not is_queued(find) }
  require every find in others {
    site.finds.get(find.id) is some(it) and is_safe(find) == site.is_begun_in_time(it)
  }

  claim shows_who_is_on_course(site, crew, order, queued + others)

  prove every find in queued { is_on_course(find) == crew.saved_ids(order).has(find.id) }
  prove every find in others { not crew.saved_ids(order).has(find.id) }
}

fn in_order(site: Survey, order: [Task]) -> List<Outlook> {
  proved require site.is_workable(order)
  claim shows_order(site.crew(), order, result)
  claim every find in result { is_true_to(site, find) and is_queued(find) }
  claim result.count(is_safe) == result.count(is_on_course) == site.crew().saves(order)
  claim result.filter(is_on_course).map(find => find.id) == site.crew().saved_ids(order)

  slots = site.crew().schedule(order)
  queued = slots.map(slot => {
    outlook(site, slot.task.id, slot.span.map(dates_of), missed: slot.missed.map(dates_of))
  })

  proof same_are_saved(slots, queued)
  queued
}

proof fn same_are_saved(slots: [Slot], queued: [Outlook]) {
  require slots.size == queued.size and every i, slot in slots {
    queued[i].id == slot.task.id and is_on_course(queued[i]) == slot.is_saved()
  }

  claim queued.filter(is_on_course).map(find => find.id)
    == slots.filter(slot => slot.is_saved()).map(slot => slot.task.id)

  if slots.size > 0 {
    same_are_saved(slots[..slots.size - 1], queued[..slots.size - 1])
  }
}

// The finds that have been begun, and the waiting ones that `order` leaves out.
fn outside(site: Survey, order: [Task]) -> List<Outlook> {
  proved require site.is_workable(order) and site.is_complete(order)
  claim result.all_distinct(find => find.id)
  claim every find in result { is_true_to(site, find) and not is_queued(find) }
  claim every find in result { not order.any(task => task.id == find.id) }
  claim every id, _ in site.finds {
    order.any(task => task.id == id) or result.any(find => find.id == id)
  }

  claim result.count(is_safe) == site.begun_in_time()
  claim result.count(is_on_course) == site.started_in_time()
  claim every find in result {
    site.finds.get(find.id) is some(it) and is_safe(find) == site.is_begun_in_time(it)
  }

  var all = List<Outlook>()
  ordered = Set.of(order.map(task => task.id))
  for id, find in site.finds {
    invariant every it in all { not _rest.has(it.id) and not ordered.has(it.id) }

    if not ordered.has(id) { all.push(unordered(site, id, find)) }
  }

  all
}

fn unordered(site: Survey, id: Str, find: Find) -> Outlook {
  proved require site.finds.get(id) == find
  proved require if find.stage is :waiting and site.zones.get(find.zone_id) is some(zone) {
    zone.arrival <= site.today
  }

  claim result.id == id and is_true_to(site, result) and not is_queued(result)
  claim is_safe(result) == site.is_begun_in_time(find)

  match find.stage {
    :waiting => outlook(site, id, none)
    :started(since) => outlook(site, id, dates_of(site.work_in_hand(since, find.days)))
    :lifted(dates) => outlook(site, id, dates)
  }
}

fn outlook(site: Survey, id: Str, work: Dates?, missed: Dates? = none) -> Outlook {
  // A find counts as saved just when all of its work ends before its zone's date.
  claim site.finds.get(id) is some(saved)
    and site.zones.get(saved.zone_id)?.arrival == result.arrival
  claim result.work == work and result.missed == missed
  claim (result.verdict is :saved | :in_time) == (work is some(days) and days.last < result.arrival)
  claim if result.verdict is :saved { site.finds.get(id)?.stage is some(:lifted(_)) }

  find = site.finds.get(id) else panic("it came from this survey")
  zone = site.zone_of(find)
  Outlook {
    id,
    name: find.name,
    kind: find.kind,
    days: find.days,
    zone_id: find.zone_id,
    zone: zone.name,
    arrival: zone.arrival,
    stage: find.stage,
    work,
    missed,
    verdict: verdict(find.stage, work, zone.arrival, site.today),
    spare_days: if work is some(dates) {
      site.calendar.count_working_days(dates.last.day_number() + 1, zone.arrival.day_number())
    } else {
      0
    },
    is_listed: site.must_save.has(id),
  }
}

fn verdict(stage: Stage, work: Dates?, arrival: Date, today: Date) -> Verdict {
  dates = work else return if arrival <= today { :lost } else { :too_late }
  match (stage is :lifted(_), dates.last < arrival) {
    (true, true) => :saved
    (true, false) => :lifted_late
    (false, true) => :in_time
    (false, false) => :too_late
  }
}

fn dates_of(span: Span) -> Dates {
  Dates { first: Date.from_day_number(span.first), last: Date.from_day_number(span.last) }
}
