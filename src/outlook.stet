// What has become of each find, or will if the crew follows an order.
import time { Date }
import ./planning/calendar { Span }
import ./planning/jobs { Task }
import ./state { Dates, Kind, Stage }
import ./survey { Survey }

pub type Verdict =
  | saved        // It was lifted before its zone's date.
  | in_time      // It will be.
  | too_late     // It won't be, unless something changes.
  | lifted_late  // It was lifted on its zone's date, or after.
  | lost         // The machines have reached it, and the crew hasn't.

// `work` is none for a find that's lost. `spare_days` are the working days that are left between
// the end of its work and `arrival`.
pub data Outlook {
  key id: Text,
  name: Text,
  kind: Kind,
  days: Int,
  zone_id: Text,
  zone: Text,
  arrival: Date,
  stage: Stage,
  work: Dates?,
  verdict: Verdict,
  spare_days: Int,
}

// `lost` includes those that were lifted late.
pub data Tally { saved: Int, in_time: Int, too_late: Int, lost: Int }

pub fn Tally.new(finds: [Outlook]) -> Tally {
  claim result.saved + result.in_time + result.too_late + result.lost == finds.size

  Tally {
    saved: finds.count(find => find.verdict is :saved),
    in_time: finds.count(find => find.verdict is :in_time),
    too_late: finds.count(find => find.verdict is :too_late),
    lost: finds.count(find => find.verdict is :lifted_late | :lost),
  }
}

// A find as it's named in a sentence or a short list.
pub data Mention { key id: Text, name: Text, zone: Text }

// The finds that another plan saves and this one doesn't, and the reverse.
pub data Difference { gained: List<Mention>, given_up: List<Mention> }

pub fn Difference.new(before: [Outlook], after: [Outlook]) -> Difference {
  Difference { gained: only_safe_in(after, before), given_up: only_safe_in(before, after) }
}

fn only_safe_in(these: [Outlook], others: [Outlook]) -> List<Mention> {
  also_safe = Set.of(others.filter(is_safe).map(find => find.id))
  these
    .filter(find => is_safe(find) and not also_safe.has(find.id))
    .map(find => Mention { id: find.id, name: find.name, zone: find.zone })
}

pub fn is_safe(find: Outlook) -> Bool { find.verdict is :saved | :in_time }

// Every find, with those in `order` first.
pub fn outlooks(site: Survey, order: [Task]) -> List<Outlook> {
  slots = site.crew().schedule(order)
  var all = slots.map(slot => outlook(site, slot.task.id, dates_of(slot.span)))
  ordered = Set.of(order.map(task => task.id))
  for id, find in site.finds {
    match find.stage {
      :waiting => if not ordered.has(id) { all.push(outlook(site, id, none)) }
      :started(since) => all.push(outlook(site, id, dates_of(site.work_in_hand(since, find.days))))
      :lifted(dates) => all.push(outlook(site, id, dates))
    }
  }

  all
}

fn outlook(site: Survey, id: Str, work: Dates?) -> Outlook {
  // A find counts as saved just when all of its work ends before its zone's date.
  claim site.finds.get(id) is some(saved)
    and site.zones.get(saved.zone_id)?.arrival == result.arrival
  claim result.work == work
  claim (result.verdict is :saved | :in_time) == (work is some(days) and days.last < result.arrival)
  claim if result.verdict is :saved { site.finds.get(id)?.stage is some(:lifted(_)) }

  find = site.finds.get(id) else panic("it came from this survey")
  zone = site.zone_of(find)
  Outlook {
    id,
    name: find.name,
    kind: find.kind,
    days: find.days,
    zone_id: find.zone_id,
    zone: zone.name,
    arrival: zone.arrival,
    stage: find.stage,
    work,
    verdict: verdict(find.stage, work, zone.arrival),
    spare_days: if work is some(dates) {
      site.calendar.count_working_days(dates.last.day_number() + 1, zone.arrival.day_number())
    } else {
      0
    },
  }
}

fn verdict(stage: Stage, work: Dates?, arrival: Date) -> Verdict {
  dates = work else return :lost
  match (stage is :lifted(_), dates.last < arrival) {
    (true, true) => :saved
    (true, false) => :lifted_late
    (false, true) => :in_time
    (false, false) => :too_late
  }
}

fn dates_of(span: Span) -> Dates {
  Dates { first: Date.from_day_number(span.first), last: Date.from_day_number(span.last) }
}
