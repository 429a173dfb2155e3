// Starting work on a find, finishing it, putting it back, and entering both days of a lift. Each
// can be recorded after the day, since a crew in a trench doesn't always have a signal. So each
// also takes the day that its form took for `today`, which may be long past when the press arrives.
import calls { Seen }
import time { Date }
import server/backend { Tx, User }
import ./access { Action }
import ./activity
import ./state { Dates, Find, Stage, State, WorkDays }
import ./survey { Survey }

// This catches a mistyped year.
const max_days_ago = 365

// What a find's work was, how far it had got and its zone's date, when someone pressed its button.
pub data Progress { id: Text, zone_id: Text, arrival: Date, days: Int, stage: Stage }

// Whether the find was still as it was seen, and is the only one that has gone on to a new stage.
spec fn goes_on_from(seen: Progress, before: State, after: State, stage: Stage, days: Int) -> Bool {
  before.finds.row(seen.id) is some(was)
    and (was.zone_id, Int(was.days), was.stage) == (seen.zone_id, seen.days, seen.stage)
    and before.zones.row(was.zone_id)?.arrival == seen.arrival
    and after.finds.row(seen.id) is some(now)
    and (now.zone_id, Int(now.days), now.stage) == (seen.zone_id, days, stage)
    and after.finds.differs_only_at(before.finds, seen.id)
}

export mutation start(
  user: User,
  edit db: State,
  edit tx: Tx,
  seen: Seen<Progress>,
  today: Seen<Date>,
  day: Date,
) {
  claim if succeeds { today.value == (old db).today((old tx).now) }
  claim if succeeds {
    goes_on_from(seen.value, old db, db, :started(day), seen.value.days)
  }

  find = find_as_seen(db, user, tx.now, seen, today, :lead_crew)
  if find.stage is not :waiting { fail calls.invalid("Work on {find.name} has already begun.") }
  if db.finds.count_by(it => it.is_started, true) > 0 {
    fail calls.invalid("The crew is on another find. Mark that one as lifted, or stop it, first.")
  }

  site = Survey(db, user, tx.now)
  check_first_day(site, find, day, "day")
  if site.last_lift() is some(last) and day < last {
    fail wrong_day("The crew was still on an earlier find then.")
  }

  db.finds.put(seen.value.id, Find { ..find, stage: :started(day) })
  activity.log(edit db, edit tx, :work_started(find.name, day))
}

export mutation finish(
  user: User,
  edit db: State,
  edit tx: Tx,
  seen: Seen<Progress>,
  today: Seen<Date>,
  day: Date,
) {
  claim if succeeds { today.value == (old db).today((old tx).now) }
  claim if succeeds {
    seen.value.stage is :started(first)
      and first <= day
      and goes_on_from(seen.value, old db, db, :lifted(Dates { first, last: day }), seen.value.days)
  }

  find = find_as_seen(db, user, tx.now, seen, today, :record_finds)
  :started(since) = find.stage else fail calls.invalid("The crew isn't working on {find.name}.")
  if day > db.today(tx.now) { fail wrong_day("That day hasn't come yet.") }
  if day < since { fail wrong_day("That's before the work began.") }
  db.finds.put(seen.value.id, Find { ..find, stage: :lifted(Dates { first: since, last: day }) })
  activity.log(edit db, edit tx, :find_lifted(find.name, day))
}

// Stops work on a find, or reopens one that was marked as lifted. `days` is what it still needs.
export mutation put_back(
  user: User,
  edit db: State,
  edit tx: Tx,
  seen: Seen<Progress>,
  today: Seen<Date>,
  days: WorkDays,
) {
  claim if succeeds { today.value == (old db).today((old tx).now) }
  claim if succeeds { goes_on_from(seen.value, old db, db, :waiting, days) }

  find = find_as_seen(db, user, tx.now, seen, today, :lead_crew)
  if find.stage is :waiting { fail calls.invalid("{find.name} is already waiting.") }
  db.finds.put(seen.value.id, Find { ..find, days, stage: :waiting })
  activity.log(edit db, edit tx, :find_put_back(find.name, days))
}

// Corrects a lifted find's days, or records the lift of one that's waiting or lost.
export mutation record_lift(
  user: User,
  edit db: State,
  edit tx: Tx,
  seen: Seen<Progress>,
  today: Seen<Date>,
  first: Date,
  last: Date,
) {
  claim if succeeds { today.value == (old db).today((old tx).now) }
  claim if succeeds {
    first <= last
      and goes_on_from(seen.value, old db, db, :lifted(Dates { first, last }), seen.value.days)
  }

  find = find_as_seen(db, user, tx.now, seen, today, :lead_crew)
  replaced: Dates? = match find.stage {
    :waiting => none
    :started(_) => fail calls.invalid("The crew is on {find.name}. Mark it as lifted, or stop it.")
    :lifted(dates) => dates
  }

  site = Survey(db, user, tx.now)
  if last < first {
    fail wrong_day("That's before the work began.", field: "last")
  }

  if last > site.today { fail wrong_day("That day hasn't come yet.", field: "last") }
  check_first_day(site, find, first, "first")
  dates = Dates { first, last }
  check_days_are_free(site, seen.value.id, dates)
  db.finds.put(seen.value.id, Find { ..find, stage: :lifted(dates) })
  activity.log(edit db, edit tx, :lift_recorded(find.name, dates, replaced))
}

fn find_as_seen(
  db: State,
  user: User,
  now: Moment,
  seen: Seen<Progress>,
  today: Seen<Date>,
  action: Action,
) -> Find {
  id = seen.value.id
  find = access.find(db, user, id, action)
  Find { zone_id, days, stage, .. } = find
  arrival = access.zone(db, user, zone_id, action).arrival
  seen.check_unchanged(Progress { id, zone_id, arrival, days, stage })
  today.check_unchanged(
    db.today(now),
    message: "The day has changed, so nothing was saved. Check the form, and press again.",
  )
  find
}

fn check_first_day(site: Survey, find: Find, day: Date, field: Str) {
  // The crew is never sent into a zone that the machines have reached.
  claim if succeeds { day < site.zone_of(find).arrival }

  zone = site.zone_of(find)
  if day > site.today { fail wrong_day("That day hasn't come yet.", field: field) }
  if time.days_between(day, site.today) > max_days_ago {
    fail wrong_day("That's over a year ago. Check the year.", field: field)
  }

  if day >= zone.arrival {
    fail wrong_day("The machines had reached {zone.name} by then.", field: field)
  }
}

// Two pieces of work may share only a day on which one ends and the other begins.
fn check_days_are_free(site: Survey, id: Str, dates: Dates) {
  for other_id, other in site.finds {
    overlaps = match other.stage {
      :waiting => false
      :started(since) => since < dates.last
      :lifted(taken) => taken.first < dates.last and dates.first < taken.last
    }

    if overlaps and other_id != id {
      fail calls.invalid("Those days overlap the work on {other.name}.")
    }
  }
}

fn wrong_day(message: Str, field: Str = "day") -> calls.CallError {
  calls.invalid(message, field: field)
}
