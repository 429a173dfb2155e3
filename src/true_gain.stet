// What another date for a zone would really save, defined by trying every choice. gains.stet and
// what_if.stet are each proved to give this, and call none of it. Nothing here is built.
import time { Date }
import ../share/limits { max_extra_days }
import ./planning/calendar { Day }
import ./planning/forecast { Crew }
import ./planning/jobs { Job, Task, apart_from, saved_in }
import ./planning/kept { kept_of }
import ./planning/most_saved { ids_of, most_with }
import ./state { ExtraDays, Find }
import ./survey { Survey }

pub data NewDate { zone_id: Text, day: Day }

// How many more finds the best order would save, with the new date than without.
pub spec fn gain_of(site: Survey, crew: Crew, moved: NewDate) -> Int {
  most_at(site, crew, moved) - most_at(site, crew, none)
}

// The same for a date that's this many days after `arrival`.
pub spec fn delay_gain(
  site: Survey,
  crew: Crew,
  zone_id: Str,
  arrival: Date,
  days: ExtraDays,
) -> Int {
  gain_of(site, crew, NewDate { zone_id, day: arrival.day_number() + days })
}

// Whether these are the gains of each delay, from 1 day on.
pub spec fn are_true_gains(
  site: Survey,
  crew: Crew,
  zone_id: Str,
  arrival: Date,
  gains: [Int],
) -> Bool {
  gains.size <= max_extra_days
    and every i, gain in gains { gain == delay_gain(site, crew, zone_id, arrival, i + 1) }
}

// Whether this delay saves `gain` more finds, and no shorter one saves any.
pub spec fn is_shortest_delay(
  site: Survey,
  crew: Crew,
  zone_id: Str,
  arrival: Date,
  days: Int,
  gain: Int,
) -> Bool {
  1 <= days <= max_extra_days
    and 0 < gain == delay_gain(site, crew, zone_id, arrival, days)
    and every fewer in 1..days { delay_gain(site, crew, zone_id, arrival, fewer) <= 0 }
}

// A find that has been lifted isn't counted, since no date can help it or harm it.
pub spec fn most_at(site: Survey, crew: Crew, moved: NewDate?) -> Int {
  started_in_time(site, moved)
    + most_with(kept_at(site, crew, moved), unlisted_jobs(site, crew, moved))
}

pub spec fn kept_at(site: Survey, crew: Crew, moved: NewDate?) -> [Job] {
  kept_of(listed_jobs(site, crew, moved))
}

// Whether the best order saves this listed find, which is still in the ground.
pub spec fn is_saved_at(site: Survey, crew: Crew, moved: NewDate?, id: Str) -> Bool {
  find = site.finds.get(id) else return false
  if find.stage is :started(_) { return site.ends_before(find, deadline(site, find, moved)) }
  kept_at(site, crew, moved).any(job => job.task.id == id)
}

// Whether the best order saves a listed find with the new date, that it doesn't save without.
pub spec fn rescues_listed(site: Survey, crew: Crew, moved: NewDate) -> Bool {
  any id in site.must_save {
    is_saved_at(site, crew, moved, id) and not is_saved_at(site, crew, none, id)
  }
}

// Whether these are the delays of up to `max_days` that do, with the shortest first.
pub spec fn are_rescuing_delays(
  site: Survey,
  crew: Crew,
  zone_id: Str,
  arrival: Date,
  max_days: ExtraDays,
  delays: [Int],
) -> Bool {
  (every days: Int {
    delays.has(days)
      == (1 <= days <= max_days and delay_rescues(site, crew, zone_id, arrival, days))
  })
    and every j in 0..delays.size {
      every i in 0..j { delays[i] < delays[j] }
    }
}

pub spec fn delay_rescues(
  site: Survey,
  crew: Crew,
  zone_id: Str,
  arrival: Date,
  days: ExtraDays,
) -> Bool {
  rescues_listed(site, crew, NewDate { zone_id, day: arrival.day_number() + days })
}

pub spec fn deadline(site: Survey, find: Find, moved: NewDate?) -> Day {
  if moved is some(date) and date.zone_id == find.zone_id { return date.day }
  zone = site.zones.get(find.zone_id) else return 0
  zone.arrival.day_number()
}

pub spec fn started_in_time(site: Survey, moved: NewDate?) -> Int {
  site.finds.values().count(find => {
    find.stage is :started(_) and site.ends_before(find, deadline(site, find, moved))
  })
}

// These two include the finds that the machines have reached, which have no room.
pub spec fn listed_jobs(site: Survey, crew: Crew, moved: NewDate?) -> [Job] {
  site.listed_finds().map(it => {
    crew.job_for(Task { id: it.0, days: it.1.days, deadline: deadline(site, it.1, moved) })
  })
}

pub spec fn unlisted_jobs(site: Survey, crew: Crew, moved: NewDate?) -> [Job] {
  site.finds.entry_list()
    .filter(it => it.value.stage is :waiting and not site.must_save.has(it.key))
    .map(it => {
      crew.job_for(Task {
        id: it.key,
        days: it.value.days,
        deadline: deadline(site, it.value, moved),
      })
    })
}

// A later date never saves fewer finds, unless it changes which are kept.
proof fn later_saves_no_fewer(site: Survey, crew: Crew, sooner: NewDate?, later: NewDate?) {
  require every _, find in site.finds {
    deadline(site, find, sooner) <= deadline(site, find, later)
  }

  require every job in kept_at(site, crew, later) {
    kept_at(site, crew, sooner).any(it => it.task.id == job.task.id)
  }

  claim most_at(site, crew, sooner) <= most_at(site, crew, later)
  claim ids_of(kept_at(site, crew, later)) == ids_of(kept_at(site, crew, sooner))

  prove every find in site.finds.values() {
    if site.ends_before(find, deadline(site, find, sooner)) {
      site.ends_before(find, deadline(site, find, later))
    }
  }

  survey.listed_once_each(site)
  most_saved.same_are_kept(listed_jobs(site, crew, later), listed_jobs(site, crew, sooner))
  most_saved.more_room_saves_no_fewer(
    kept_at(site, crew, later),
    kept_at(site, crew, sooner),
    unlisted_jobs(site, crew, later),
    unlisted_jobs(site, crew, sooner),
  )
}

// Only the rescue of a listed find can make a delay cost anything.
pub proof fn only_a_rescue_costs(site: Survey, crew: Crew, moved: NewDate) {
  require site.zones.get(moved.zone_id) is some(zone) and zone.arrival.day_number() <= moved.day
  require not rescues_listed(site, crew, moved)
  claim gain_of(site, crew, moved) >= 0
  claim ids_of(kept_at(site, crew, moved)) == ids_of(kept_at(site, crew, none))

  kept_are_waiting(site, crew, moved)
  prove every job in kept_at(site, crew, moved) { is_saved_at(site, crew, moved, job.task.id) }
  later_saves_no_fewer(site, crew, none, moved)
}

pub proof fn kept_are_waiting(site: Survey, crew: Crew, moved: NewDate?) {
  claim every job in kept_at(site, crew, moved) {
    site.must_save.has(job.task.id)
      and site.finds.get(job.task.id) is some(find)
      and find.stage is :waiting
  } by {
    survey.listed_once_each(site)
    prove listed_jobs(site, crew, moved).has(job)
  }
}

pub proof fn longer_gains_no_less(
  site: Survey,
  crew: Crew,
  zone_id: Str,
  arrival: Date,
  max_days: ExtraDays,
) {
  require site.zones.get(zone_id)?.arrival == arrival
  require every days in 1..=max_days { not delay_rescues(site, crew, zone_id, arrival, days) }
  claim every days in 1..=max_days {
    every fewer in 1..days {
      delay_gain(site, crew, zone_id, arrival, fewer)
        <= delay_gain(site, crew, zone_id, arrival, days)
    }
  } by {
    spec sooner = NewDate { zone_id, day: arrival.day_number() + fewer }
    spec later = NewDate { zone_id, day: arrival.day_number() + days }
    prove not delay_rescues(site, crew, zone_id, arrival, fewer)
      and not delay_rescues(site, crew, zone_id, arrival, days)
    only_a_rescue_costs(site, crew, sooner)
    only_a_rescue_costs(site, crew, later)
    prove every job in kept_at(site, crew, later) {
      ids_of(kept_at(site, crew, sooner)).has(job.task.id)
    }

    later_saves_no_fewer(site, crew, sooner, later)
  }
}

// Ordering the queue is enough. The finds that it leaves out can't be saved, and nor can the listed
// ones that aren't kept.
pub proof fn queue_is_enough(site: Survey, crew: Crew, queue: [Task]) {
  require site.is_workable(queue) and site.is_complete(queue)
  require crew.free_from >= site.today.day_number()
  require every _, find in site.finds { site.zones.has(find.zone_id) }

  spec (held, queued) = (kept_of(site.listed_jobs(crew)), queue.map(task => crew.job_for(task)))
  claim listed_jobs(site, crew, none) == site.listed_jobs(crew)
  claim most_at(site, crew, none)
    == site.started_in_time() + most_with(held, apart_from(queued, held))

  spec (listed, unlisted) = (site.listed_jobs(crew), unlisted_jobs(site, crew, none))
  prove listed_jobs(site, crew, none) == listed
  survey.kept_are_queued(site, crew, queue)
  survey.listed_once_each(site)
  prove unlisted.all_distinct(job => job.task.id) and queued.all_distinct(job => job.task.id)
  prove every job in unlisted {
    if job.room > 0 { site.is_task(job.task) }
  }

  prove every job in unlisted {
    if job.room > 0 { queued.has(job) }
  }

  prove every job in unlisted { not listed.has(job) }
  prove every job in queued {
    if site.must_save.has(job.task.id) { listed.has(job) } else { unlisted.has(job) }
  }

  most_saved.only_unlisted_count(listed, unlisted, queued)
  started_are_as_shown(site)
}

// An order that saves the kept finds saves no other that's listed.
pub proof fn saves_listed_if_kept(site: Survey, crew: Crew, order: [Task], id: Text) {
  require site.is_workable(order) and crew.saves_all(order, kept_at(site, crew, none))
  require site.must_save.has(id)
  claim crew.saved_ids(order).has(id) == kept_at(site, crew, none).any(job => job.task.id == id)

  spec (queued, listed) = (order.map(task => crew.job_for(task)), listed_jobs(site, crew, none))
  survey.listed_once_each(site)
  jobs.what_is_saved_fits(queued)
  kept.saves_just_the_kept(queued, listed)
  prove every job in kept_of(listed) { saved_in(queued).has(job) }
  prove every job in queued {
    if job.task.id == id { listed.has(job) }
  }

  prove every job in saved_in(queued) { queued.has(job) }
}

proof fn started_are_as_shown(site: Survey) {
  require every _, find in site.finds { site.zones.has(find.zone_id) }
  claim started_in_time(site, none) == site.started_in_time()
}
