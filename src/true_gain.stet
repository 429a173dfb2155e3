// What another date for a zone would really save, defined by trying every choice. gains.stet and
// what_if.stet are each proved to give this, and call none of it. Nothing here is built.
import time { Date }
import ../share/limits { max_extra_days }
import ./planning/calendar { Day }
import ./planning/forecast { Crew }
import ./planning/jobs { Job, Task }
import ./planning/kept { kept_of }
import ./planning/most_saved { most_with }
import ./state { ExtraDays, Find }
import ./survey { Survey }

pub data NewDate { zone_id: Text, day: Day }

// How many more finds the best order would save, with the new date than without.
pub spec fn gain_of(site: Survey, crew: Crew, moved: NewDate) -> Int {
  most_at(site, crew, moved) - most_at(site, crew, none)
}

// The same for a date that's this many days after `arrival`.
pub spec fn delay_gain(
  site: Survey,
  crew: Crew,
  zone_id: Str,
  arrival: Date,
  days: ExtraDays,
) -> Int {
  gain_of(site, crew, NewDate { zone_id, day: arrival.day_number() + days })
}

// Whether these are the gains of each delay, from 1 day on.
pub spec fn are_true_gains(
  site: Survey,
  crew: Crew,
  zone_id: Str,
  arrival: Date,
  gains: [Int],
) -> Bool {
  gains.size <= max_extra_days
    and every i, gain in gains { gain == delay_gain(site, crew, zone_id, arrival, i + 1) }
}

// Whether this delay saves `gain` more finds, and no shorter one saves any.
pub spec fn is_shortest_delay(
  site: Survey,
  crew: Crew,
  zone_id: Str,
  arrival: Date,
  days: Int,
  gain: Int,
) -> Bool {
  1 <= days <= max_extra_days
    and 0 < gain == delay_gain(site, crew, zone_id, arrival, days)
    and every fewer in 1..days { delay_gain(site, crew, zone_id, arrival, fewer) <= 0 }
}

// A find that has been lifted isn't counted, since no date can help it or harm it.
pub spec fn most_at(site: Survey, crew: Crew, moved: NewDate?) -> Int {
  started_in_time(site, moved)
    + most_with(kept_at(site, crew, moved), unlisted_jobs(site, crew, moved))
}

pub spec fn kept_at(site: Survey, crew: Crew, moved: NewDate?) -> [Job] {
  kept_of(listed_jobs(site, crew, moved))
}

// Whether the best order saves this listed find, which is still in the ground.
pub spec fn is_saved_at(site: Survey, crew: Crew, moved: NewDate?, id: Str) -> Bool {
  find = site.finds.get(id) else return false
  if find.stage is :started(_) { return site.ends_before(find, deadline(site, find, moved)) }
  kept_at(site, crew, moved).any(job => job.task.id == id)
}

// Whether the best order saves a listed find with the new date, that it doesn't save without.
pub spec fn rescues_listed(site: Survey, crew: Crew, moved: NewDate) -> Bool {
  any id in site.must_save {
    is_saved_at(site, crew, moved, id) and not is_saved_at(site, crew, none, id)
  }
}

// Whether these are the delays of up to `max_days` that do, with the shortest first.
pub spec fn are_rescuing_delays(
  site: Survey,
  crew: Crew,
  zone_id: Str,
  arrival: Date,
  max_days: ExtraDays,
  delays: [Int],
) -> Bool {
  (every days: Int {
    delays.has(days)
      == (1 <= days <= max_days and delay_rescues(site, crew, zone_id, arrival, days))
  })
    and every j in 0..delays.size {
      every i in 0..j { delays[i] < delays[j] }
    }
}

pub spec fn delay_rescues(
  site: Survey,
  crew: Crew,
  zone_id: Str,
  arrival: Date,
  days: ExtraDays,
) -> Bool {
  rescues_listed(site, crew, NewDate { zone_id, day: arrival.day_number() + days })
}

pub spec fn deadline(site: Survey, find: Find, moved: NewDate?) -> Day {
  if moved is some(date) and date.zone_id == find.zone_id { return date.day }
  zone = site.zones.get(find.zone_id) else return 0
  zone.arrival.day_number()
}

pub spec fn started_in_time(site: Survey, moved: NewDate?) -> Int {
  site.finds.values().count(find => {
    find.stage is :started(_) and site.ends_before(find, deadline(site, find, moved))
  })
}

// These two include the finds that the machines have reached, which have no room.
pub spec fn listed_jobs(site: Survey, crew: Crew, moved: NewDate?) -> [Job] {
  site.listed_finds().map(it => {
    crew.job_for(Task { id: it.0, days: it.1.days, deadline: deadline(site, it.1, moved) })
  })
}

pub spec fn unlisted_jobs(site: Survey, crew: Crew, moved: NewDate?) -> [Job] {
  site.finds.entry_list()
    .filter(it => it.value.stage is :waiting and not site.must_save.has(it.key))
    .map(it => {
      crew.job_for(Task {
        id: it.key,
        days: it.value.days,
        deadline: deadline(site, it.value, moved),
      })
    })
}
