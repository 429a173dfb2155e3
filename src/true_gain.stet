// What another date for a zone would really save, defined by trying every order. gains.stet and
// what_if.stet are each proved to give this, and call none of it. Nothing here is built.
import time { Date }
import ../share/limits { max_extra_days }
import ./planning/calendar { Day }
import ./planning/forecast { Crew }
import ./planning/jobs { Job, Task }
import ./planning/most_saved { most_on_time }
import ./state { ExtraDays, Find }
import ./survey { Survey }

pub data NewDate { zone_id: Text, day: Day }

// How many more finds the best order would save, with the new date than without.
pub spec fn gain_of(site: Survey, crew: Crew, moved: NewDate) -> Int {
  most_at(site, crew, moved) - most_at(site, crew, none)
}

// The same for a date that's this many days after `arrival`.
pub spec fn delay_gain(
  site: Survey,
  crew: Crew,
  zone_id: Str,
  arrival: Date,
  days: ExtraDays,
) -> Int {
  gain_of(site, crew, NewDate { zone_id, day: arrival.day_number() + days })
}

// Whether these are the gains of each delay, from 1 day on.
pub spec fn are_true_gains(
  site: Survey,
  crew: Crew,
  zone_id: Str,
  arrival: Date,
  gains: [Int],
) -> Bool {
  gains.size <= max_extra_days
    and every i, gain in gains { gain == delay_gain(site, crew, zone_id, arrival, i + 1) }
}

// Whether this delay saves `gain` more finds, and no shorter one saves any.
pub spec fn is_shortest_delay(
  site: Survey,
  crew: Crew,
  zone_id: Str,
  arrival: Date,
  days: Int,
  gain: Int,
) -> Bool {
  1 <= days <= max_extra_days
    and 0 < gain == delay_gain(site, crew, zone_id, arrival, days)
    and every fewer in 1..days { delay_gain(site, crew, zone_id, arrival, fewer) <= 0 }
}

// A find that has been lifted isn't counted, since no date can help it or harm it.
pub spec fn most_at(site: Survey, crew: Crew, moved: NewDate?) -> Int {
  started_in_time(site, moved) + most_on_time(waiting_jobs(site, crew, moved))
}

pub spec fn deadline(site: Survey, find: Find, moved: NewDate?) -> Day {
  if moved is some(date) and date.zone_id == find.zone_id { return date.day }
  zone = site.zones.get(find.zone_id) else return 0
  zone.arrival.day_number()
}

pub spec fn started_in_time(site: Survey, moved: NewDate?) -> Int {
  site.finds.values().count(find => {
    find.stage is :started(_) and site.ends_before(find, deadline(site, find, moved))
  })
}

// This includes the finds that the machines have reached, which have no room.
pub spec fn waiting_jobs(site: Survey, crew: Crew, moved: NewDate?) -> [Job] {
  site.finds.entry_list().filter(it => it.value.stage is :waiting).map(it => {
    crew.job_for(Task {
      id: it.key,
      days: it.value.days,
      deadline: deadline(site, it.value, moved),
    })
  })
}

// A later date never saves fewer finds.
pub proof fn later_saves_no_fewer(site: Survey, crew: Crew, sooner: NewDate?, later: NewDate?) {
  require every _, find in site.finds {
    deadline(site, find, sooner) <= deadline(site, find, later)
  }

  claim most_at(site, crew, sooner) <= most_at(site, crew, later)

  prove every find in site.finds.values() {
    if site.ends_before(find, deadline(site, find, sooner)) {
      site.ends_before(find, deadline(site, find, later))
    }
  }

  most_saved.more_room_saves_no_fewer(
    waiting_jobs(site, crew, later),
    waiting_jobs(site, crew, sooner),
  )
}

pub proof fn longer_gains_no_less(site: Survey, crew: Crew, zone_id: Str, arrival: Date) {
  claim every days: ExtraDays {
    every fewer in 1..days {
      delay_gain(site, crew, zone_id, arrival, fewer)
        <= delay_gain(site, crew, zone_id, arrival, days)
    }
  } by {
    spec sooner = NewDate { zone_id, day: arrival.day_number() + fewer }
    later_saves_no_fewer(site, crew, sooner, NewDate { zone_id, day: arrival.day_number() + days })
  }
}

// Ordering the queue is enough, since the finds that it leaves out can't be saved.
pub proof fn queue_is_enough(site: Survey, crew: Crew, queue: [Task]) {
  require site.is_workable(queue) and site.is_complete(queue)
  require crew.free_from >= site.today.day_number()
  require every _, find in site.finds { site.zones.has(find.zone_id) }
  claim most_at(site, crew, none)
    == site.started_in_time() + most_on_time(queue.map(task => crew.job_for(task)))

  spec all = waiting_jobs(site, crew, none)
  spec queued = queue.map(task => crew.job_for(task))
  spec (a, b) = (all.filter(job => job.room > 0), queued.filter(job => job.room > 0))
  prove all.all_distinct(job => job.task.id) and queued.all_distinct(job => job.task.id)
  prove every job in all {
    if job.room > 0 { site.is_task(job.task) }
  }

  prove every job in all {
    if job.room > 0 { queued.has(job) }
  }

  prove every job in queued { all.has(job) }
  same_jobs_once_each(a, b)
  most_saved.hopeless_jobs_are_ignored(all)
  most_saved.hopeless_jobs_are_ignored(queued)
  most_saved.listing_is_ignored(a, b)
  started_are_as_shown(site)
}

proof fn same_jobs_once_each(a: [Job], b: [Job]) {
  require a.all_distinct(job => job.task.id) and b.all_distinct(job => job.task.id)
  require (every job in a { b.has(job) }) and every job in b { a.has(job) }
  claim is_permutation(a, b)
}

proof fn started_are_as_shown(site: Survey) {
  require every _, find in site.finds { site.zones.has(find.zone_id) }
  claim started_in_time(site, none) == site.started_in_time()
}
