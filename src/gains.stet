// How many more finds a delay would save, and whether it rescues a listed one. This agrees with
// what_if.stet's lists, but is quick enough to try every length of delay for every zone.
import time { Date }
import ./planning/best_order { best_count }
import ./planning/calendar { Day, later }
import ./planning/forecast { Crew }
import ./planning/jobs { Job, Task }
import ./planning/kept { keep }
import ./planning/most_saved { most_with }
import ./state { ExtraDays, Find }
import ./survey { Survey, waiting_among }
import ./true_gain {
  NewDate, are_rescuing_delays, are_true_gains, deadline, delay_gain, delay_rescues,
  is_shortest_delay, is_saved_at, kept_at, listed_jobs, unlisted_jobs, most_at, rescues_listed,
  started_in_time,
}

// Unlisted finds are only counted, so their jobs go without ids, which makes them quick to copy.
data Pending { zone_id: Text, job: Job }

// A find that the crew is on, and the last day of its work.
data Underway { zone_id: Text, last: Day, deadline: Day, is_listed: Bool }

// What doesn't depend on the delay. `listed` and `unlisted` are the waiting finds, including those
// that the machines have reached, which have no room until their date is moved.
pub type Gains {
  pub readonly site: ProofOnly<Survey>,
  pub readonly crew: Crew,
  listed: List<Pending>,
  unlisted: List<Pending>,
  started: List<Underway>,
  kept: List<Job>,
  baseline: Int,
}
  claim are_listed(@listed, @site, @crew) and are_unlisted(@unlisted, @site, @crew)
  claim are_started(@started, @site)
  claim @kept == kept_at(@site, @crew, none) and @baseline == most_at(@site, @crew, none)

spec fn are_listed(listed: [Pending], site: Survey, crew: Crew) -> Bool {
  listed == site.listed_finds().map(it => as_pending(site, crew, it.0, it.1))
}

spec fn are_unlisted(unlisted: [Pending], site: Survey, crew: Crew) -> Bool {
  unlisted
    == site.finds.entry_list()
      .filter(it => it.value.stage is :waiting and not site.must_save.has(it.key))
      .map(it => as_pending(site, crew, "", it.value))
}

spec fn as_pending(site: Survey, crew: Crew, id: Text, find: Find) -> Pending {
  job = crew.job_for(Task { id, days: find.days, deadline: deadline(site, find, none) })
  Pending { zone_id: find.zone_id, job }
}

spec fn are_started(started: [Underway], site: Survey) -> Bool {
  every moved: NewDate? {
    started.count(find => find.is_in_time(moved)) == started_in_time(site, moved)
      and started.any(find => find.is_listed_rescue(moved))
        == site.finds.entry_list().any(it => is_started_rescue(site, moved, it.key, it.value))
  }
}

spec fn is_started_rescue(site: Survey, moved: NewDate?, id: Text, find: Find) -> Bool {
  site.must_save.has(id)
    and find.stage is :started(_)
    and site.ends_before(find, deadline(site, find, moved))
    and not site.ends_before(find, deadline(site, find, none))
}

fn Underway.is_listed_rescue(self, moved: NewDate?) -> Bool {
  @is_listed and @is_in_time(moved) and not @is_in_time(none)
}

fn Underway.is_in_time(self, moved: NewDate?) -> Bool {
  @last < if moved is some(date) and date.zone_id == @zone_id { date.day } else { @deadline }
}

pub fn Gains.new(site: Survey) -> Gains {
  claim identical(result.site, site) and identical(result.crew, site.crew())

  crew = site.crew()
  (listed, unlisted, started) = (listed_in(site, crew), unlisted_in(site, crew), underway(site))
  kept = keep(listed.map(find => find.job))
  jobs = unlisted.map(find => find.job)
  prove listed.map(find => find.job) == listed_jobs(site, crew, none)
  proof ids_are_ignored(kept, jobs, unlisted_jobs(site, crew, none))
  baseline = best_count(jobs, kept) + started.count(find => find.is_in_time(none))
  Gains { site: proof_only(site), crew, listed, unlisted, started, kept, baseline }
}

fn listed_in(site: Survey, crew: Crew) -> List<Pending> {
  claim are_listed(result, site, crew)

  var listed = List<Pending>()
  for at, id in site.must_save {
    invariant listed == waiting_among(site.finds, site.must_save[..at])
      .map(it => as_pending(site, crew, it.0, it.1))

    find = site.finds.get(id) else panic("every listed find exists")
    if find.stage is :waiting { listed.push(pending(site, crew, id, find)) }
  }

  listed
}

fn unlisted_in(site: Survey, crew: Crew) -> List<Pending> {
  claim are_unlisted(result, site, crew)

  var unlisted = List<Pending>()
  for id, find in site.finds {
    if find.stage is :waiting and not site.must_save.has(id) {
      unlisted.push(pending(site, crew, "", find))
    }
  }

  unlisted
}

fn pending(site: Survey, crew: Crew, id: Text, find: Find) -> Pending {
  claim result == as_pending(site, crew, id, find)

  task = Task { id, days: find.days, deadline: site.zone_of(find).arrival.day_number() }
  room = crew.calendar.count_working_days(crew.free_from, task.deadline)
  Pending { zone_id: find.zone_id, job: Job { task, room } }
}

fn underway(site: Survey) -> List<Underway> {
  claim are_started(result, site)

  var started = List<Underway>()
  spec all = site.finds.entry_list()
  spec var at = 0
  for id, find in site.finds {
    invariant 0 <= at <= all.size and _rest.entry_list() == all[at..]
    invariant every moved: NewDate? {
      started.count(it => it.is_in_time(moved)) == all[..at].count(it => {
        it.value.stage is :started(_)
          and site.ends_before(it.value, deadline(site, it.value, moved))
      })
    }

    invariant every moved: NewDate? {
      started.any(it => it.is_listed_rescue(moved))
        == all[..at].any(it => is_started_rescue(site, moved, it.key, it.value))
    }

    spec at += 1
    :started(since) = find.stage else continue
    last = site.work_in_hand(since, find.days).last
    arrival = site.zone_of(find).arrival
    started.push(Underway {
      zone_id: find.zone_id,
      last,
      deadline: arrival.day_number(),
      is_listed: site.must_save.has(id),
    })
  }

  started
}

// One for each delay from 1 day up to `max_days`. `arrival` is the zone's present date.
pub fn Gains.of_each_delay(self, zone_id: Str, arrival: Date, max_days: ExtraDays) -> List<Int> {
  claim result.size == max_days and are_true_gains(@site, @crew, zone_id, arrival, result)

  List.filled_by(max_days, i => @of_delay(zone_id, arrival, i + 1))
}

// The fewest days that save anything more, and how many more they save. It's only for a zone where
// no delay rescues a listed find, since one that does may cost others.
pub fn Gains.of_shortest_delay(
  self,
  zone_id: Str,
  arrival: Date,
  max_days: ExtraDays,
) -> (Int, Int)? {
  proved require @site.zones.get(zone_id)?.arrival == arrival
  proved require every days in 1..=max_days {
    not delay_rescues(@site, @crew, zone_id, arrival, days)
  }

  claim (result is none)
    == every days in 1..=max_days { delay_gain(@site, @crew, zone_id, arrival, days) <= 0 }
  claim if result is some((days, gain)) {
    days <= max_days and is_shortest_delay(@site, @crew, zone_id, arrival, days, gain)
  }

  proof true_gain.longer_gains_no_less(@site, @crew, zone_id, arrival, max_days)
  if @of_delay(zone_id, arrival, max_days) <= 0 { return none }

  // The same finds are kept throughout, so a longer delay never saves fewer, and this can search by
  // halves.
  days = Int(max_days).partition_point(i => @of_delay(zone_id, arrival, i + 1) <= 0) + 1
  prove if days > 1 { delay_gain(@site, @crew, zone_id, arrival, days - 1) <= 0 }
  (days, @of_delay(zone_id, arrival, days))
}

fn Gains.of_delay(self, zone_id: Str, arrival: Date, days: ExtraDays) -> Int {
  claim result == delay_gain(@site, @crew, zone_id, arrival, days)

  moved = NewDate { zone_id, day: later(arrival, days).day_number() }
  room = @crew.calendar.count_working_days(@crew.free_from, moved.day)
  kept = @kept_after(moved, room)
  jobs = after_move(@unlisted, moved, room)
  proof ids_are_ignored(kept, jobs, unlisted_jobs(@site, @crew, moved))
  best_count(jobs, kept) + @started.count(find => find.is_in_time(moved)) - @baseline
}

// The delays of up to `max_days` that rescue a listed find, with the shortest first.
pub fn Gains.rescuing_delays(self, zone_id: Str, arrival: Date, max_days: ExtraDays) -> List<Int> {
  claim are_rescuing_delays(@site, @crew, zone_id, arrival, max_days, result)

  var delays = List<Int>()
  for days in 1..=max_days {
    if @rescues(NewDate { zone_id, day: later(arrival, days).day_number() }) { delays.push(days) }
  }

  delays
}

fn Gains.rescues(self, moved: NewDate) -> Bool {
  claim result == rescues_listed(@site, @crew, moved)

  proof rescue_is_started_or_kept(@site, @crew, moved)
  if @started.any(find => find.is_listed_rescue(moved)) { return true }

  // Most zones have no listed find, and their dates can't change which are kept.
  if not @listed.any(find => find.zone_id == moved.zone_id) {
    prove listed_jobs(@site, @crew, moved) == listed_jobs(@site, @crew, none)
    return false
  }

  room = @crew.calendar.count_working_days(@crew.free_from, moved.day)
  @kept_after(moved, room).any(job => not @kept.any(it => it.task.id == job.task.id))
}

fn Gains.kept_after(self, moved: NewDate, room: Size) -> List<Job> {
  proved require room == @crew.calendar.working_days(@crew.free_from, moved.day)
  claim result == kept_at(@site, @crew, moved)

  jobs = after_move(@listed, moved, room)
  prove jobs == listed_jobs(@site, @crew, moved)
  keep(jobs)
}

fn after_move(finds: [Pending], moved: NewDate, room: Size) -> List<Job> {
  finds.map(it => if it.zone_id == moved.zone_id {
    Job { task: Task { ..it.job.task, deadline: moved.day }, room }
  } else {
    it.job
  })
}

proof fn rescue_is_started_or_kept(site: Survey, crew: Crew, moved: NewDate) {
  spec (now, was) = (kept_at(site, crew, moved), kept_at(site, crew, none))
  claim rescues_listed(site, crew, moved)
    == (site.finds.entry_list().any(it => is_started_rescue(site, moved, it.key, it.value))
      or now.any(job => not was.any(it => it.task.id == job.task.id)))

  true_gain.kept_are_waiting(site, crew, moved)
  prove every job in now { is_saved_at(site, crew, moved, job.task.id) }
}

proof fn ids_are_ignored(held: [Job], jobs: [Job], others: [Job]) {
  require jobs.size == others.size and every i, job in jobs {
    job.task.days == others[i].task.days and job.room == others[i].room
  }

  claim most_with(held, jobs) == most_with(held, others)

  most_saved.more_room_saves_no_fewer(held, held, jobs, others)
  most_saved.more_room_saves_no_fewer(held, held, others, jobs)
}
