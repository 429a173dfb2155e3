// How many more finds a delay would save. This gives the counts that what_if.stet's lists add up
// to, but is quick enough to try every length of delay for every zone.
import time { Date }
import ./planning/best_order { best_order }
import ./planning/calendar { Day }
import ./planning/forecast { Crew }
import ./planning/jobs { Job, Task, saved_by }
import ./planning/most_saved { most_on_time }
import ./state { ExtraDays, Find }
import ./survey { Survey }
import ./true_gain {
  NewDate, are_true_gains, deadline, delay_gain, is_shortest_delay, most_at, started_in_time,
  waiting_jobs,
}
import ./what_if { later }

// Only the count matters, so the jobs go without ids, which makes them quick to copy.
data Pending { zone_id: Text, job: Job }

// A find that the crew is on, and the last day of its work.
data Underway { zone_id: Text, last: Day, deadline: Day }

// What doesn't depend on the delay. `waiting` includes the finds that the machines have reached,
// which have no room until their date is moved.
pub type Gains {
  pub readonly site: ProofOnly<Survey>,
  pub readonly crew: Crew,
  waiting: List<Pending>,
  started: List<Underway>,
  baseline: Int,
}
  claim are_waiting(@waiting, @site, @crew) and are_started(@started, @site)
  claim @baseline == most_at(@site, @crew, none)

spec fn are_waiting(waiting: [Pending], site: Survey, crew: Crew) -> Bool {
  waiting == site.finds.entry_list().filter(it => it.value.stage is :waiting).map(it => Pending {
    zone_id: it.value.zone_id,
    job: crew.job_for(Task {
      id: "",
      days: it.value.days,
      deadline: deadline(site, it.value, none),
    }),
  })
}

spec fn are_started(started: [Underway], site: Survey) -> Bool {
  every moved: NewDate? {
    started.count(find => find.is_in_time(moved)) == started_in_time(site, moved)
  }
}

fn Underway.is_in_time(self, moved: NewDate?) -> Bool {
  @last < if moved is some(date) and date.zone_id == @zone_id { date.day } else { @deadline }
}

pub fn Gains.new(site: Survey) -> Gains {
  claim identical(result.site, site) and identical(result.crew, site.crew())

  crew = site.crew()
  (waiting, started) = (pending(site, crew), underway(site))
  jobs = waiting.map(find => find.job)
  proof ids_are_ignored(jobs, waiting_jobs(site, crew, none))
  baseline = saved_by(best_order(jobs)).size + started.count(find => find.is_in_time(none))
  Gains { site: proof_only(site), crew, waiting, started, baseline }
}

fn pending(site: Survey, crew: Crew) -> List<Pending> {
  claim are_waiting(result, site, crew)

  var waiting = List<Pending>()
  for _, find in site.finds {
    if find.stage is not :waiting { continue }
    task = Task { id: "", days: find.days, deadline: site.zone_of(find).arrival.day_number() }
    room = crew.calendar.count_working_days(crew.free_from, task.deadline)
    waiting.push(Pending { zone_id: find.zone_id, job: Job { task, room } })
  }

  waiting
}

fn underway(site: Survey) -> List<Underway> {
  claim are_started(result, site)

  var started = List<Underway>()
  finds = site.finds.values()
  for at, find in finds {
    invariant every moved: NewDate? {
      started.count(it => it.is_in_time(moved)) == finds[..at].count(it => {
        it.stage is :started(_) and site.ends_before(it, deadline(site, it, moved))
      })
    }

    :started(since) = find.stage else continue
    last = site.work_in_hand(since, find.days).last
    arrival = site.zone_of(find).arrival
    started.push(Underway { zone_id: find.zone_id, last, deadline: arrival.day_number() })
  }

  started
}

// One for each delay from 1 day up to `max_days`. `arrival` is the zone's present date.
pub fn Gains.of_each_delay(self, zone_id: Str, arrival: Date, max_days: ExtraDays) -> List<Int> {
  claim result.size == max_days and are_true_gains(@site, @crew, zone_id, arrival, result)

  List.filled_by(max_days, i => @of_delay(zone_id, arrival, i + 1))
}

// The fewest days that save anything more, and how many more they save.
pub fn Gains.of_shortest_delay(
  self,
  zone_id: Str,
  arrival: Date,
  max_days: ExtraDays,
) -> (Int, Int)? {
  claim (result is none)
    == every days in 1..=max_days { delay_gain(@site, @crew, zone_id, arrival, days) <= 0 }
  claim if result is some((days, gain)) {
    days <= max_days and is_shortest_delay(@site, @crew, zone_id, arrival, days, gain)
  }

  proof true_gain.longer_gains_no_less(@site, @crew, zone_id, arrival)
  if @of_delay(zone_id, arrival, max_days) <= 0 { return none }

  // A longer delay never saves fewer, so this can search by halves.
  days = Int(max_days).partition_point(i => @of_delay(zone_id, arrival, i + 1) <= 0) + 1
  (days, @of_delay(zone_id, arrival, days))
}

fn Gains.of_delay(self, zone_id: Str, arrival: Date, days: ExtraDays) -> Int {
  claim result == delay_gain(@site, @crew, zone_id, arrival, days)

  moved = NewDate { zone_id, day: later(arrival, days).day_number() }
  room = @crew.calendar.count_working_days(@crew.free_from, moved.day)
  jobs = @waiting.map(it => if it.zone_id == zone_id { Job { ..it.job, room } } else { it.job })
  proof ids_are_ignored(jobs, waiting_jobs(@site, @crew, moved))
  saved_by(best_order(jobs)).size + @started.count(find => find.is_in_time(moved)) - @baseline
}

proof fn ids_are_ignored(jobs: [Job], others: [Job]) {
  require jobs.size == others.size and every i, job in jobs {
    job.task.days == others[i].task.days and job.room == others[i].room
  }

  claim most_on_time(jobs) == most_on_time(others)

  most_saved.more_room_saves_no_fewer(jobs, others)
  most_saved.more_room_saves_no_fewer(others, jobs)
}
