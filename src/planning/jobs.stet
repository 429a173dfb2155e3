// The scheduling problem with the calendar taken out. It goes by `days` and `room`, which count
// working days. A task's `deadline` is a date, from which forecast.stet works out its room.

import ./calendar { Day }

// A find that's waiting. It takes `days` of work, and the machines reach it on the day `deadline`.
pub data Task { id: Text, days: Int, deadline: Day } where days >= 1

// `room` is how many working days the crew has before the task's deadline.
pub data Job { task: Task, room: Int } where room >= 0

pub spec fn total_days(jobs: [Job]) -> Int { jobs.sum(job => job.task.days) }

pub spec fn days_due_within(jobs: [Job], room: Int) -> Int {
  jobs.sum(job => if job.room <= room { job.task.days } else { 0 })
}

// Whether no deadline has more work due than there's room for. The lemmas below prove that this is
// just when some order saves them all.
pub spec fn fits(jobs: [Job]) -> Bool {
  every room: Int {
    if room >= 0 { days_due_within(jobs, room) <= room }
  }
}

pub spec fn is_among(chosen: [Job], all: [Job]) -> Bool {
  every job: Job { chosen.count_of(job) <= all.count_of(job) }
}

pub spec fn apart_from(all: [Job], chosen: [Job]) -> [Job] {
  claim if is_among(chosen, all) { is_permutation(chosen + result, all) }

  last = chosen.last() else return all
  rest = apart_from(all, chosen[..chosen.size - 1])
  if rest.find(last) is some(at) { rest.without(at) } else { rest }
}

pub fn others_than(all: [Job], chosen: [Job]) -> List<Job> {
  claim result == apart_from(all, chosen)

  var rest: List<Job> = all
  for done, job in chosen {
    invariant rest == apart_from(all, chosen[..done])

    if rest.find(job) is some(at) { _ = rest.remove(at) }
  }

  rest
}

// The days that the crew spends on an order. It passes over a job that wouldn't end in time.
pub spec fn days_spent(order: [Job]) -> Int {
  claim 0 <= result <= total_days(order)

  last = order.last() else return 0
  earlier = days_spent(order[..order.size - 1])
  if earlier + last.task.days <= last.room { earlier + last.task.days } else { earlier }
}

// The jobs that end in time, if the crew follows this order.
pub spec fn saved_in(order: [Job]) -> [Job] {
  claim result.size <= order.size

  last = order.last() else return []
  earlier = order[..order.size - 1]
  is_in_time = days_spent(earlier) + last.task.days <= last.room
  if is_in_time { saved_in(earlier) + [last] } else { saved_in(earlier) }
}

// Whether this order saves every required job, and no other that does so saves more.
pub spec fn is_best(order: [Job], required: [Job]) -> Bool {
  is_among(required, saved_in(order)) and every rival: [Job] {
    if is_permutation(rival, order) and is_among(required, saved_in(rival)) {
      saved_in(rival).size <= saved_in(order).size
    }
  }
}

pub fn saved_by(order: [Job]) -> List<Job> {
  claim result == saved_in(order)

  var saved = List<Job>(), elapsed = 0
  for at, job in order {
    invariant elapsed == days_spent(order[..at]) and saved == saved_in(order[..at])

    if elapsed + job.task.days > job.room { continue }
    elapsed += job.task.days
    saved.push(job)
  }

  saved
}

// ## What fits is just what some order saves

pub spec fn is_by_deadline(order: [Job]) -> Bool {
  every i in 0..order.size {
    every j in 0..i { order[j].room <= order[i].room }
  }
}

pub proof fn what_is_saved_fits(order: [Job]) {
  claim is_among(saved_in(order), order) and fits(saved_in(order))
  claim every room: Int { days_due_within(saved_in(order), room) <= days_spent(order) }

  if not order.is_empty() { what_is_saved_fits(order[..order.size - 1]) }
}

pub proof fn what_fits_is_saved(first: [Job], rest: [Job]) {
  require is_by_deadline(first) and fits(first)
  claim is_among(first, saved_in(first + rest)) and saved_in(first + rest).size >= first.size
  decreases rest.size

  if rest.is_empty() {
    all_are_in_time(first)
  } else {
    what_fits_is_saved(first, rest[..rest.size - 1])
  }
}

proof fn all_are_in_time(order: [Job]) {
  require is_by_deadline(order) and fits(order)
  claim saved_in(order) == order and days_spent(order) == total_days(order)

  if order.last() is some(last) {
    all_are_in_time(order[..order.size - 1])
    prove total_days(order) == days_due_within(order, last.room)
  }
}

pub proof fn fewer_jobs_fit(chosen: [Job], all: [Job]) {
  require is_among(chosen, all) and fits(all)
  claim fits(chosen)

  prove fits(chosen + apart_from(all, chosen))
}

pub proof fn fitting_job_has_room(all: [Job], job: Job) {
  require fits(all) and all.has(job)
  claim job.task.days <= job.room

  prove job.task.days <= days_due_within(all, job.room)
}
