// Which of the listed finds the best order saves, and how much time they leave for others.
import ./jobs { Job, days_due_within, fits, is_among, is_by_deadline, saved_in, total_days }

// Going down the list, a job is kept if it can be saved together with all those kept above it.
pub spec fn kept_of(listed: [Job]) -> [Job] {
  claim fits(result) and is_among(result, listed)

  last = listed.last() else return []
  above = kept_of(listed[..listed.size - 1])
  if fits(above + [last]) { above + [last] } else { above }
}

pub fn keep(listed: [Job]) -> List<Job> {
  claim result == kept_of(listed)

  var kept = List<Job>(), by_deadline = List<Job>()
  for at, job in listed {
    invariant kept == kept_of(listed[..at])
    invariant is_permutation(by_deadline, kept) and is_by_deadline(by_deadline)

    proof fits_if_time_is_left(by_deadline, job)
    prove fits(kept + [job]) == fits(by_deadline + [job])
    if job.task.days > room_beside(by_deadline, job.room) { continue }
    kept.push(job)
    by_deadline.push(job)
    by_deadline.sort_by(it => it.room)
  }

  kept
}

pub fn fits_beside(required: [Job], job: Job) -> Bool {
  proved require fits(required)
  claim result == fits(required + [job])

  by_deadline = required.sorted_by(it => it.room)
  proof fits_if_time_is_left(by_deadline, job)
  prove fits(required + [job]) == fits(by_deadline + [job])
  job.task.days <= room_beside(by_deadline, job.room)
}

// Whether this many more days of work can be due within `room`, with no required job made late.
pub spec fn leaves_time(required: [Job], room: Int, days: Int) -> Bool {
  every later: Int {
    if later >= room { days + days_due_within(required, later) <= later }
  }
}

// The most days of other work that can be due within `room`. A required job that's due later takes
// some of them too, if it has to be begun by then.
pub fn room_beside(required: [Job], room: Int) -> Int {
  proved require is_by_deadline(required)
  claim leaves_time(required, room, result) and not leaves_time(required, room, result + 1)

  var left = room, elapsed = 0
  spec var tightest = room
  for at, job in required {
    invariant elapsed == total_days(required[..at]) and leaves_time(required[..at], room, left)
    invariant room <= tightest <= Int.max_value()
    invariant left + days_due_within(required[..at], tightest) >= tightest

    elapsed += job.task.days
    prove every later: Int {
      if later >= job.room { days_due_within(required[..at + 1], later) == elapsed }
    }

    spec tightest = if max(room, job.room) - elapsed < left {
      max(room, job.room)
    } else {
      tightest
    }

    left = min(left, max(room, job.room) - elapsed)
  }

  left
}

proof fn fits_if_time_is_left(required: [Job], job: Job) {
  require fits(required)
  claim fits(required + [job]) == leaves_time(required, job.room, job.task.days)
}

// ## What an order that saves the kept jobs does with the rest of the list

pub proof fn no_other_fits(listed: [Job]) {
  claim every job in listed {
    kept_of(listed).has(job) or not fits(kept_of(listed) + [job])
  }

  if not listed.is_empty() { no_other_fits(listed[..listed.size - 1]) }
}

pub proof fn saves_just_the_kept(order: [Job], listed: [Job]) {
  require is_among(kept_of(listed), saved_in(order))
  claim every job in listed { saved_in(order).has(job) == kept_of(listed).has(job) } by {
    no_other_fits(listed)
    jobs.what_is_saved_fits(order)
    if saved_in(order).has(job) and not kept_of(listed).has(job) {
      jobs.fewer_jobs_fit(kept_of(listed) + [job], saved_in(order))
    }
  }
}

// Whether this order only ever gives up a listed job for one that's above it. This is the rule from
// the leader's side, and doesn't depend on what's kept.
pub spec fn respects_list(order: [Job], listed: [Job]) -> Bool {
  every rival: [Job] {
    every i in 0..listed.size {
      gives_way_fairly(saved_in(order), saved_in(rival), listed, i)
    }
  }
}

// The same, but only against the orders that save as many as this one.
pub spec fn respects_list_for_its_total(order: [Job], listed: [Job]) -> Bool {
  every rival: [Job] {
    if is_permutation(rival, order) and saved_in(rival).size >= saved_in(order).size {
      every i in 0..listed.size {
        gives_way_fairly(saved_in(order), saved_in(rival), listed, i)
      }
    }
  }
}

pub spec fn gives_way_fairly(saved: [Job], rival: [Job], listed: [Job], at: Int) -> Bool {
  require 0 <= at < listed.size

  saved.has(listed[at])
    or not rival.has(listed[at])
    or any above in listed[..at] { saved.has(above) and not rival.has(above) }
}

pub proof fn keeping_respects_list(order: [Job], listed: [Job]) {
  require listed.all_distinct(job => job.task.id) and is_among(kept_of(listed), saved_in(order))
  claim respects_list(order, listed)

  prove every rival: [Job] {
    every i in 0..listed.size {
      gives_way_fairly(saved_in(order), saved_in(rival), listed, i)
    }
  } by {
    jobs.what_is_saved_fits(rival)
    only_gives_way_to_higher(saved_in(order), saved_in(rival), listed, i)
  }
}

proof fn only_gives_way_to_higher(saved: [Job], rival: [Job], listed: [Job], at: Int) {
  require listed.all_distinct(job => job.task.id) and 0 <= at < listed.size
  require is_among(kept_of(listed), saved) and fits(rival)
  claim gives_way_fairly(saved, rival, listed, at)

  spec above = kept_of(listed[..at])
  stay_kept(listed, at)
  stay_kept(listed, at + 1)
  if rival.has(listed[at]) and above.all(job => rival.has(job)) {
    prove is_among(above + [listed[at]], listed[..at + 1])
    distinct_are_among(above + [listed[at]], listed, rival)
    jobs.fewer_jobs_fit(above + [listed[at]], rival)
  }
}

proof fn stay_kept(listed: [Job], count: Int) {
  require 0 <= count <= listed.size
  claim is_among(kept_of(listed[..count]), kept_of(listed))

  if count < listed.size { stay_kept(listed[..listed.size - 1], count) }
}

pub proof fn distinct_are_among(chosen: [Job], listed: [Job], all: [Job]) {
  require listed.all_distinct(job => job.task.id) and is_among(chosen, listed)
  require every job in chosen { all.has(job) }
  claim is_among(chosen, all)

  prove every job: Job { listed.count_of(job) <= 1 }
}
