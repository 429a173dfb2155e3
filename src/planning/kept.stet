// Which of the listed finds the best order saves, and how much time they leave for others.
import ./jobs { Job, days_due_within, fits, is_among, total_days }

// Going down the list, a job is kept if it can be saved together with all those kept above it.
pub spec fn kept_of(listed: [Job]) -> [Job] {
  claim fits(result) and is_among(result, listed)

  last = listed.last() else return []
  above = kept_of(listed[..listed.size - 1])
  if fits(above + [last]) { above + [last] } else { above }
}

pub fn keep(listed: [Job]) -> List<Job> {
  claim result == kept_of(listed)

  var kept = List<Job>(), by_deadline = List<Job>()
  for at, job in listed {
    invariant kept == kept_of(listed[..at])

    if job.task.days > room_beside(by_deadline, job.room) { continue }
    kept.push(job)
    by_deadline.push(job)
    by_deadline.sort_by(it => it.room)
  }

  kept
}

pub spec fn is_by_deadline(order: [Job]) -> Bool {
  every i in 0..order.size {
    every j in 0..i { order[j].room <= order[i].room }
  }
}

// Whether this many more days of work can be due within `room`, with no kept job made late.
pub spec fn leaves_time(kept: [Job], room: Int, days: Int) -> Bool {
  every later: Int {
    if later >= room { days + days_due_within(kept, later) <= later }
  }
}

// The most days of other work that can be due within `room`. A kept job that's due later takes some
// of them too, if it has to be begun by then.
pub fn room_beside(kept: [Job], room: Int) -> Int {
  proved require is_by_deadline(kept)
  claim leaves_time(kept, room, result) and not leaves_time(kept, room, result + 1)

  var left = room, elapsed = 0
  for job in kept {
    elapsed += job.task.days
    left = min(left, max(room, job.room) - elapsed)
  }

  left
}
