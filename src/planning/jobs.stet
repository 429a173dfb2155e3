// The scheduling problem with the calendar taken out, so that all of its numbers are working days.

import ./calendar { Day }

// A find that's waiting. It takes `days` of work, and the machines reach it on the day `deadline`.
pub data Task { id: Text, days: Int, deadline: Day } where days >= 1

// `room` is how many working days the crew has before the task's deadline.
pub data Job { task: Task, room: Int } where room >= 0

pub spec fn total_days(jobs: [Job]) -> Int { jobs.sum(job => job.task.days) }

// The jobs that end in time, if all are done one after another in this order.
pub spec fn on_time(order: [Job]) -> [Job] {
  claim result.size <= order.size

  last = order.last() else return []
  earlier = on_time(order[..order.size - 1])
  if total_days(order) <= last.room { earlier + [last] } else { earlier }
}

pub fn saved_by(order: [Job]) -> List<Job> {
  claim result == on_time(order)

  var saved = List<Job>(), elapsed = 0
  for at, job in order {
    invariant elapsed == total_days(order[..at]) and saved == on_time(order[..at])

    elapsed += job.task.days
    if elapsed <= job.room { saved.push(job) }
  }

  saved
}
