// The calendars, tasks and jobs that this folder's tests are made of.
import time { Date }
import ./calendar { Calendar }
import ./forecast { Crew }
import ./jobs { Job, Task }

// A day's number, as the planning counts them. March 1, 2027 is a Monday.
pub fn day_of_march(day: Int) -> Int { (Date.of(2027, 3, 1) else never).day_number() + day - 1 }

pub fn weekdays_only() -> Calendar { Calendar { weekdays: [1, 2, 3, 4, 5] } }

pub fn task(id: Str, days: Int, deadline: Int) -> Task {
  Task { id, days, deadline: day_of_march(deadline) }
}

pub fn crew_free_on(day: Int) -> Crew {
  Crew { calendar: weekdays_only(), free_from: day_of_march(day) }
}

// Small numbers make ties and tight fits common.
pub type Small = Int where 0 <= it <= 11
pub type FewJobs = List<(Small, Small)> where it.size <= 6

pub fn jobs_of(days_and_room: [(Int, Int)]) -> List<Job> {
  List.filled_by(days_and_room.size, i => {
    (days, room) = days_and_room[i]
    Job { task: Task { id: "{i}", days, deadline: room }, room }
  })
}

pub fn drawn_jobs(drawn: FewJobs) -> List<Job> {
  jobs_of(drawn.map(((days, room)) => (days % 5 + 1, Int(room))))
}

pub fn ids(order: [Job]) -> Text { order.map(job => job.task.id).join(" ") }

pub fn every_order(all: [Job]) -> List<List<Job>> {
  if all.is_empty() { return [[]] }
  var orders = List<List<Job>>()
  for at in 0..all.size {
    var rest: List<Job> = all
    first: List<Job> = [rest.remove(at)]
    for tail in every_order(rest) { orders.push(first + tail) }
  }

  orders
}
