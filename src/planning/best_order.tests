import ./jobs { Task, others_than, saved_by }
import ./kept { keep }

// Small numbers make ties and tight fits common.
pub type Small = Int where 0 <= it <= 11
pub type FewJobs = List<(Small, Small)> where it.size <= 6

pub fn jobs_of(days_and_room: [(Int, Int)]) -> List<Job> {
  List.filled_by(days_and_room.size, i => {
    (days, room) = days_and_room[i]
    Job { task: Task { id: "{i}", days, deadline: room }, room }
  })
}

pub fn drawn_jobs(drawn: FewJobs) -> List<Job> {
  jobs_of(drawn.map(((days, room)) => (days % 5 + 1, Int(room))))
}

pub fn ids(order: [Job]) -> Text { order.map(job => job.task.id).join(" ") }

pub fn every_order(all: [Job]) -> List<List<Job>> {
  if all.is_empty() { return [[]] }
  var orders = List<List<Job>>()
  for at in 0..all.size {
    var rest: List<Job> = all
    first: List<Job> = [rest.remove(at)]
    for tail in every_order(rest) { orders.push(first + tail) }
  }

  orders
}

test "it saves as many as trying every order does" (drawn: FewJobs) {
  all = drawn_jobs(drawn)
  expect saved_by(best_order(all)).size == every_order(all).map(it => saved_by(it).size).max()
}

test "it saves the kept finds, and as many as any order that does" (drawn: FewJobs, listed: Small) {
  all = drawn_jobs(drawn)
  kept = keep(all[..listed % (all.size + 1)])
  saved = saved_by(best_order(others_than(all, kept), kept))
  rivals = every_order(all).map(it => saved_by(it)).filter(it => kept.all(job => it.has(job)))
  expect kept.all(job => saved.has(job)) and saved.size == rivals.map(it => it.size).max()
}

test "a kept find needn't go first" {
  all = jobs_of([(6, 8), (2, 3), (1, 3), (1, 3)])
  expect ids(best_order(all[1..], kept: all[..1])) == "2 3 0 1"
}

test "it gives up one long find for two short ones, where the earliest date first would not" {
  expect ids(best_order(jobs_of([(4, 4), (2, 5), (2, 5)]))) == "1 2 0"
}

test "of two finds that are alike, it keeps the one that the leader put first" {
  expect ids(best_order(jobs_of([(3, 4), (3, 4)]))) == "0 1"
}
