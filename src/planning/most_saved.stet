// The most that any order saves, defined by trying them all. Claims about delays are stated with
// this, so that they don't depend on how an order is found. Nothing here is built.
import ./jobs { Job, on_time, total_days }

pub spec fn most_on_time(jobs: [Job]) -> Int { on_time(best_tried(jobs, jobs.size)).size }

// The best of the orders that end with one of the first `count` jobs, or leave them as they are.
spec fn best_tried(jobs: [Job], count: Int) -> [Job] {
  claim is_permutation(result, jobs)
  decreases (jobs.size, max(0, count))

  if not 1 <= count <= jobs.size { return jobs }
  this = best_tried(jobs.without(count - 1), jobs.size - 1) + [jobs[count - 1]]
  other = best_tried(jobs, count - 1)
  if on_time(this).size > on_time(other).size { this } else { other }
}

// How many are saved by the best order that ends with this job.
spec fn most_ending_with(jobs: [Job], at: Int) -> Int {
  require 0 <= at < jobs.size

  most_on_time(jobs.without(at)) + Int(total_days(jobs) <= jobs[at].room)
}

proof fn tries_one_more(jobs: [Job], count: Int) {
  require 1 <= count <= jobs.size
  claim on_time(best_tried(jobs, count)).size
    == max(on_time(best_tried(jobs, count - 1)).size, most_ending_with(jobs, count - 1))

  spec this = best_tried(jobs.without(count - 1), jobs.size - 1) + [jobs[count - 1]]
  prove total_days(this) == total_days(jobs)
  prove on_time(this).size == most_ending_with(jobs, count - 1)
}

proof fn tries_each_last(jobs: [Job], count: Int, at: Int) {
  require 0 <= at < count <= jobs.size
  claim most_ending_with(jobs, at) <= on_time(best_tried(jobs, count)).size
  decreases count

  tries_one_more(jobs, count)
  if at < count - 1 { tries_each_last(jobs, count - 1, at) }
}

pub proof fn no_order_saves_more(jobs: [Job], order: [Job]) {
  require is_permutation(order, jobs)
  claim on_time(order).size <= most_on_time(jobs)
  decreases jobs.size

  if order.last() is some(last) and jobs.find(last) is some(at) {
    no_order_saves_more(jobs.without(at), order[..order.size - 1])
    tries_each_last(jobs, jobs.size, at)
  }
}

pub proof fn best_saves_the_most(jobs: [Job], best: [Job]) {
  require is_permutation(best, jobs) and every rival: [Job] {
    if is_permutation(rival, jobs) { on_time(rival).size <= on_time(best).size }
  }

  claim on_time(best).size == most_on_time(jobs)

  no_order_saves_more(jobs, best)
}

pub proof fn listing_is_ignored(jobs: [Job], others: [Job]) {
  require is_permutation(jobs, others)
  claim most_on_time(jobs) == most_on_time(others)

  no_order_saves_more(jobs, best_tried(others, others.size))
  no_order_saves_more(others, best_tried(jobs, jobs.size))
}

// ## More room

pub spec fn has_as_much_room(eased: [Job], jobs: [Job]) -> Bool {
  eased.size == jobs.size and every i, job in jobs {
    eased[i].task.days == job.task.days and eased[i].room >= job.room
  }
}

pub proof fn more_room_saves_no_fewer(eased: [Job], jobs: [Job]) {
  require has_as_much_room(eased, jobs)
  claim most_on_time(eased) >= most_on_time(jobs)

  each_try_saves_no_fewer(eased, jobs, jobs.size)
}

proof fn each_try_saves_no_fewer(eased: [Job], jobs: [Job], count: Int) {
  require has_as_much_room(eased, jobs) and 0 <= count <= jobs.size
  claim on_time(best_tried(eased, count)).size >= on_time(best_tried(jobs, count)).size
  decreases (jobs.size, count)

  same_order_saves_no_fewer(eased, jobs)
  if count > 0 {
    each_try_saves_no_fewer(eased, jobs, count - 1)
    each_try_saves_no_fewer(eased.without(count - 1), jobs.without(count - 1), jobs.size - 1)
    tries_one_more(eased, count)
    tries_one_more(jobs, count)
  }
}

proof fn same_order_saves_no_fewer(eased: [Job], jobs: [Job]) {
  require has_as_much_room(eased, jobs)
  claim total_days(eased) == total_days(jobs) and on_time(eased).size >= on_time(jobs).size

  if jobs.size > 0 {
    same_order_saves_no_fewer(eased[..jobs.size - 1], jobs[..jobs.size - 1])
  }
}

// ## Jobs with no room

pub proof fn hopeless_jobs_are_ignored(jobs: [Job]) {
  spec hopeful = jobs.filter(job => job.room > 0)
  claim most_on_time(hopeful) == most_on_time(jobs)

  spec (best, hopeless) = (best_tried(jobs, jobs.size), jobs.filter(job => job.room <= 0))
  skipping_saves_no_fewer(best)
  no_order_saves_more(hopeful, best.filter(job => job.room > 0))
  adding_saves_no_fewer(best_tried(hopeful, hopeful.size), hopeless)
  no_order_saves_more(jobs, best_tried(hopeful, hopeful.size) + hopeless)
}

proof fn skipping_saves_no_fewer(order: [Job]) {
  spec hopeful = order.filter(job => job.room > 0)
  claim total_days(hopeful) <= total_days(order) and on_time(hopeful).size >= on_time(order).size

  if order.size > 0 { skipping_saves_no_fewer(order[..order.size - 1]) }
}

proof fn adding_saves_no_fewer(order: [Job], more: [Job]) {
  claim on_time(order + more).size >= on_time(order).size

  if more.size > 0 { adding_saves_no_fewer(order, more[..more.size - 1]) }
}
