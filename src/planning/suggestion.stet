// The order that the app proposes. Several orders are often as good, and if the leader's is one of
// them, it's left alone. Otherwise this gives up none of the finds that the leader's saves, if it
// can. But once one has to go, it may give up more of them than it needs to.
import ./best_order { best_order }
import ./forecast { Crew }
import ./jobs { Job, Task, apart_from, fits, is_among, is_best, others_than, saved_by, saved_in }
import ./most_saved { most_with }

// Saves the `required` jobs, and as many others as it can. For the best order those are the kept
// finds, and for the second choice, the listed finds that it can afford. Only finds that are
// waiting are passed in, so a suggestion can't touch work that has begun.
pub fn suggest(crew: Crew, order: [Task], required: [Job] = []) -> List<Task> {
  spec jobs = order.map(task => crew.job_for(task))
  proved require fits(required) and is_among(required, jobs)
  claim is_permutation(result, order) and crew.is_best(result, required)
  claim crew.saves(result) == most_with(required, apart_from(jobs, required))

  // The leader is only overruled to save a required find, or to save more.
  claim result == order
    or not crew.saves_all(order, required)
    or crew.saves(result) > crew.saves(order)

  all = crew.jobs(order)
  chosen = gentlest_best_order(all, required)
  prove all.map(job => job.task) == order
  prove chosen.map(job => job.task).map(task => crew.job_for(task)) == chosen
  prove every rival: [Task] {
    if is_permutation(rival, order) and crew.saves_all(rival, required) {
      crew.saves(rival) <= saved_in(chosen).size
    }
  } by {
    prove is_permutation(rival.map(task => crew.job_for(task)), chosen)
  }

  chosen.map(job => job.task)
}

fn gentlest_best_order(order: [Job], required: [Job] = []) -> List<Job> {
  proved require fits(required) and is_among(required, order)
  claim is_permutation(result, order) and is_best(result, required)
  claim saved_in(result).size == most_with(required, apart_from(order, required))
  claim result == order
    or not is_among(required, saved_in(order))
    or saved_in(result).size > saved_in(order).size

  best = best_order(others_than(order, required), required)
  most = saved_by(best).size
  if is_as_good(order, required, most) { return order }

  gentle = with_first(order, what_fits_beside(order, required))
  if is_as_good(gentle, required, most) { gentle } else { best }
}

fn is_as_good(order: [Job], required: [Job], most: Int) -> Bool {
  claim result == (saved_in(order).size == most and is_among(required, saved_in(order)))

  saved = saved_by(order)
  saved.size == most
    and required.all(job => required.count(it => it == job) <= saved.count(it => it == job))
}

// The ids of the required jobs, and of as many others as fit beside them. Those that this order
// saves are tried first.
fn what_fits_beside(order: [Job], required: [Job]) -> Set<Text> {
  var chosen = required.sorted_by(job => job.room)
  saved = Set.of(saved_by(order).map(job => job.task.id))
  for job in others_than(order, required)
      .sorted_by(it => (not saved.has(it.task.id), it.task.days)) {
    at = chosen.partition_point(other => other.room <= job.room)
    chosen.insert(at, job)
    if not are_in_time(chosen) { _ = chosen.remove(at) }
  }

  Set.of(chosen.map(job => job.task.id))
}

fn are_in_time(order: [Job]) -> Bool {
  var elapsed = 0
  for job in order {
    elapsed += job.task.days
    if elapsed > job.room { return false }
  }

  true
}

// Puts the chosen jobs first, by their deadlines.
fn with_first(order: [Job], chosen: Set<Text>) -> List<Job> {
  claim is_permutation(result, order)

  first = order.filter(job => chosen.has(job.task.id)).sorted_by(job => job.room)
  first + order.filter(job => not chosen.has(job.task.id))
}
