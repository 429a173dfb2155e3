// The order that the app proposes. Several orders often save the most, and this picks one that
// overrules the leader as little as it can.
import ./best_order { best_order }
import ./forecast { Crew }
import ./jobs { Job, Task, saved_in, saved_by }
import ./most_saved { most_on_time }

// Only finds that are waiting are passed in, so a suggestion can't touch work that has begun.
pub fn suggest(crew: Crew, order: [Task]) -> List<Task> {
  claim is_permutation(result, order)
  claim every rival: [Task] {
    if is_permutation(rival, order) { crew.saves(rival) <= crew.saves(result) }
  }

  claim crew.saves(result) == most_on_time(order.map(task => crew.job_for(task)))

  // The leader is only overruled to save more.
  claim result == order or crew.saves(result) > crew.saves(order)

  all = crew.jobs(order)
  chosen = gentlest_best_order(all)
  prove all.map(job => job.task) == order
  prove chosen.map(job => job.task).map(task => crew.job_for(task)) == chosen
  prove every rival: [Task] {
    if is_permutation(rival, order) { crew.saves(rival) <= saved_in(chosen).size }
  }

  chosen.map(job => job.task)
}

fn gentlest_best_order(order: [Job]) -> List<Job> {
  claim is_permutation(result, order)
  claim every rival: [Job] {
    if is_permutation(rival, order) { saved_in(rival).size <= saved_in(result).size }
  }

  claim saved_in(result).size == most_on_time(order)
  claim result == order or saved_in(result).size > saved_in(order).size

  best = best_order(order)
  most = saved_by(best).size
  if saved_by(order).size == most { return order }

  gentle = with_first(order, saved_and_what_else_fits(order))
  if saved_by(gentle).size == most { gentle } else { best }
}

// The ids of the jobs that this order saves, and of as many others as fit beside them.
fn saved_and_what_else_fits(order: [Job]) -> Set<Text> {
  var kept = saved_by(order).sorted_by(job => job.room)
  saved = Set.of(kept.map(job => job.task.id))
  for job in order.filter(it => not saved.has(it.task.id)).sorted_by(it => it.task.days) {
    at = kept.partition_point(other => other.room <= job.room)
    kept.insert(at, job)
    if saved_by(kept).size < kept.size { _ = kept.remove(at) }
  }

  Set.of(kept.map(job => job.task.id))
}

// Puts the chosen jobs first, by their deadlines.
fn with_first(order: [Job], chosen: Set<Text>) -> List<Job> {
  claim is_permutation(result, order)

  first = order.filter(job => chosen.has(job.task.id)).sorted_by(job => job.room)
  first + order.filter(job => not chosen.has(job.task.id))
}
