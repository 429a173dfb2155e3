// Finds an order that saves as many finds as any order can. optimality.stet has the proof.
import ./jobs { Job, saved_in, total_days }
import ./most_saved { most_on_time }
import ./optimality { is_all_on_time, is_unbeaten }

// The jobs that can be saved come first, by their deadlines, and then the rest.
pub fn best_order(all: [Job]) -> List<Job> {
  claim is_permutation(result, all)
  claim every rival: [Job] {
    if is_permutation(rival, all) { saved_in(rival).size <= saved_in(result).size }
  }

  claim saved_in(result).size == most_on_time(all)

  by_deadline = all.sorted_by(job => job.room)
  (kept, dropped) = keep_the_most(by_deadline)
  proof optimality.all_are_saved(kept, dropped)
  prove every rival: [Job] {
    if is_permutation(rival, all) { saved_in(rival).size <= kept.size }
  } by {
    optimality.no_order_beats(kept, by_deadline, rival)
  }

  proof most_saved.best_saves_the_most(all, kept + dropped)
  kept + dropped
}

// This is Moore and Hodgson's method. It takes the jobs by deadline, and whenever one would be
// late, it drops the longest so far, which leaves the most time for those to come.
fn keep_the_most(by_deadline: [Job]) -> (List<Job>, List<Job>) {
  proved require every i in 0..by_deadline.size {
    every j in 0..i { by_deadline[j].room <= by_deadline[i].room }
  }

  claim is_permutation(result.0 + result.1, by_deadline)
  claim is_all_on_time(result.0) and is_unbeaten(result.0, by_deadline)

  var kept = List<Job>(), dropped = List<Job>(), elapsed = 0
  for at, job in by_deadline {
    invariant is_permutation(kept + dropped, by_deadline[..at])
    invariant elapsed == total_days(kept)

    // This is why the method works: what it keeps is the best choice among the jobs so far.
    invariant is_all_on_time(kept) and is_unbeaten(kept, by_deadline[..at])

    spec earlier = kept
    proof optimality.unbeaten_after_adding(kept, by_deadline[..at], job)
    kept.push(job)
    elapsed += job.task.days
    if elapsed > job.room {
      longest = last_longest(kept)
      proof optimality.unbeaten_after_dropping(kept, by_deadline[..at + 1], job.room, longest)
      proof optimality.on_time_after_dropping(earlier, job, longest)
      elapsed -= kept[longest].task.days
      dropped.push(kept.remove(longest))
    }
  }

  (kept, dropped)
}

// The sort is stable, so of two finds that are alike, this gives the one that the leader put later.
fn last_longest(kept: [Job]) -> Size {
  require not kept.is_empty()
  claim result < kept.size and every job in kept { job.task.days <= kept[result].task.days }

  var longest = 0
  for at, job in kept {
    if job.task.days >= kept[longest].task.days { longest = at }
  }

  longest
}
