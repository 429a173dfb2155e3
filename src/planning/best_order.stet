// Finds an order that saves the kept finds, and as many others as any such order can.
// optimality.stet has the proof.
import ./jobs { Job, fits, is_among, is_best, is_by_deadline, saved_in, total_days }
import ./kept { room_beside }
import ./most_saved { most_with }
import ./optimality { is_unbeaten }

// The jobs that can be saved come first, by their deadlines, and then the rest.
pub fn best_order(others: [Job], kept: [Job] = []) -> List<Job> {
  proved require fits(kept)
  claim is_permutation(result, kept + others) and is_best(result, kept)
  claim saved_in(result).size == most_with(kept, others)

  (chosen, dropped) = choose(others, kept)
  first = (kept + chosen).sorted_by(job => job.room)
  proof jobs.what_fits_is_saved(first, dropped)
  prove is_permutation(first + dropped, kept + others)
  prove every rival: [Job] {
    if is_permutation(rival, kept + others) and is_among(kept, saved_in(rival)) {
      saved_in(rival).size <= most_with(kept, others)
    }
  } by {
    most_saved.no_order_saves_more(kept, others, rival)
  }

  first + dropped
}

// How many that order saves.
pub fn best_count(others: [Job], kept: [Job]) -> Int {
  proved require fits(kept)
  claim result == most_with(kept, others)

  kept.size + choose(others, kept).0.size
}

// Splits the others into those that are saved and those that aren't.
fn choose(others: [Job], kept: [Job]) -> (List<Job>, List<Job>) {
  proved require fits(kept)
  claim is_permutation(result.0 + result.1, others) and fits(kept + result.0)
  claim kept.size + result.0.size == most_with(kept, others)

  (sorted_others, sorted_kept) =
    (others.sorted_by(job => job.room), kept.sorted_by(job => job.room))
  (chosen, dropped) = choose_the_most(sorted_others, sorted_kept)
  proof optimality.listing_is_ignored(chosen, sorted_others, sorted_kept, others, kept)
  proof optimality.unbeaten_is_the_most(chosen, others, kept)
  (chosen, dropped)
}

// This is Moore and Hodgson's method, in the time that the kept jobs leave. It takes the others by
// deadline, and whenever one would be late, it drops the longest so far, which leaves the most time
// for those to come.
fn choose_the_most(others: [Job], kept: [Job]) -> (List<Job>, List<Job>) {
  proved require is_by_deadline(others) and is_by_deadline(kept) and fits(kept)
  claim is_permutation(result.0 + result.1, others)
  claim fits(kept + result.0) and is_unbeaten(result.0, others, kept)

  var chosen = List<Job>(), dropped = List<Job>(), elapsed = 0
  for at, job in others {
    invariant is_permutation(chosen + dropped, others[..at])
    invariant elapsed == total_days(chosen)

    // This is why the method works: what it has chosen is the best choice among the jobs so far.
    invariant fits(kept + chosen) and is_unbeaten(chosen, others[..at], kept)

    spec earlier = chosen
    prove every other in chosen { other.room <= job.room }
    proof optimality.unbeaten_after_adding(chosen, others[..at], kept, job)
    chosen.push(job)
    elapsed += job.task.days
    if elapsed > room_beside(kept, job.room) {
      longest = last_longest(chosen)
      proof optimality.unbeaten_after_dropping(chosen, others[..at + 1], kept, job.room, longest)
      proof optimality.fits_after_dropping(earlier, kept, job, longest)
      elapsed -= chosen[longest].task.days
      dropped.push(chosen.remove(longest))
    } else {
      proof optimality.fits_after_adding(earlier, kept, job)
    }
  }

  (chosen, dropped)
}

// The sort is stable, so of two finds that are alike, this gives the one that the leader put later.
fn last_longest(chosen: [Job]) -> Size {
  require not chosen.is_empty()
  claim result < chosen.size and every job in chosen { job.task.days <= chosen[result].task.days }

  var longest = 0
  for at, job in chosen {
    if job.task.days >= chosen[longest].task.days { longest = at }
  }

  longest
}
