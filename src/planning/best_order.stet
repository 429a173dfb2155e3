// Finds an order that saves the required finds, and as many others as any such order can.
// optimality.stet has the proof.
import ./jobs { Job, fits, is_among, is_best, is_by_deadline, saved_in, total_days }
import ./kept { room_beside }
import ./most_saved { most_with }
import ./optimality { is_unbeaten }

// The jobs that can be saved come first, by their deadlines, and then the rest.
pub fn best_order(others: [Job], required: [Job] = []) -> List<Job> {
  proved require fits(required)
  claim is_permutation(result, required + others) and is_best(result, required)
  claim saved_in(result).size == most_with(required, others)

  (chosen, dropped) = choose(others, required)
  first = (required + chosen).sorted_by(job => job.room)
  proof jobs.what_fits_is_saved(first, dropped)
  prove is_permutation(first + dropped, required + others)
  prove every rival: [Job] {
    if is_permutation(rival, required + others) and is_among(required, saved_in(rival)) {
      saved_in(rival).size <= most_with(required, others)
    }
  } by {
    most_saved.no_order_saves_more(required, others, rival)
  }

  first + dropped
}

// How many that order saves.
pub fn best_count(others: [Job], required: [Job]) -> Int {
  proved require fits(required)
  claim result == most_with(required, others)

  required.size + choose(others, required).0.size
}

// Splits the others into those that are saved and those that aren't.
fn choose(others: [Job], required: [Job]) -> (List<Job>, List<Job>) {
  proved require fits(required)
  claim is_permutation(result.0 + result.1, others) and fits(required + result.0)
  claim required.size + result.0.size == most_with(required, others)

  (sorted_others, sorted_required) =
    (others.sorted_by(job => job.room), required.sorted_by(job => job.room))
  (chosen, dropped) = choose_the_most(sorted_others, sorted_required)
  proof optimality.listing_is_ignored(chosen, sorted_others, sorted_required, others, required)
  proof optimality.unbeaten_is_the_most(chosen, others, required)
  (chosen, dropped)
}

// This is Moore and Hodgson's method, in the time that the required jobs leave. It takes the others
// by deadline, and whenever one would be late, it drops the longest so far, which leaves the most
// time for those to come.
fn choose_the_most(others: [Job], required: [Job]) -> (List<Job>, List<Job>) {
  proved require is_by_deadline(others) and is_by_deadline(required) and fits(required)
  claim is_permutation(result.0 + result.1, others)
  claim fits(required + result.0) and is_unbeaten(result.0, others, required)

  var chosen = List<Job>(), dropped = List<Job>(), elapsed = 0
  for at, job in others {
    invariant is_permutation(chosen + dropped, others[..at])
    invariant elapsed == total_days(chosen)

    // This is why the method works: what it has chosen is the best choice among the jobs so far.
    invariant fits(required + chosen) and is_unbeaten(chosen, others[..at], required)

    spec earlier = chosen
    prove every other in chosen { other.room <= job.room }
    proof optimality.unbeaten_after_adding(chosen, others[..at], required, job)
    chosen.push(job)
    elapsed += job.task.days
    if elapsed > room_beside(required, job.room) {
      longest = last_longest(chosen)
      proof optimality.unbeaten_after_dropping(
        chosen,
        others[..at + 1],
        required,
        job.room,
        longest,
      )
      proof optimality.fits_after_dropping(earlier, required, job, longest)
      elapsed -= chosen[longest].task.days
      dropped.push(chosen.remove(longest))
    } else {
      proof optimality.fits_after_adding(earlier, required, job)
    }
  }

  (chosen, dropped)
}

// The sort is stable, so of two finds that are alike, this gives the one that the leader put later.
fn last_longest(chosen: [Job]) -> Size {
  require not chosen.is_empty()
  claim result < chosen.size and every job in chosen { job.task.days <= chosen[result].task.days }

  var longest = 0
  for at, job in chosen {
    if job.task.days >= chosen[longest].task.days { longest = at }
  }

  longest
}
