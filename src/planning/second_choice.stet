// The second choice, which saves the greatest number and follows the list as far as that allows.
import ./best_order { best_count }
import ./forecast { Crew }
import ./jobs { Job, Task, apart_from, fits, is_among, others_than, saved_in }
import ./kept { fits_beside, gives_way_fairly, respects_list_for_its_total }
import ./most_saved { most_with }
import ./suggestion { suggest }

// A listed job that the machines have reached has no room, and isn't in the order.
pub fn second_choice_order(crew: Crew, order: [Task], listed: [Job]) -> List<Task> {
  spec all = order.map(task => crew.job_for(task))
  proved require listed.all_distinct(job => job.task.id)
  proved require every job in listed { job.room == 0 or all.has(job) }
  claim is_permutation(result, order) and crew.is_best(result, [])
  claim respects_list_for_its_total(result.map(task => crew.job_for(task)), listed)

  chosen = affordable(crew.jobs(order), listed)
  second = suggest(crew, order, chosen)
  prove every rival: [Task] {
    if is_permutation(rival, second) { crew.saves(rival) <= crew.saves(second) }
  } by {
    most_saved.no_order_saves_more([], all, rival.map(task => crew.job_for(task)))
  }

  proof saving_them_is_fair(chosen, all, listed, second.map(task => crew.job_for(task)))
  second
}

// Going down the list, each job that an order of the greatest number saves with those above it.
fn affordable(all: [Job], listed: [Job]) -> List<Job> {
  proved require listed.all_distinct(job => job.task.id)
  proved require every job in listed { job.room == 0 or all.has(job) }
  claim fits(result) and is_among(result, all)
  claim most_with(result, apart_from(all, result)) >= most_with([], all)
  claim is_fair(result, all, listed, listed.size)

  greatest = best_count(all, [])
  var chosen = List<Job>()
  for at, job in listed {
    invariant fits(chosen) and is_among(chosen, listed[..at]) and is_among(chosen, all)
    invariant most_with(chosen, apart_from(all, chosen)) >= greatest
    invariant is_fair(chosen, all, listed, at)

    tried = chosen + [job]
    proof fitting_are_queued(chosen, all, listed, at)
    is_affordable =
      fits_beside(chosen, job) and best_count(others_than(all, tried), tried) >= greatest
    proof stays_fair(chosen, all, listed, at, is_affordable)
    if is_affordable { chosen = tried }
  }

  chosen
}

// Whether no order of the greatest number does better than `chosen` by the top `count` on the list.
spec fn is_fair(chosen: [Job], all: [Job], listed: [Job], count: Int) -> Bool {
  require 0 <= count <= listed.size

  every rival: [Job] {
    if is_permutation(rival, all) and saved_in(rival).size >= most_with([], all) {
      every i in 0..count { gives_way_fairly(chosen, saved_in(rival), listed, i) }
    }
  }
}

proof fn fitting_are_queued(chosen: [Job], all: [Job], listed: [Job], at: Int) {
  require listed.all_distinct(job => job.task.id) and 0 <= at < listed.size
  require every job in listed { job.room == 0 or all.has(job) }
  require is_among(chosen, listed[..at]) and is_among(chosen, all)

  spec tried = chosen + [listed[at]]
  claim is_among(tried, listed[..at + 1]) and if fits(tried) { is_among(tried, all) }

  prove is_among(tried, listed[..at + 1])
  if fits(tried) {
    jobs.fitting_job_has_room(tried, listed[at])
    kept.distinct_are_among(tried, listed, all)
  }
}

proof fn stays_fair(chosen: [Job], all: [Job], listed: [Job], at: Int, is_taken: Bool) {
  require listed.all_distinct(job => job.task.id) and 0 <= at < listed.size
  require is_among(chosen, listed[..at]) and is_fair(chosen, all, listed, at)

  spec tried = chosen + [listed[at]]

  require is_taken
    == (fits(tried) and most_with(tried, apart_from(all, tried)) >= most_with([], all))

  claim is_fair(if is_taken { tried } else { chosen }, all, listed, at + 1)

  if not is_taken {
    prove every rival: [Job] {
      if is_permutation(rival, all) and saved_in(rival).size >= most_with([], all) {
        gives_way_fairly(chosen, saved_in(rival), listed, at)
      }
    } by {
      // A rival that saved this job and all those chosen would show that it was affordable.
      if tried.all(job => saved_in(rival).has(job)) {
        prove is_among(tried, listed[..at + 1])
        kept.distinct_are_among(tried, listed, saved_in(rival))
        jobs.what_is_saved_fits(rival)
        jobs.fewer_jobs_fit(tried, saved_in(rival))
        most_saved.no_order_saves_more(tried, apart_from(all, tried), rival)
      } else {
        prove every job in chosen { listed[..at].has(job) }
      }
    }
  }
}

proof fn saving_them_is_fair(chosen: [Job], all: [Job], listed: [Job], order: [Job]) {
  require is_fair(chosen, all, listed, listed.size) and is_permutation(order, all)
  require is_among(chosen, saved_in(order)) and saved_in(order).size >= most_with([], all)
  claim respects_list_for_its_total(order, listed)

  prove every job in chosen { saved_in(order).has(job) }
}
