// The proof that best_order.stet saves as many finds as any order that saves the kept ones.
// Nothing here is built.
//
// Whatever an order saves beside the kept jobs is a *selection*: some of the others, which fit with
// them before each deadline.
//
// Imagine that each saved job earns the same reward, and that each day of work costs 1. The method
// chooses its jobs such that, whatever the reward, no selection earns more than the paying ones
// among them do. So when the chosen jobs overrun, any selection that fits takes fewer days and must
// have fewer jobs.
import ./jobs { Job, days_due_within, fits, is_among, total_days }
import ./kept { leaves_time }
import ./most_saved { best_choice }

spec fn is_selection(rival: [Job], all: [Job], kept: [Job]) -> Bool {
  is_among(rival, all) and fits(kept + rival)
}

spec fn earnings(some_jobs: [Job], reward: Int) -> Int {
  reward * some_jobs.size - total_days(some_jobs)
}

spec fn best_earnings(chosen: [Job], reward: Int) -> Int {
  chosen.sum(job => max(0, reward - job.task.days))
}

spec fn is_as_good(chosen: [Job], rival: [Job]) -> Bool {
  rival.size <= chosen.size
    and every reward: Int { earnings(rival, reward) <= best_earnings(chosen, reward) }
}

pub spec fn is_unbeaten(chosen: [Job], all: [Job], kept: [Job]) -> Bool {
  every rival: [Job] {
    if is_selection(rival, all, kept) { is_as_good(chosen, rival) }
  }
}

// ## The method's steps

pub proof fn unbeaten_after_adding(chosen: [Job], all: [Job], kept: [Job], job: Job) {
  require is_unbeaten(chosen, all, kept)
  claim is_unbeaten(chosen + [job], all + [job], kept)

  prove every rival: [Job] {
    if is_selection(rival, all + [job], kept) { is_as_good(chosen + [job], rival) }
  } by {
    as_good_after_adding(chosen, all, kept, job, rival)
  }
}

proof fn as_good_after_adding(chosen: [Job], all: [Job], kept: [Job], job: Job, rival: [Job]) {
  require is_unbeaten(chosen, all, kept) and is_selection(rival, all + [job], kept)
  claim is_as_good(chosen + [job], rival)

  if rival.find(job) is some(at) { prove is_as_good(chosen, rival.without(at)) }
}

pub proof fn unbeaten_after_dropping(
  chosen: [Job],
  all: [Job],
  kept: [Job],
  room: Int,
  longest: Size,
) {
  require is_unbeaten(chosen, all, kept)
    and room >= 0
    and not leaves_time(kept, room, total_days(chosen))
  require every job in all { job.room <= room }
  require longest < chosen.size
    and every job in chosen { job.task.days <= chosen[longest].task.days }
  claim is_unbeaten(chosen.without(longest), all, kept)

  prove every rival: [Job] {
    if is_selection(rival, all, kept) { is_as_good(chosen.without(longest), rival) }
  } by {
    selection_leaves_time(rival, all, kept, room)
    as_good_after_dropping(chosen, rival, longest)
  }
}

proof fn selection_leaves_time(rival: [Job], all: [Job], kept: [Job], room: Int) {
  require is_selection(rival, all, kept) and room >= 0 and every job in all { job.room <= room }
  claim leaves_time(kept, room, total_days(rival))

  prove every job in rival { all.has(job) }
  prove every later: Int {
    if later >= room { days_due_within(rival, later) == total_days(rival) }
  }
}

proof fn as_good_after_dropping(chosen: [Job], rival: [Job], longest: Size) {
  require is_as_good(chosen, rival) and total_days(rival) < total_days(chosen)
  require longest < chosen.size
    and every job in chosen { job.task.days <= chosen[longest].task.days }
  claim is_as_good(chosen.without(longest), rival)

  spec most = chosen[longest].task.days
  spec rest = chosen.without(longest)

  // At this reward every chosen job pays.
  prove earnings(rival, most) <= earnings(chosen, most)

  // The rival takes fewer days and earns no more, so it's smaller.
  prove rival.size < chosen.size
  prove every reward: Int { earnings(rival, reward) <= best_earnings(rest, reward) } by {
    // With a smaller reward, the dropped job wasn't paying anyway.
    if reward > most {
      every_job_pays(rest, reward)
      prove earnings(rival, most) <= earnings(rest, most)
    }
  }
}

proof fn every_job_pays(chosen: [Job], reward: Int) {
  require every job in chosen { job.task.days <= reward }
  claim best_earnings(chosen, reward) == earnings(chosen, reward)

  if not chosen.is_empty() { every_job_pays(chosen[..chosen.size - 1], reward) }
}

pub proof fn fits_after_adding(chosen: [Job], kept: [Job], job: Job) {
  require fits(kept + chosen) and leaves_time(kept, job.room, total_days(chosen) + job.task.days)
  claim fits(kept + (chosen + [job]))
}

pub proof fn fits_after_dropping(chosen: [Job], kept: [Job], job: Job, longest: Size) {
  require fits(kept + chosen) and every other in chosen { other.room <= job.room }
  require longest <= chosen.size and job.task.days <= (chosen + [job])[longest].task.days
  claim fits(kept + (chosen + [job]).without(longest))

  spec rest = (chosen + [job]).without(longest)
  prove every room: Int { days_due_within(rest, room) <= days_due_within(chosen, room) } by {
    cases room >= job.room
  }
}

// ## Its result

pub proof fn unbeaten_is_the_most(chosen: [Job], all: [Job], kept: [Job]) {
  require is_among(chosen, all) and fits(kept + chosen) and is_unbeaten(chosen, all, kept)
  claim chosen.size == best_choice(kept, all).size

  most_saved.no_choice_is_larger(kept, all, chosen)
  prove is_selection(best_choice(kept, all), all, kept)
}

pub proof fn listing_is_ignored(
  chosen: [Job],
  all: [Job],
  kept: [Job],
  same_all: [Job],
  same_kept: [Job],
) {
  require is_unbeaten(chosen, all, kept)
    and is_permutation(all, same_all)
    and is_permutation(kept, same_kept)
  claim is_unbeaten(chosen, same_all, same_kept)

  prove every rival: [Job] {
    if is_selection(rival, same_all, same_kept) { is_selection(rival, all, kept) }
  }
}
