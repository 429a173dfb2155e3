// The proof that best_order.stet saves as many finds as any order that saves the required ones.
// Nothing here is built.
//
// Whatever an order saves beside the required jobs is a *selection*: some of the others, which fit
// with them before each deadline.
//
// Imagine that each saved job earns the same reward, and that each day of work costs 1. The method
// chooses its jobs such that, whatever the reward, no selection earns more than the paying ones
// among them do. So when the chosen jobs overrun, any selection that fits takes fewer days and must
// have fewer jobs.
import ./jobs { Job, days_due_within, fits, is_among, total_days }
import ./kept { leaves_time }
import ./most_saved { best_choice }

spec fn is_selection(rival: [Job], all: [Job], required: [Job]) -> Bool {
  is_among(rival, all) and fits(required + rival)
}

spec fn earnings(some_jobs: [Job], reward: Int) -> Int {
  reward * some_jobs.size - total_days(some_jobs)
}

spec fn best_earnings(chosen: [Job], reward: Int) -> Int {
  chosen.sum(job => max(0, reward - job.task.days))
}

spec fn is_as_good(chosen: [Job], rival: [Job]) -> Bool {
  rival.size <= chosen.size
    and every reward: Int { earnings(rival, reward) <= best_earnings(chosen, reward) }
}

pub spec fn is_unbeaten(chosen: [Job], all: [Job], required: [Job]) -> Bool {
  every rival: [Job] {
    if is_selection(rival, all, required) { is_as_good(chosen, rival) }
  }
}

// ## The method's steps

pub proof fn unbeaten_after_adding(chosen: [Job], all: [Job], required: [Job], job: Job) {
  require is_unbeaten(chosen, all, required)
  claim is_unbeaten(chosen + [job], all + [job], required)

  prove every rival: [Job] {
    if is_selection(rival, all + [job], required) { is_as_good(chosen + [job], rival) }
  } by {
    as_good_after_adding(chosen, all, required, job, rival)
  }
}

proof fn as_good_after_adding(chosen: [Job], all: [Job], required: [Job], job: Job, rival: [Job]) {
  require is_unbeaten(chosen, all, required) and is_selection(rival, all + [job], required)
  claim is_as_good(chosen + [job], rival)

  if rival.find(job) is some(at) { prove is_as_good(chosen, rival.without(at)) }
}

pub proof fn unbeaten_after_dropping(
  chosen: [Job],
  all: [Job],
  required: [Job],
  room: Int,
  longest: Size,
) {
  require is_unbeaten(chosen, all, required)
    and room >= 0
    and not leaves_time(required, room, total_days(chosen))
  require every job in all { job.room <= room }
  require longest < chosen.size
    and every job in chosen { job.task.days <= chosen[longest].task.days }
  claim is_unbeaten(chosen.without(longest), all, required)

  prove every rival: [Job] {
    if is_selection(rival, all, required) { is_as_good(chosen.without(longest), rival) }
  } by {
    selection_leaves_time(rival, all, required, room)
    as_good_after_dropping(chosen, rival, longest)
  }
}

proof fn selection_leaves_time(rival: [Job], all: [Job], required: [Job], room: Int) {
  require is_selection(rival, all, required) and room >= 0 and every job in all { job.room <= room }
  claim leaves_time(required, room, total_days(rival))

  prove every job in rival { all.has(job) }
  prove every later: Int {
    if later >= room { days_due_within(rival, later) == total_days(rival) }
  }
}

proof fn as_good_after_dropping(chosen: [Job], rival: [Job], longest: Size) {
  require is_as_good(chosen, rival) and total_days(rival) < total_days(chosen)
  require longest < chosen.size
    and every job in chosen { job.task.days <= chosen[longest].task.days }
  claim is_as_good(chosen.without(longest), rival)

  spec most = chosen[longest].task.days
  spec rest = chosen.without(longest)

  // At this reward every chosen job pays.
  prove earnings(rival, most) <= earnings(chosen, most)

  // The rival takes fewer days and earns no more, so it's smaller.
  prove rival.size < chosen.size
  prove every reward: Int { earnings(rival, reward) <= best_earnings(rest, reward) } by {
    // With a smaller reward, the dropped job wasn't paying anyway.
    if reward > most {
      every_job_pays(rest, reward)
      prove earnings(rival, most) <= earnings(rest, most)
    }
  }
}

proof fn every_job_pays(chosen: [Job], reward: Int) {
  require every job in chosen { job.task.days <= reward }
  claim best_earnings(chosen, reward) == earnings(chosen, reward)

  if not chosen.is_empty() { every_job_pays(chosen[..chosen.size - 1], reward) }
}

pub proof fn fits_after_adding(chosen: [Job], required: [Job], job: Job) {
  require fits(required + chosen)
    and leaves_time(required, job.room, total_days(chosen) + job.task.days)
  claim fits(required + (chosen + [job]))
}

pub proof fn fits_after_dropping(chosen: [Job], required: [Job], job: Job, longest: Size) {
  require fits(required + chosen) and every other in chosen { other.room <= job.room }
  require longest <= chosen.size and job.task.days <= (chosen + [job])[longest].task.days
  claim fits(required + (chosen + [job]).without(longest))

  spec rest = (chosen + [job]).without(longest)
  prove every room: Int { days_due_within(rest, room) <= days_due_within(chosen, room) } by {
    cases room >= job.room
  }
}

// ## Its result

pub proof fn unbeaten_is_the_most(chosen: [Job], all: [Job], required: [Job]) {
  require is_among(chosen, all) and fits(required + chosen) and is_unbeaten(chosen, all, required)
  claim chosen.size == best_choice(required, all).size

  most_saved.no_choice_is_larger(required, all, chosen)
  prove is_selection(best_choice(required, all), all, required)
}

pub proof fn listing_is_ignored(
  chosen: [Job],
  all: [Job],
  required: [Job],
  same_all: [Job],
  same_required: [Job],
) {
  require is_unbeaten(chosen, all, required)
    and is_permutation(all, same_all)
    and is_permutation(required, same_required)
  claim is_unbeaten(chosen, same_all, same_required)

  prove every rival: [Job] {
    if is_selection(rival, same_all, same_required) { is_selection(rival, all, required) }
  }
}
