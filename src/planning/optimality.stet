// The proof that best_order.stet saves as many finds as any order can. Nothing here is built.
//
// Whatever an order saves beside the kept jobs is a *selection*: some of the others, which fit with
// them before each deadline.
// Imagine that each saved job earns the same reward, and that each day of work costs 1. The method
// chooses its jobs such that, whatever the reward, no selection earns more than the paying ones
// among them do. So when the chosen jobs overrun, any selection that fits takes fewer days and must
// have fewer jobs.
import ./jobs { Job, days_due_within, days_spent, fits, is_among, on_time, saved_in, total_days }
import ./kept { leaves_time }

pub spec fn is_all_on_time(order: [Job]) -> Bool {
  every i in 0..order.size { total_days(order[..i + 1]) <= order[i].room }
}

spec fn is_selection(rival: [Job], all: [Job], kept: [Job]) -> Bool {
  is_among(rival, all) and fits(kept + rival)
}

spec fn earnings(some_jobs: [Job], reward: Int) -> Int {
  reward * some_jobs.size - total_days(some_jobs)
}

spec fn best_earnings(chosen: [Job], reward: Int) -> Int {
  chosen.sum(job => max(0, reward - job.task.days))
}

spec fn is_as_good(chosen: [Job], rival: [Job]) -> Bool {
  rival.size <= chosen.size
    and every reward: Int { earnings(rival, reward) <= best_earnings(chosen, reward) }
}

pub spec fn is_unbeaten(chosen: [Job], all: [Job], kept: [Job]) -> Bool {
  every rival: [Job] {
    if is_selection(rival, all, kept) { is_as_good(chosen, rival) }
  }
}

// ## The method's steps

pub proof fn unbeaten_after_adding(chosen: [Job], all: [Job], kept: [Job], job: Job) {
  require is_unbeaten(chosen, all, kept)
  claim is_unbeaten(chosen + [job], all + [job], kept)

  prove every rival: [Job] {
    if is_selection(rival, all + [job], kept) { is_as_good(chosen + [job], rival) }
  } by {
    as_good_after_adding(chosen, all, kept, job, rival)
  }
}

proof fn as_good_after_adding(chosen: [Job], all: [Job], kept: [Job], job: Job, rival: [Job]) {
  require is_unbeaten(chosen, all, kept) and is_selection(rival, all + [job], kept)
  claim is_as_good(chosen + [job], rival)

  if rival.find(job) is some(at) { prove is_as_good(chosen, rival.without(at)) }
}

pub proof fn unbeaten_after_dropping(
  chosen: [Job],
  all: [Job],
  kept: [Job],
  room: Int,
  longest: Size,
) {
  require is_unbeaten(chosen, all, kept)
    and room >= 0
    and not leaves_time(kept, room, total_days(chosen))
  require every job in all { job.room <= room }
  require longest < chosen.size
    and every job in chosen { job.task.days <= chosen[longest].task.days }
  claim is_unbeaten(chosen.without(longest), all, kept)

  prove every rival: [Job] {
    if is_selection(rival, all, kept) { is_as_good(chosen.without(longest), rival) }
  } by {
    prove leaves_time(kept, room, total_days(rival))
    as_good_after_dropping(chosen, rival, longest)
  }
}

proof fn as_good_after_dropping(chosen: [Job], rival: [Job], longest: Size) {
  require is_as_good(chosen, rival) and total_days(rival) < total_days(chosen)
  require longest < chosen.size
    and every job in chosen { job.task.days <= chosen[longest].task.days }
  claim is_as_good(chosen.without(longest), rival)

  spec most = chosen[longest].task.days
  spec rest = chosen.without(longest)

  // At this reward every chosen job pays.
  prove earnings(rival, most) <= earnings(chosen, most)

  // The rival takes fewer days and earns no more, so it's smaller.
  prove rival.size < chosen.size
  prove every reward: Int { earnings(rival, reward) <= best_earnings(rest, reward) } by {
    // With a smaller reward, the dropped job wasn't paying anyway.
    if reward > most {
      every_job_pays(rest, reward)
      prove earnings(rival, most) <= earnings(rest, most)
    }
  }
}

proof fn every_job_pays(chosen: [Job], reward: Int) {
  require every job in chosen { job.task.days <= reward }
  claim best_earnings(chosen, reward) == earnings(chosen, reward)

  if not chosen.is_empty() { every_job_pays(chosen[..chosen.size - 1], reward) }
}

pub proof fn on_time_after_dropping(chosen: [Job], job: Job, longest: Size) {
  require is_all_on_time(chosen) and total_days(chosen) <= job.room
  require longest <= chosen.size and job.task.days <= (chosen + [job])[longest].task.days
  claim is_all_on_time((chosen + [job]).without(longest))
}

// ## From selections to orders

pub proof fn all_are_saved(kept: [Job], dropped: [Job]) {
  require is_all_on_time(kept)
  claim on_time(kept + dropped).size >= kept.size
  decreases kept.size + dropped.size

  if not dropped.is_empty() {
    all_are_saved(kept, dropped[..dropped.size - 1])
  } else if not kept.is_empty() {
    all_are_saved(kept[..kept.size - 1], [])
  }
}

pub proof fn no_order_beats(kept: [Job], all: [Job], order: [Job]) {
  require is_unbeaten(kept, all, []) and is_permutation(order, all)
  claim saved_in(order).size <= kept.size

  saved_is_a_selection(order)
}

proof fn saved_is_a_selection(order: [Job]) {
  claim is_selection(saved_in(order), order, [])
  claim every room: Int { days_due_within(saved_in(order), room) <= days_spent(order) }

  if not order.is_empty() { saved_is_a_selection(order[..order.size - 1]) }
}
