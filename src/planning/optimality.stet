// The proof that best_order.stet saves as many finds as any order can. Nothing here is built.
//
// Whatever an order saves is a *selection*: some of the jobs, which fit before each deadline.
// Imagine that each saved job earns the same reward, and that each day of work costs 1. The method
// keeps its jobs such that, whatever the reward, no selection earns more than the paying ones among
// them do. So when the kept jobs overrun, any selection that fits takes fewer days and must have
// fewer jobs.
import ./jobs { Job, days_due_within, days_spent, fits, is_among, on_time, saved_in, total_days }

pub spec fn is_all_on_time(order: [Job]) -> Bool {
  every i in 0..order.size { total_days(order[..i + 1]) <= order[i].room }
}

spec fn is_selection(chosen: [Job], all: [Job]) -> Bool { is_among(chosen, all) and fits(chosen) }

spec fn earnings(chosen: [Job], reward: Int) -> Int { reward * chosen.size - total_days(chosen) }

spec fn best_earnings(kept: [Job], reward: Int) -> Int {
  kept.sum(job => max(0, reward - job.task.days))
}

spec fn is_as_good(kept: [Job], rival: [Job]) -> Bool {
  rival.size <= kept.size
    and every reward: Int { earnings(rival, reward) <= best_earnings(kept, reward) }
}

pub spec fn is_unbeaten(kept: [Job], all: [Job]) -> Bool {
  every rival: [Job] {
    if is_selection(rival, all) { is_as_good(kept, rival) }
  }
}

// ## The method's steps

pub proof fn unbeaten_after_adding(kept: [Job], all: [Job], job: Job) {
  require is_unbeaten(kept, all)
  claim is_unbeaten(kept + [job], all + [job])

  prove every rival: [Job] {
    if is_selection(rival, all + [job]) { is_as_good(kept + [job], rival) }
  } by {
    as_good_after_adding(kept, all, job, rival)
  }
}

proof fn as_good_after_adding(kept: [Job], all: [Job], job: Job, rival: [Job]) {
  require is_unbeaten(kept, all) and is_selection(rival, all + [job])
  claim is_as_good(kept + [job], rival)

  if rival.find(job) is some(at) { prove is_as_good(kept, rival.without(at)) }
}

pub proof fn unbeaten_after_dropping(kept: [Job], all: [Job], room: Int, longest: Size) {
  require is_unbeaten(kept, all) and 0 <= room < total_days(kept)
  require every job in all { job.room <= room }
  require longest < kept.size and every job in kept { job.task.days <= kept[longest].task.days }
  claim is_unbeaten(kept.without(longest), all)

  prove every rival: [Job] {
    if is_selection(rival, all) { is_as_good(kept.without(longest), rival) }
  } by {
    prove total_days(rival) == days_due_within(rival, room)
    as_good_after_dropping(kept, rival, longest)
  }
}

proof fn as_good_after_dropping(kept: [Job], rival: [Job], longest: Size) {
  require is_as_good(kept, rival) and total_days(rival) < total_days(kept)
  require longest < kept.size and every job in kept { job.task.days <= kept[longest].task.days }
  claim is_as_good(kept.without(longest), rival)

  spec most = kept[longest].task.days
  spec rest = kept.without(longest)

  // At this reward every kept job pays.
  prove earnings(rival, most) <= earnings(kept, most)

  // The rival takes fewer days and earns no more, so it's smaller.
  prove rival.size < kept.size
  prove every reward: Int { earnings(rival, reward) <= best_earnings(rest, reward) } by {
    // With a smaller reward, the dropped job wasn't paying anyway.
    if reward > most {
      every_job_pays(rest, reward)
      prove earnings(rival, most) <= earnings(rest, most)
    }
  }
}

proof fn every_job_pays(kept: [Job], reward: Int) {
  require every job in kept { job.task.days <= reward }
  claim best_earnings(kept, reward) == earnings(kept, reward)

  if not kept.is_empty() { every_job_pays(kept[..kept.size - 1], reward) }
}

pub proof fn on_time_after_dropping(kept: [Job], job: Job, longest: Size) {
  require is_all_on_time(kept) and total_days(kept) <= job.room
  require longest <= kept.size and job.task.days <= (kept + [job])[longest].task.days
  claim is_all_on_time((kept + [job]).without(longest))
}

// ## From selections to orders

pub proof fn all_are_saved(kept: [Job], dropped: [Job]) {
  require is_all_on_time(kept)
  claim on_time(kept + dropped).size >= kept.size
  decreases kept.size + dropped.size

  if not dropped.is_empty() {
    all_are_saved(kept, dropped[..dropped.size - 1])
  } else if not kept.is_empty() {
    all_are_saved(kept[..kept.size - 1], [])
  }
}

pub proof fn no_order_beats(kept: [Job], all: [Job], order: [Job]) {
  require is_unbeaten(kept, all) and is_permutation(order, all)
  claim saved_in(order).size <= kept.size

  saved_is_a_selection(order)
}

proof fn saved_is_a_selection(order: [Job]) {
  claim is_selection(saved_in(order), order)
  claim every room: Int { days_due_within(saved_in(order), room) <= days_spent(order) }

  if not order.is_empty() { saved_is_a_selection(order[..order.size - 1]) }
}
