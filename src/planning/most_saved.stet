// The most that can be saved along with the required jobs, defined by trying every choice of the
// others. Claims about delays are stated with this, so that they don't depend on how an order is
// found. Nothing here is built.
import ./jobs { Job, apart_from, days_due_within, fits, is_among, saved_in }
import ./kept { kept_of }

pub spec fn most_with(required: [Job], others: [Job]) -> Int {
  required.size + best_choice(required, others).size
}

pub spec fn best_choice(required: [Job], others: [Job]) -> [Job] {
  claim result.size <= others.size
  claim is_among(result, others) and if fits(required) { fits(required + result) }
  decreases others.size

  last = others.last() else return []
  rest = others[..others.size - 1]
  left_out = best_choice(required, rest)
  if not fits(required + [last]) { return left_out }
  taken = [last] + best_choice(required + [last], rest)
  if taken.size > left_out.size { taken } else { left_out }
}

pub proof fn no_choice_is_larger(required: [Job], others: [Job], rival: [Job]) {
  require is_among(rival, others) and fits(required + rival)
  claim rival.size <= best_choice(required, others).size
  decreases others.size

  if others.last() is some(last) {
    spec rest = others[..others.size - 1]
    if rival.find(last) is some(at) {
      prove fits(required + [last] + rival.without(at))
      prove fits(required + [last])
      no_choice_is_larger(required + [last], rest, rival.without(at))
    } else {
      no_choice_is_larger(required, rest, rival)
    }
  } else if rival.first() is some(job) {
    prove rival.count_of(job) > 0
  }
}

pub proof fn no_order_saves_more(required: [Job], others: [Job], order: [Job]) {
  require is_permutation(order, required + others) and is_among(required, saved_in(order))
  claim saved_in(order).size <= most_with(required, others)

  jobs.what_is_saved_fits(order)
  no_choice_is_larger(required, others, apart_from(saved_in(order), required))
}

// It doesn't matter how the others are listed, or whether those that don't fit are left out.
proof fn misfits_are_ignored(required: [Job], these: [Job], those: [Job]) {
  require fits(required) and every job in these {
    if fits(required + [job]) { these.count_of(job) <= those.count_of(job) }
  }

  claim most_with(required, these) <= most_with(required, those)

  spec best = best_choice(required, these)
  prove every job in best { fits(required + [job]) } by {
    jobs.fewer_jobs_fit(required + [job], required + best)
  }

  prove every job: Job { best.count_of(job) <= those.count_of(job) } by { cases best.has(job) }
  no_choice_is_larger(required, those, best)
}

// Beside the kept jobs, a queue can only save unlisted ones that have some room.
pub proof fn only_unlisted_count(listed: [Job], unlisted: [Job], queued: [Job]) {
  require unlisted.all_distinct(job => job.task.id) and queued.all_distinct(job => job.task.id)
  require every job in unlisted { not listed.has(job) and (job.room == 0 or queued.has(job)) }
  require every job in queued { listed.has(job) or unlisted.has(job) }

  spec held = kept_of(listed)

  require is_among(held, queued)

  claim most_with(held, unlisted) == most_with(held, apart_from(queued, held))

  spec rest = apart_from(queued, held)
  kept.no_other_fits(listed)
  prove every job: Job { unlisted.count_of(job) <= 1 and queued.count_of(job) <= 1 }
  prove every job: Job {
    held.count_of(job) + rest.count_of(job) == queued.count_of(job)
  }

  prove every job in unlisted {
    if fits(held + [job]) { unlisted.count_of(job) <= rest.count_of(job) }
  } by {
    jobs.fitting_job_has_room(held + [job], job)
  }

  prove every job in rest { queued.has(job) and not held.has(job) }
  misfits_are_ignored(held, unlisted, rest)
  misfits_are_ignored(held, rest, unlisted)
}

// ## More room

pub spec fn has_as_much_room(eased: [Job], jobs: [Job]) -> Bool {
  eased.size == jobs.size and every i, job in jobs {
    eased[i].task.days == job.task.days and eased[i].room >= job.room
  }
}

proof fn more_room_still_fits(eased: [Job], jobs: [Job]) {
  require has_as_much_room(eased, jobs)
  claim every room: Int { days_due_within(eased, room) <= days_due_within(jobs, room) }

  if jobs.size > 0 {
    more_room_still_fits(eased[..jobs.size - 1], jobs[..jobs.size - 1])
  }
}

pub proof fn more_room_saves_no_fewer(
  eased_required: [Job],
  required: [Job],
  eased: [Job],
  others: [Job],
) {
  require has_as_much_room(eased_required, required) and has_as_much_room(eased, others)
  claim most_with(eased_required, eased) >= most_with(required, others)
  decreases others.size

  if others.size > 0 {
    spec last = others.size - 1
    more_room_still_fits(eased_required + [eased[last]], required + [others[last]])
    more_room_saves_no_fewer(eased_required, required, eased[..last], others[..last])
    more_room_saves_no_fewer(
      eased_required + [eased[last]],
      required + [others[last]],
      eased[..last],
      others[..last],
    )
  }
}

pub spec fn ids_of(jobs: [Job]) -> [Text] { jobs.map(job => job.task.id) }

// More room only costs a listed job its place if it gives one to another.
pub proof fn same_are_kept(eased: [Job], listed: [Job]) {
  require has_as_much_room(eased, listed) and ids_of(eased) == ids_of(listed)
  require listed.all_distinct(job => job.task.id)
  require every job in kept_of(eased) { kept_of(listed).any(it => it.task.id == job.task.id) }
  claim has_as_much_room(kept_of(eased), kept_of(listed))
  claim ids_of(kept_of(eased)) == ids_of(kept_of(listed))

  if listed.size > 0 {
    spec last = listed.size - 1
    spec (now, was) = (kept_of(eased[..last]), kept_of(listed[..last]))
    prove every i in 0..listed.size { eased[i].task.id == ids_of(eased)[i] == listed[i].task.id }
    prove every job in now {
      eased[..last].has(job) and job.task.id != listed[last].task.id
    }

    prove every job in was {
      listed[..last].has(job) and job.task.id != listed[last].task.id
    }

    prove every job in now { kept_of(eased).has(job) }
    same_are_kept(eased[..last], listed[..last])
    more_room_still_fits(now + [eased[last]], was + [listed[last]])
    prove fits(now + [eased[last]]) == fits(was + [listed[last]])
  }
}
