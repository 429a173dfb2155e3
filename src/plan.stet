// The crew's order of work, and what comes of it.
import calls { Seen }
import time { Date }
import server/backend { Now, Tx, User }
import ../share/limits { days_to_shade }
import ./access
import ./activity
import ./outlook {
  Difference, Mention, Outlook, Tally, are_only_lost_if_reached, is_on_course, is_queued, is_safe,
  is_true_to, outlooks, shows_all, shows_order,
}
import ./planning/forecast { Crew }
import ./planning/fullest { suggest_fullest }
import ./planning/jobs { Job, Task, fits }
import ./planning/kept {
  keeping_respects_list, kept_of, respects_list, respects_list_for_its_total,
}
import ./planning/suggestion { suggest }
import ./reordering { is_moved, move_before }
import ./site_settings { Site, site_of }
import ./state { State }
import ./survey { Survey }

// `difference` is from the present order, which may miss kept finds too. So `misses` names all the
// kept finds that this order doesn't save.
pub data Suggestion { order: List<Text>, difference: Difference, misses: List<Mention> }

pub type Standing =
  | kept       // The best order saves it.
  | gives_way  // Some order would, but none that saves those kept above it.
  | hopeless   // No order can.

// `standing` is none once its work has begun, since no order can then help it or harm it.
pub data ListedFind { find: Outlook, standing: Standing? }

// `suggestion` is the best order, or none if the present one is as good. `second_choice` saves the
// greatest number, and is none unless that's more than both. `rest_days` are those ahead on which
// the crew doesn't work.
pub data Plan {
  today: Date,
  site: Site,
  zone_count: Int,
  tally: Tally,
  in_hand: Outlook?,
  is_overrunning: Bool,
  queue: List<Outlook>,
  lost: List<Outlook>,
  must_save: List<ListedFind>,
  suggestion: Suggestion?,
  suggested_queue: List<Outlook>,
  second_choice: Suggestion?,
  second_queue: List<Outlook>,
  rest_days: List<Date>,
}

export query current(user: User, db: State, now: Now) -> Plan {
  claim if succeeds { shows_present_order(Survey(db, user, now), result) }
  claim if succeeds { shows_best_order(Survey(db, user, now), result) }
  claim if succeeds { offers_the_most(Survey(db, user, now), result) }
  claim if succeeds { shows_list(Survey(db, user, now), result.must_save) }

  Plan(Survey(db, user, now), site_of(db))
}

// Each find that isn't lifted is shown once, with its own days, and the figures add up.
spec fn shows_present_order(site: Survey, plan: Plan) -> Bool {
  shows_order(site.crew(), site.queue(), plan.queue)
    and shows_waiting(site, plan.queue + plan.lost)
    and (every find in plan.lost { find.arrival <= site.today })
    and shows_in_hand(site, plan.in_hand)
    and plan.tally.saved + plan.tally.in_time == site.begun_in_time() + plan.queue.count(is_safe)
}

spec fn shows_waiting(site: Survey, shown: [Outlook]) -> Bool {
  shown.all_distinct(find => find.id)
    and (every find in shown { is_true_to(site, find) and find.stage is :waiting })
    and every id, find in site.finds {
      if find.stage is :waiting { shown.any(it => it.id == id) }
    }
}

spec fn shows_in_hand(site: Survey, shown: Outlook?) -> Bool {
  find = shown else return every _, it in site.finds { it.stage is not :started(_) }
  is_true_to(site, find) and find.stage is :started(_)
}

// The order that's suggested, or the present one if none is, saves every kept find, and no order
// that does so saves more. It only gives up a listed find for one that's above it.
spec fn shows_best_order(site: Survey, plan: Plan) -> Bool {
  (crew, queue, kept) = (site.crew(), site.queue(), site.kept())
  best = suggest(crew, queue, kept)
  shown = if plan.suggestion is none { plan.queue } else { plan.suggested_queue }
  shows_order(crew, best, shown)
    and (every find in shown { is_true_to(site, find) })
    and crew.is_best(best, kept)
    and respects_list(best.map(task => crew.job_for(task)), site.listed_jobs(crew))
    and shown.count(is_safe) == crew.saves(best)
    and (plan.suggestion is none) == crew.is_best(queue, kept)
    and if plan.suggestion is some(suggestion) { is_offered(suggestion, best, shown, plan.queue) }
}

// No order saves more than the second choice, which is only offered if it beats both the present
// order and the suggested one. It only gives up a listed find for that total, or for one above it.
spec fn offers_the_most(site: Survey, plan: Plan) -> Bool {
  (crew, queue) = (site.crew(), site.queue())
  to_beat = max(plan.queue.count(is_safe), plan.suggested_queue.count(is_safe))
  second = plan.second_choice else return none_saves_more(crew, queue, to_beat)
  fullest = suggest_fullest(crew, queue, site.listed_jobs(crew))
  shows_order(crew, fullest, plan.second_queue)
    and (every find in plan.second_queue { is_true_to(site, find) })
    and to_beat < plan.second_queue.count(is_safe)
    and none_saves_more(crew, queue, plan.second_queue.count(is_safe))
    and respects_list_for_its_total(fullest.map(task => crew.job_for(task)), site.listed_jobs(crew))
    and is_offered(second, fullest, plan.second_queue, plan.queue)
}

spec fn none_saves_more(crew: Crew, queue: [Task], most: Int) -> Bool {
  every rival: [Task] {
    if is_permutation(rival, queue) { crew.saves(rival) <= most }
  }
}

// The list is shown in its order, and each waiting find with its true standing.
spec fn shows_list(site: Survey, shown: [ListedFind]) -> Bool {
  listed = site.listed_jobs(site.crew())
  shown.map(it => it.find.id) == site.must_save
    and every it in shown { is_true_to(site, it.find) and has_true_standing(it, listed) }
}

spec fn has_true_standing(shown: ListedFind, listed: [Job]) -> Bool {
  (shown.standing is not none) == (shown.find.stage is :waiting) and every job in listed {
    if job.task.id == shown.find.id {
      (shown.standing == :kept) == kept_of(listed).has(job)
        and (shown.standing == :hopeless) == (not fits([job]))
    }
  }
}

// Whether a suggestion is for this order, and changes the total by as many as it says.
spec fn is_offered(offer: Suggestion, order: [Task], shown: [Outlook], present: [Outlook]) -> Bool {
  offer.order == order.map(task => task.id)
    and offer.difference.gain() == shown.count(is_safe) - present.count(is_safe)
}

pub fn Plan.new(site: Survey, take settings: Site) -> Plan {
  claim shows_present_order(site, result)
  claim shows_best_order(site, result)
  claim offers_the_most(site, result)
  claim shows_list(site, result.must_save)

  queue = site.queue()
  kept = site.kept()
  proof survey.kept_are_queued(site, site.crew(), queue)
  best = suggest(site.crew(), queue, kept)
  proof survey.reordering_loses_nothing(site, queue, best)
  (finds, suggested) = (outlooks(site, queue), outlooks(site, best))
  proof sorting_out_loses_nothing(site, finds)
  proof queue_is_as_ordered(site, site.crew(), best, suggested)
  proof keeping_respects_list(
    best.map(task => site.crew().job_for(task)),
    site.listed_jobs(site.crew()),
  )
  ahead = site.today.through(site.today.plus_days(days_to_shade) else site.today)
  var plan = Plan {
    today: site.today,
    site: settings,
    zone_count: site.zones.size,
    tally: Tally(finds),
    in_hand: finds.first_where(find => find.stage is :started(_)),
    is_overrunning: site.is_overrunning(),
    queue: finds.filter(is_queued),
    lost: finds.filter(find => find.verdict is :lost),
    must_save: listed_finds(site, finds),
    suggestion: if best == queue { none } else { Suggestion(finds, suggested, kept) },
    suggested_queue: if best == queue { [] } else { suggested.filter(is_queued) },
    second_choice: none,
    second_queue: [],
    rest_days: ahead.filter(day => not site.calendar.is_working(day.day_number())),
  }

  // With nothing kept, the best order already saves the greatest number.
  prove if kept.is_empty() { none_saves_more(site.crew(), queue, site.crew().saves(best)) } by {
    best_of_all_saves_the_most(site.crew(), queue, best, kept)
  }

  if not kept.is_empty() { plan.offer_the_most(site, finds, kept) }
  plan
}

// Adds the second choice to a plan, if it needs one. `finds` are in the present order.
fn Plan.offer_the_most(edit self, site: Survey, finds: [Outlook], kept: [Job]) {
  proved require shows_all(site, finds) and @second_choice is none
  proved require finds.count(is_on_course) == @queue.count(is_safe) + site.started_in_time()
  claim identical(self, Plan {
    ..old self,
    second_choice: @second_choice,
    second_queue: @second_queue,
  })

  claim offers_the_most(site, self)

  queue = site.queue()
  listed = site.crew().jobs(site.listed())
  prove listed == site.listed_jobs(site.crew())
  proof survey.kept_are_queued(site, site.crew(), queue)
  fullest = suggest_fullest(site.crew(), queue, listed)
  proof survey.reordering_loses_nothing(site, queue, fullest)
  second = outlooks(site, fullest)
  proof queue_is_as_ordered(site, site.crew(), fullest, second)
  second_queue = second.filter(is_queued)
  proof best_of_all_saves_the_most(site.crew(), queue, fullest, [])
  if second_queue.count(is_safe) > max(@queue.count(is_safe), @suggested_queue.count(is_safe)) {
    @second_choice = Suggestion(finds, second, kept)
    @second_queue = second_queue
  }
}

proof fn best_of_all_saves_the_most(crew: Crew, queue: [Task], best: [Task], kept: [Job]) {
  require is_permutation(best, queue) and crew.is_best(best, kept) and kept.is_empty()
  claim none_saves_more(crew, queue, crew.saves(best))

  prove every rival: [Task] { crew.saves_all(rival, kept) }
}

fn listed_finds(site: Survey, finds: [Outlook]) -> List<ListedFind> {
  proved require shows_all(site, finds)
  claim shows_list(site, result)

  proof survey.listed_once_each(site)
  (listed, kept) = (site.crew().jobs(site.listed()), site.kept())
  prove listed == site.listed_jobs(site.crew())
  var shown = List<ListedFind>()
  for at, id in site.must_save {
    invariant shown.map(it => it.find.id) == site.must_save[..at]
    invariant every it in shown { is_true_to(site, it.find) and has_true_standing(it, listed) }

    find = finds.first_where(it => it.id == id) else panic("every listed find exists")
    job = listed.first_where(it => it.task.id == id)
    prove (job is not none) == (find.stage is :waiting)
    shown.push(ListedFind { find, standing: job.map(it => standing(it, kept)) })
  }

  shown
}

fn standing(job: Job, kept: [Job]) -> Standing {
  proved require fits(kept)
  claim (result is :kept) == kept.has(job) and (result is :hopeless) == (not fits([job]))

  prove fits([job]) == (job.task.days <= job.room) by {
    if fits([job]) { jobs.fitting_job_has_room([job], job) }
  }

  prove if kept.has(job) { job.task.days <= job.room } by { jobs.fitting_job_has_room(kept, job) }
  if kept.has(job) { return :kept }
  if job.task.days <= job.room { :gives_way } else { :hopeless }
}

proof fn sorting_out_loses_nothing(site: Survey, finds: [Outlook]) {
  require shows_all(site, finds) and are_only_lost_if_reached(site, finds)

  spec (queue, lost) = (finds.filter(is_queued), finds.filter(find => find.verdict is :lost))
  claim shows_waiting(site, queue + lost)
  claim every find in lost { find.arrival <= site.today }
  claim every find in queue { is_true_to(site, find) }
  claim every _, find in site.finds {
    if find.stage is :started(_) { finds.any(it => it.stage is :started(_)) }
  }
}

proof fn queue_is_as_ordered(site: Survey, crew: Crew, order: [Task], finds: [Outlook]) {
  spec queue = finds.filter(is_queued)

  require shows_all(site, finds) and shows_order(crew, order, queue)

  claim every find in queue { is_true_to(site, find) }
  claim queue.map(find => find.id) == order.map(task => task.id)
}

fn Suggestion.new(present: [Outlook], suggested: [Outlook], kept: [Job]) -> Suggestion {
  proved require present.all_distinct(find => find.id) and suggested.all_distinct(find => find.id)
  claim result.order == suggested.filter(is_queued).map(find => find.id)
  claim result.difference.is_between(present, suggested)
  claim result.difference.gain() == suggested.count(is_on_course) - present.count(is_on_course)

  order = suggested.filter(is_queued).map(find => find.id)
  misses =
    suggested.filter(find => not is_on_course(find) and kept.any(job => job.task.id == find.id))
  Suggestion {
    order,
    difference: Difference(present, suggested),
    misses: misses.map(find => Mention(find)),
  }
}

// Puts a find just before another, or else last. It goes by ids and not by places, so it does what
// the leader meant even if their screen is behind.
export mutation move(user: User, edit db: State, edit tx: Tx, id: Text, before: Text?) {
  // The others keep their order.
  spec was = Survey(old db, user, (old tx).now).queue().map(task => task.id)
  claim if succeeds { is_moved(was, db.order, id, before) }

  find = access.find(db, user, id, :lead_crew)
  var order = Survey(db, user, tx.now).queue().map(task => task.id)
  to = move_before(edit order, id, before)
  db.order = order
  activity.log(edit db, edit tx, :find_reordered(find.name, to + 1))
}

// The server works both choices out again, and the one that the leader saw is only compared.
export mutation adopt(user: User, edit db: State, edit tx: Tx, seen: Seen<Suggestion>) {
  // What's adopted is what the leader saw, and is still on offer.
  claim if succeeds and current(user, old db, (old tx).now) returns shown {
    shown.suggestion == seen.value or shown.second_choice == seen.value
  }

  claim if succeeds { db.order == seen.value.order }

  // The crew then follows it. It's the best order, or for the second choice, no order saves more.
  spec is_second = current(user, old db, (old tx).now).second_choice == seen.value
  claim if succeeds and Survey(db, user, (old tx).now) returns site and site.crew() returns crew {
    if site.queue() returns queue and site.kept() returns kept {
      queue.map(task => task.id) == db.order
        and crew.is_best(queue, if is_second { [] } else { kept })
    }
  }

  access.permit(user, :lead_crew)
  latest = still_on_offer(current(user, db, tx.now), seen)
  gain = latest.difference.gain()
  spec was = Survey(db, user, tx.now)
  proof survey.kept_are_queued(was, was.crew(), was.queue())
  spec best = offered_order(was, is_second)
  prove latest.order == best.map(task => task.id)
  proof survey.reordering_loses_nothing(was, was.queue(), best)
  prove was.crew().is_best(best, if is_second { [] } else { was.kept() })
  db.order = latest.order
  activity.log(edit db, edit tx, :suggestion_adopted(gain))
  proof adopting_is_best(was, Survey(db, user, (old tx).now), best)
}

fn still_on_offer(shown: Plan, seen: Seen<Suggestion>) -> Suggestion {
  claim if succeeds {
    result == seen.value and (shown.suggestion == result or shown.second_choice == result)
  }

  is_second = shown.suggestion is none or shown.second_choice == seen.value
  latest = (if is_second { shown.second_choice } else { shown.suggestion })
    else fail calls.invalid("The present order now saves as many as any other.")

  seen.check_unchanged(latest, message: "The suggestion has changed since you saw it. Look again.")
  latest
}

spec fn offered_order(site: Survey, is_second: Bool) -> [Task] {
  if is_second {
    suggest_fullest(site.crew(), site.queue(), site.listed_jobs(site.crew()))
  } else {
    suggest(site.crew(), site.queue(), site.kept())
  }
}

proof fn adopting_is_best(was: Survey, site: Survey, best: [Task]) {
  require identical(site.finds, was.finds) and identical(site.zones, was.zones)
  require site.today == was.today and site.order == best.map(task => task.id)
  require was.is_workable(best) and was.is_complete(best)
  claim every queue: [Task] {
    if site.is_queue(queue) { queue == best }
  } by {
    survey.follows_saved_order(site, best, queue)
  }
}
