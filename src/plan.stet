// The crew's order of work, and what comes of it.
import calls { Seen }
import time { Date }
import server/backend { Now, Tx, User }
import ../share/limits { days_to_shade }
import ./access
import ./activity
import ./outlook {
  Difference, Outlook, Tally, are_only_lost_if_reached, is_on_course, is_queued, is_safe,
  is_true_to, outlooks, shows_all, shows_order,
}
import ./planning/forecast { Crew }
import ./planning/jobs { Job, Task }
import ./planning/suggestion { suggest }
import ./site_settings { Site, site_of }
import ./state { State }
import ./survey { Survey }

pub data Suggestion { order: List<Text>, difference: Difference }

pub type Standing =
  | kept       // The best order saves it.
  | gives_way  // Some order would, but none that saves those kept above it.
  | hopeless   // No order can.

// `standing` is none once its work has begun, since no order can then help it or harm it.
pub data ListedFind { find: Outlook, standing: Standing? }

// `suggestion` is the best order, or none if the present one is as good. `second_choice` saves the
// greatest number, and is none unless that's more than both. `rest_days` are those ahead on which
// the crew doesn't work.
pub data Plan {
  today: Date,
  site: Site,
  zone_count: Int,
  tally: Tally,
  in_hand: Outlook?,
  is_overrunning: Bool,
  queue: List<Outlook>,
  lost: List<Outlook>,
  must_save: List<ListedFind>,
  suggestion: Suggestion?,
  suggested_queue: List<Outlook>,
  second_choice: Suggestion?,
  second_queue: List<Outlook>,
  rest_days: List<Date>,
}

export query current(user: User, db: State, now: Now) -> Plan {
  claim if succeeds { shows_present_order(Survey(db, user, now), result) }
  claim if succeeds { shows_best_order(Survey(db, user, now), result) }
  claim if succeeds { offers_the_most(Survey(db, user, now), result) }

  Plan(Survey(db, user, now), site_of(db))
}

// Each find that isn't lifted is shown once, with its own days, and the figures add up.
spec fn shows_present_order(site: Survey, plan: Plan) -> Bool {
  shows_order(site.crew(), site.queue(), plan.queue)
    and shows_waiting(site, plan.queue + plan.lost)
    and (every find in plan.lost { find.arrival <= site.today })
    and shows_in_hand(site, plan.in_hand)
    and plan.tally.saved + plan.tally.in_time == site.begun_in_time() + plan.queue.count(is_safe)
}

spec fn shows_waiting(site: Survey, shown: [Outlook]) -> Bool {
  shown.all_distinct(find => find.id)
    and (every find in shown { is_true_to(site, find) and find.stage is :waiting })
    and every id, find in site.finds {
      if find.stage is :waiting { shown.any(it => it.id == id) }
    }
}

spec fn shows_in_hand(site: Survey, shown: Outlook?) -> Bool {
  find = shown else return every _, it in site.finds { it.stage is not :started(_) }
  is_true_to(site, find) and find.stage is :started(_)
}

// The order that's suggested, or the present one if none is, saves every kept find, and no order
// that does so saves more.
spec fn shows_best_order(site: Survey, plan: Plan) -> Bool {
  (crew, queue, kept) = (site.crew(), site.queue(), site.kept())
  best = suggest(crew, queue, kept)
  shown = if plan.suggestion is none { plan.queue } else { plan.suggested_queue }
  shows_order(crew, best, shown)
    and (every find in shown { is_true_to(site, find) })
    and crew.is_best(best, kept)
    and shown.count(is_safe) == crew.saves(best)
    and (plan.suggestion is none) == crew.is_best(queue, kept)
    and if plan.suggestion is some(suggestion) { is_offered(suggestion, best, shown, plan.queue) }
}

// No order saves more than the fullest of the present one and those on offer.
spec fn offers_the_most(site: Survey, plan: Plan) -> Bool {
  (crew, queue) = (site.crew(), site.queue())
  fullest = suggest(crew, queue)
  first = max(plan.queue.count(is_safe), plan.suggested_queue.count(is_safe))
  second = plan.second_choice else return crew.is_best(fullest, []) and first == crew.saves(fullest)
  shows_order(crew, fullest, plan.second_queue)
    and (every find in plan.second_queue { is_true_to(site, find) })
    and crew.is_best(fullest, [])
    and first < plan.second_queue.count(is_safe) == crew.saves(fullest)
    and is_offered(second, fullest, plan.second_queue, plan.queue)
}

// Whether a suggestion is for this order, and changes the total by as many as it says.
spec fn is_offered(offer: Suggestion, order: [Task], shown: [Outlook], present: [Outlook]) -> Bool {
  offer.order == order.map(task => task.id)
    and offer.difference.gain() == shown.count(is_safe) - present.count(is_safe)
}

pub fn Plan.new(site: Survey, take settings: Site) -> Plan {
  claim shows_present_order(site, result)
  claim shows_best_order(site, result)
  claim offers_the_most(site, result)

  queue = site.queue()
  kept = site.kept()
  best = suggest(site.crew(), queue, kept)
  fullest = if kept.is_empty() { copy best } else { suggest(site.crew(), queue) }
  proof survey.reordering_loses_nothing(site, queue, best)
  proof survey.reordering_loses_nothing(site, queue, fullest)
  (finds, suggested) = (outlooks(site, queue), outlooks(site, best))
  second = if fullest == best { copy suggested } else { outlooks(site, fullest) }
  has_second =
    second.count(is_on_course) > max(finds.count(is_on_course), suggested.count(is_on_course))
  proof sorting_out_loses_nothing(site, finds)
  proof queue_is_as_ordered(site, site.crew(), best, suggested)
  ahead = site.today.through(site.today.plus_days(days_to_shade) else site.today)
  Plan {
    today: site.today,
    site: settings,
    zone_count: site.zones.size,
    tally: Tally(finds),
    in_hand: finds.first_where(find => find.stage is :started(_)),
    is_overrunning: site.is_overrunning(),
    queue: finds.filter(is_queued),
    lost: finds.filter(find => find.verdict is :lost),
    must_save: listed_finds(site, finds),
    suggestion: if best == queue { none } else { Suggestion(finds, suggested) },
    suggested_queue: if best == queue { [] } else { suggested.filter(is_queued) },
    second_choice: if has_second { Suggestion(finds, second) } else { none },
    second_queue: if has_second { second.filter(is_queued) } else { [] },
    rest_days: ahead.filter(day => not site.calendar.is_working(day.day_number())),
  }
}

fn listed_finds(site: Survey, finds: [Outlook]) -> List<ListedFind> {
  (listed, kept) = (site.crew().jobs(site.listed()), site.kept())
  site.must_save.map(id => ListedFind {
    find: finds.first_where(find => find.id == id) else panic("every listed find exists"),
    standing: listed.first_where(job => job.task.id == id).map(job => standing(job, kept)),
  })
}

fn standing(job: Job, kept: [Job]) -> Standing {
  if kept.has(job) { return :kept }
  if job.task.days <= job.room { :gives_way } else { :hopeless }
}

proof fn sorting_out_loses_nothing(site: Survey, finds: [Outlook]) {
  require shows_all(site, finds) and are_only_lost_if_reached(site, finds)

  spec (queue, lost) = (finds.filter(is_queued), finds.filter(find => find.verdict is :lost))
  claim shows_waiting(site, queue + lost)
  claim every find in lost { find.arrival <= site.today }
  claim every find in queue { is_true_to(site, find) }
  claim every _, find in site.finds {
    if find.stage is :started(_) { finds.any(it => it.stage is :started(_)) }
  }
}

proof fn queue_is_as_ordered(site: Survey, crew: Crew, order: [Task], finds: [Outlook]) {
  spec queue = finds.filter(is_queued)

  require shows_all(site, finds) and shows_order(crew, order, queue)

  claim every find in queue { is_true_to(site, find) }
  claim queue.map(find => find.id) == order.map(task => task.id)
}

fn Suggestion.new(present: [Outlook], suggested: [Outlook]) -> Suggestion {
  proved require present.all_distinct(find => find.id) and suggested.all_distinct(find => find.id)
  claim result.order == suggested.filter(is_queued).map(find => find.id)
  claim result.difference.is_between(present, suggested)
  claim result.difference.gain() == suggested.count(is_on_course) - present.count(is_on_course)

  order = suggested.filter(is_queued).map(find => find.id)
  Suggestion { order, difference: Difference(present, suggested) }
}

// Puts a find just before another, or else last. It goes by ids and not by places, so it does what
// the leader meant even if their screen is behind.
export mutation move(user: User, edit db: State, edit tx: Tx, id: Text, before: Text?) {
  // The others keep their order.
  spec was = Survey(old db, user, (old tx).now).queue().map(task => task.id)
  claim if succeeds { is_moved(was, db.order, id, before) }

  find = access.find(db, user, id, :lead_crew)
  var order = Survey(db, user, tx.now).queue().map(task => task.id)
  to = move_before(edit order, id, before)
  db.order = order
  activity.log(edit db, edit tx, :find_reordered(find.name, to + 1))
}

pub spec fn is_moved(was: [Text], now: [Text], id: Str, before: Text?) -> Bool {
  from = was.find(id) else return false
  any to in 0..now.size {
    now[to] == id and now.get(to + 1) == before and now.without(to) == was.without(from)
  }
}

// Returns its new place.
pub fn move_before(edit order: List<Text>, id: Str, before: Text?) -> Size {
  claim if succeeds { is_moved(old order, order, id, before) }

  from = order.find(id) else fail calls.invalid("That find is no longer waiting.")
  _ = order.remove(from)
  to = (if before is some(other) { order.find(other) } else { order.size })
    else fail calls.invalid("The order has just changed. Try again.")

  order.insert(to, id)
  to
}

// The server works both choices out again, and the one that the leader saw is only compared.
export mutation adopt(user: User, edit db: State, edit tx: Tx, seen: Seen<Suggestion>) {
  // What's adopted is what the leader saw, and is still on offer.
  claim if succeeds and current(user, old db, (old tx).now) returns shown {
    shown.suggestion == seen.value or shown.second_choice == seen.value
  }

  claim if succeeds { db.order == seen.value.order }

  // The crew then follows it. It's the best order, or for the second choice, no order saves more.
  spec is_second = current(user, old db, (old tx).now).second_choice == seen.value
  claim if succeeds and Survey(db, user, (old tx).now) returns site and site.crew() returns crew {
    if site.queue() returns queue and site.kept() returns kept {
      queue.map(task => task.id) == db.order
        and crew.is_best(queue, if is_second { [] } else { kept })
    }
  }

  access.permit(user, :lead_crew)
  Plan { suggestion, second_choice, .. } = current(user, db, tx.now)
  latest = (if suggestion is none or second_choice == seen.value {
    second_choice
  } else {
    suggestion
  }) else fail calls.invalid("The present order now saves as many as any other.")

  seen.check_unchanged(latest, message: "The suggestion has changed since you saw it. Look again.")
  gain = latest.difference.gain()
  spec was = Survey(db, user, tx.now)
  spec best = if is_second {
    suggest(was.crew(), was.queue())
  } else {
    suggest(was.crew(), was.queue(), was.kept())
  }

  proof survey.reordering_loses_nothing(was, was.queue(), best)
  db.order = latest.order
  activity.log(edit db, edit tx, :suggestion_adopted(gain))
  proof adopting_is_best(was, Survey(db, user, (old tx).now), best)
}

proof fn adopting_is_best(was: Survey, site: Survey, best: [Task]) {
  require identical(site.finds, was.finds) and identical(site.zones, was.zones)
  require site.today == was.today and site.order == best.map(task => task.id)
  require was.is_workable(best) and was.is_complete(best)
  claim every queue: [Task] {
    if site.is_queue(queue) { queue == best }
  } by {
    survey.follows_saved_order(site, best, queue)
  }
}
