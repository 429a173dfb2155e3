// The crew's order of work, and what comes of it.
import calls { Seen }
import time { Date }
import server/backend { Now, Tx, User }
import ../share/limits { days_to_shade }
import ./access
import ./activity
import ./offers { Offer, Terms, are_true_offers }
import ./outlook {
  Outlook, Tally, are_only_lost_if_reached, is_queued, is_safe, is_true_to, outlooks, shows_all,
  shows_order,
}
import ./planning/jobs { Job, Task, fits }
import ./planning/kept { kept_of }
import ./reordering { is_moved, move_before }
import ./site_settings { Site, site_of }
import ./state { State }
import ./survey { Survey }

pub type Standing =
  | kept       // The best order saves it.
  | gives_way  // Some order would, but none that saves those kept above it.
  | hopeless   // No order can.

// `standing` is none once its work has begun, since no order can then help it or harm it.
pub data ListedFind { find: Outlook, standing: Standing? }

// `rest_days` are those ahead on which the crew doesn't work.
pub data Plan {
  today: Date,
  site: Site,
  zone_count: Int,
  tally: Tally,
  in_hand: Outlook?,
  is_overrunning: Bool,
  queue: List<Outlook>,
  lost: List<Outlook>,
  must_save: List<ListedFind>,
  offers: List<Offer>,
  rest_days: List<Date>,
}

export query current(user: User, db: State, now: Now) -> Plan {
  claim if succeeds { shows_present_order(Survey(db, user, now), result) }
  claim if succeeds {
    are_true_offers(Survey(db, user, now), result.queue, result.offers)
  }

  claim if succeeds { shows_list(Survey(db, user, now), result.must_save) }

  site = Survey(db, user, now)
  plan = Plan(site, site_of(db))
  proof survey.kept_are_queued(site, site.crew(), site.queue())
  plan
}

// Each find that isn't lifted is shown once, with its own days, and the figures add up.
spec fn shows_present_order(site: Survey, plan: Plan) -> Bool {
  shows_order(site.crew(), site.queue(), plan.queue)
    and shows_waiting(site, plan.queue + plan.lost)
    and (every find in plan.lost { find.arrival <= site.today })
    and shows_in_hand(site, plan.in_hand)
    and plan.tally.saved + plan.tally.in_time == site.begun_in_time() + plan.queue.count(is_safe)
}

spec fn shows_waiting(site: Survey, shown: [Outlook]) -> Bool {
  shown.all_distinct(find => find.id)
    and (every find in shown { is_true_to(site, find) and find.stage is :waiting })
    and every id, find in site.finds {
      if find.stage is :waiting { shown.any(it => it.id == id) }
    }
}

spec fn shows_in_hand(site: Survey, shown: Outlook?) -> Bool {
  find = shown else return every _, it in site.finds { it.stage is not :started(_) }
  is_true_to(site, find) and find.stage is :started(_)
}

// The list is shown in its order, and each waiting find with its true standing.
spec fn shows_list(site: Survey, shown: [ListedFind]) -> Bool {
  listed = site.listed_jobs(site.crew())
  shown.map(it => it.find.id) == site.must_save
    and every it in shown { is_true_to(site, it.find) and has_true_standing(it, listed) }
}

spec fn has_true_standing(shown: ListedFind, listed: [Job]) -> Bool {
  (shown.standing is not none) == (shown.find.stage is :waiting) and every job in listed {
    if job.task.id == shown.find.id {
      (shown.standing == :kept) == kept_of(listed).has(job)
        and (shown.standing == :hopeless) == (not fits([job]))
    }
  }
}

pub fn Plan.new(site: Survey, take settings: Site) -> Plan {
  claim shows_present_order(site, result)
  claim are_true_offers(site, result.queue, result.offers)
  claim shows_list(site, result.must_save)

  queue = site.queue()
  proof survey.kept_are_queued(site, site.crew(), queue)
  finds = outlooks(site, queue)
  proof sorting_out_loses_nothing(site, finds)
  ahead = site.today.through(site.today.plus_days(days_to_shade) else site.today)
  Plan {
    today: site.today,
    site: settings,
    zone_count: site.zones.size,
    tally: Tally(finds),
    in_hand: finds.first_where(find => find.stage is :started(_)),
    is_overrunning: site.is_overrunning(),
    queue: finds.filter(is_queued),
    lost: finds.filter(find => find.verdict is :lost),
    must_save: listed_finds(site, finds),
    offers: offers.all(site, queue, finds),
    rest_days: ahead.filter(day => not site.calendar.is_working(day.day_number())),
  }
}

fn listed_finds(site: Survey, finds: [Outlook]) -> List<ListedFind> {
  proved require shows_all(site, finds)
  claim shows_list(site, result)

  proof survey.listed_once_each(site)
  (listed, kept) = (site.crew().jobs(site.listed()), site.kept())
  prove listed == site.listed_jobs(site.crew())
  var shown = List<ListedFind>()
  for at, id in site.must_save {
    invariant shown.map(it => it.find.id) == site.must_save[..at]
    invariant every it in shown { is_true_to(site, it.find) and has_true_standing(it, listed) }

    find = finds.first_where(it => it.id == id) else panic("every listed find exists")
    job = listed.first_where(it => it.task.id == id)
    prove (job is not none) == (find.stage is :waiting)
    shown.push(ListedFind { find, standing: job.map(it => standing(it, kept)) })
  }

  shown
}

fn standing(job: Job, kept: [Job]) -> Standing {
  proved require fits(kept)
  claim (result is :kept) == kept.has(job) and (result is :hopeless) == (not fits([job]))

  prove fits([job]) == (job.task.days <= job.room) by {
    if fits([job]) { jobs.fitting_job_has_room([job], job) }
  }

  prove if kept.has(job) { job.task.days <= job.room } by { jobs.fitting_job_has_room(kept, job) }
  if kept.has(job) { return :kept }
  if job.task.days <= job.room { :gives_way } else { :hopeless }
}

proof fn sorting_out_loses_nothing(site: Survey, finds: [Outlook]) {
  require shows_all(site, finds) and are_only_lost_if_reached(site, finds)

  spec (queue, lost) = (finds.filter(is_queued), finds.filter(find => find.verdict is :lost))
  claim shows_waiting(site, queue + lost)
  claim every find in lost { find.arrival <= site.today }
  claim every find in queue { is_true_to(site, find) }
  claim every _, find in site.finds {
    if find.stage is :started(_) { finds.any(it => it.stage is :started(_)) }
  }
}

// Puts a find just before another, or else last. It goes by ids and not by places, so it does what
// the leader meant even if their screen is behind.
export mutation move(user: User, edit db: State, edit tx: Tx, id: Text, before: Text?) {
  // The others keep their order.
  spec was = Survey(old db, user, (old tx).now).queue().map(task => task.id)
  claim if succeeds { is_moved(was, db.order, id, before) }

  find = access.find(db, user, id, :lead_crew)
  var order = Survey(db, user, tx.now).queue().map(task => task.id)
  to = move_before(edit order, id, before)
  db.order = order
  activity.log(edit db, edit tx, :find_reordered(find.name, to + 1))
}

// The server works the offers out again, and the terms that the leader saw are only compared.
export mutation adopt(user: User, edit db: State, edit tx: Tx, seen: Seen<Terms>) {
  // What's adopted is what the leader saw, and is still on offer.
  claim if succeeds and current(user, old db, (old tx).now) returns shown {
    shown.offers.any(offer => offer.terms == seen.value)
  }

  claim if succeeds { db.order == seen.value.order }

  // The crew then follows it. It's the best order, or for the second choice, no order saves more.
  claim if succeeds and Survey(db, user, (old tx).now) returns site and site.crew() returns crew {
    if site.queue() returns queue and site.kept() returns kept {
      queue.map(task => task.id) == db.order
        and crew.is_best(queue, if seen.value.choice is :best { kept } else { [] })
    }
  }

  access.permit(user, :lead_crew)
  terms = offers.as_seen(current(user, db, tx.now).offers, seen)
  gain = terms.difference.gain()
  spec was = Survey(db, user, tx.now)
  proof survey.kept_are_queued(was, was.crew(), was.queue())
  spec adopted = offers.order_for(was, terms.choice)
  prove terms.order == adopted.map(task => task.id)
  proof survey.reordering_loses_nothing(was, was.queue(), adopted)
  prove was.crew().is_best(adopted, if terms.choice is :best { was.kept() } else { [] })
  db.order = terms.order
  activity.log(edit db, edit tx, :suggestion_adopted(gain))
  proof adopted_is_the_queue(was, Survey(db, user, (old tx).now), adopted)
}

proof fn adopted_is_the_queue(was: Survey, site: Survey, adopted: [Task]) {
  require identical(site.finds, was.finds) and identical(site.zones, was.zones)
  require site.today == was.today and site.order == adopted.map(task => task.id)
  require was.is_workable(adopted) and was.is_complete(adopted)
  claim every queue: [Task] {
    if site.is_queue(queue) { queue == adopted }
  } by {
    survey.follows_saved_order(site, adopted, queue)
  }
}
