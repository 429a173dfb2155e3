// What another date for a zone would save. Both sides of each comparison are in their best order,
// so a delay gets no credit for a find that reordering alone would save.
import time { Date }
import ../share/differences { Difference }
import ./outlook {
  Outlook, difference_between, is_between, is_on_course, is_on_course_in, outlooks, shows_all,
  shows_who_is_on_course,
}
import ./planning/forecast { Crew }
import ./planning/jobs { Task }
import ./planning/suggestion { suggest }
import ./state { Zone }
import ./survey { Survey }
import ./true_gain {
  NewDate, deadline, gain_of, is_saved_at, kept_at, listed_jobs, unlisted_jobs, most_at,
  rescues_listed,
}

// What a date would rescue and give up with the crew in its best order. If it would do something
// else in the present order, `as_ordered` says what.
pub data Impact { at_best: Difference, as_ordered: Difference? }

pub fn Impact.new(site: Survey, zone_id: Str, arrival: Date) -> Impact {
  require site.zones.has(zone_id)
  claim result.is_true(site, zone_id, arrival)

  best = difference(site, zone_id, arrival)
  present = difference_as_ordered(site, zone_id, arrival)
  Impact { at_best: best, as_ordered: if present.names_same_finds(best) { none } else { present } }
}

// A find that the date would cost in the present order is never left unsaid.
pub spec fn Impact.is_true(self, site: Survey, zone_id: Str, arrival: Date) -> Bool {
  (said, present) = (@as_ordered else @at_best, difference_as_ordered(site, zone_id, arrival))
  site.zones.has(zone_id)
    and @at_best == difference(site, zone_id, arrival)
    and is_permutation(said.gained, present.gained)
    and is_permutation(said.given_up, present.given_up)
}

pub fn difference(site: Survey, zone_id: Str, arrival: Date) -> Difference {
  require site.zones.has(zone_id)
  spec moved = NewDate { zone_id, day: arrival.day_number() }
  claim result.gain() == gain_of(site, site.crew(), moved)
  claim names_no_lifted_find(site, result)

  // The finds that it names are those that one best plan saves and the other doesn't.
  claim if result.gain() == 0 and not result.names_listed_find() {
    result.gained.is_empty()
  } else {
    is_between(result, best_outlooks(site), best_outlooks(with_arrival(site, zone_id, arrival)))
  }

  // What a date does to a listed find is never left unsaid, whatever becomes of the total.
  claim every id in site.must_save {
    (was, now) =
      (is_saved_at(site, site.crew(), none, id), is_saved_at(site, site.crew(), moved, id))
    result.gained.any(find => find.id == id and find.is_listed) == (now and not was)
      and result.given_up.any(find => find.id == id and find.is_listed) == (was and not now)
  }

  // Nobody is told that waiting would cost more finds than it saves, unless it rescues a listed
  // one.
  claim if site.zones.get(zone_id) is some(zone) and zone.arrival <= arrival {
    result.gain() >= 0 or rescues_listed(site, site.crew(), moved)
  }

  changed = with_arrival(site, zone_id, arrival)
  (before, after) = (best_outlooks(site), best_outlooks(changed))
  change = difference_between(before, after)
  prove identical(changed.crew(), site.crew())
  proof moving_is_as_defined(site, changed, site.crew(), moved)
  proof outlook.listed_are_named(site, changed, before, after, change)
  prove if site.zones.get(zone_id) is some(zone)
      and zone.arrival <= arrival
      and not rescues_listed(site, site.crew(), moved) {
    change.gain() >= 0
  } by {
    true_gain.only_a_rescue_costs(site, site.crew(), moved)
  }

  // Trading one find for another is no rescue, unless either is listed.
  if change.gain() == 0 and not change.names_listed_find() {
    Difference { gained: [], given_up: [] }
  } else {
    change
  }
}

// The same if the crew keeps to its present order, which the leader may have reasons for.
pub fn difference_as_ordered(site: Survey, zone_id: Str, arrival: Date) -> Difference {
  claim result.gain()
    == saved_as_ordered(with_arrival(site, zone_id, arrival)) - saved_as_ordered(site)
  claim names_no_lifted_find(site, result)
  claim if with_arrival(site, zone_id, arrival) returns after {
    is_between(result, outlooks(site, site.queue()), outlooks(after, after.queue()))
  }

  changed = with_arrival(site, zone_id, arrival)
  difference_between(outlooks(site, site.queue()), outlooks(changed, changed.queue()))
}

// The machines are never held, or hurried, for a find that's out of the ground.
spec fn names_no_lifted_find(site: Survey, change: Difference) -> Bool {
  every named in change.gained + change.given_up {
    site.finds.get(named.id) is some(find) and find.stage is not :lifted(_)
  }
}

spec fn saved_as_ordered(site: Survey) -> Int {
  site.started_in_time() + site.crew().saves(site.queue())
}

fn best_outlooks(site: Survey) -> List<Outlook> {
  claim shows_all(site, result) and result.count(is_on_course) == most_at(site, site.crew(), none)
  claim every id in site.must_save {
    is_on_course_in(result, id) == is_saved_at(site, site.crew(), none, id)
  }

  (crew, queue) = (site.crew(), site.queue())
  proof survey.kept_are_queued(site, crew, queue)
  best = suggest(crew, queue, site.kept())
  proof survey.reordering_loses_nothing(site, queue, best)
  proof true_gain.queue_is_enough(site, crew, queue)
  finds = outlooks(site, best)
  proof listed_are_as_defined(site, crew, best, finds)
  finds
}

proof fn listed_are_as_defined(site: Survey, crew: Crew, best: [Task], finds: [Outlook]) {
  require site.is_workable(best) and crew.saves_all(best, kept_at(site, crew, none))
  require every _, find in site.finds { site.zones.has(find.zone_id) }
  require shows_all(site, finds) and shows_who_is_on_course(site, crew, best, finds)
  claim every id in site.must_save {
    is_on_course_in(finds, id) == is_saved_at(site, crew, none, id)
  } by {
    true_gain.saves_listed_if_kept(site, crew, best, id)
    true_gain.kept_are_waiting(site, crew, none)
  }
}

fn with_arrival(site: Survey, zone_id: Str, arrival: Date) -> Survey {
  claim identical(result, Survey { ..site, zones: result.zones })
  claim every id: Text {
    result.zones.get(id)
      == site.zones.get(id).map(zone => if id == zone_id { Zone { ..zone, arrival } } else { zone })
  }

  var changed = copy site
  if edit changed.zones.get(zone_id) is some(zone) { zone.arrival = arrival }
  changed
}

proof fn moving_is_as_defined(site: Survey, changed: Survey, crew: Crew, moved: NewDate) {
  require identical(changed, Survey { ..site, zones: changed.zones })
  require every _, find in site.finds {
    deadline(changed, find, none) == deadline(site, find, moved)
  }

  claim most_at(changed, crew, none) == most_at(site, crew, moved)
  claim every id in site.must_save {
    is_saved_at(changed, crew, none, id) == is_saved_at(site, crew, moved, id)
  }

  survey.listed_once_each(site)
  prove changed.listed_finds() == site.listed_finds()
  prove listed_jobs(changed, crew, none) == listed_jobs(site, crew, moved)
  prove unlisted_jobs(changed, crew, none) == unlisted_jobs(site, crew, moved)
}
