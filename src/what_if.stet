// What another date for a zone would save. Both sides of each comparison are in their best order,
// so a delay gets no credit for a find that reordering alone would save.
import time { Date }
import ./outlook { Difference, Outlook, is_safe, outlooks }
import ./planning/best_order { best_order }
import ./planning/jobs { saved_by }
import ./planning/suggestion { suggest }
import ./survey { Survey }

pub fn difference(site: Survey, zone_id: Str, arrival: Date) -> Difference {
  change = Difference(at_best(site), at_best(with_arrival(site, zone_id, arrival)))

  // Trading one find for another is no rescue.
  if change.gained.size == change.given_up.size {
    Difference { gained: [], given_up: [] }
  } else {
    change
  }
}

// The same if the crew keeps to its present order, which the leader may have reasons for.
pub fn difference_as_ordered(site: Survey, zone_id: Str, arrival: Date) -> Difference {
  changed = with_arrival(site, zone_id, arrival)
  Difference(outlooks(site, site.queue()), outlooks(changed, changed.queue()))
}

// How many more finds each delay would save, from 1 day up to `max_days`.
pub fn gains(site: Survey, zone_id: Str, max_days: Size) -> List<Int> {
  baseline = most_saved(site)
  List.filled_by(max_days, i => most_saved(delayed(site, zone_id, i + 1)) - baseline)
}

pub fn later(day: Date, days: Int) -> Date {
  day.plus_days(days) else panic("a zone's date is within five years")
}

fn at_best(site: Survey) -> List<Outlook> { outlooks(site, suggest(site.crew(), site.queue())) }

// This is what counting `at_best` would give, without working out every find's dates.
fn most_saved(site: Survey) -> Int {
  queue = site.crew().jobs(site.queue())
  saved_by(best_order(queue)).size + outlooks(site, []).count(is_safe)
}

fn delayed(site: Survey, zone_id: Str, days: Int) -> Survey {
  zone = site.zones.get(zone_id) else panic("the caller has found it")
  with_arrival(site, zone_id, later(zone.arrival, days))
}

fn with_arrival(site: Survey, zone_id: Str, arrival: Date) -> Survey {
  var changed = copy site
  if edit changed.zones.get(zone_id) is some(zone) { zone.arrival = arrival }
  changed
}
