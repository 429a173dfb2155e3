// What another date for a zone would save. Both sides of each comparison are in their best order,
// so a delay gets no credit for a find that reordering alone would save.
import time { Date }
import ./outlook { Difference, Outlook, outlooks }
import ./planning/suggestion { suggest }
import ./survey { Survey }

pub fn difference(site: Survey, zone_id: Str, arrival: Date) -> Difference {
  change = Difference(at_best(site), at_best(with_arrival(site, zone_id, arrival)))

  // Trading one find for another is no rescue.
  if change.gained.size == change.given_up.size {
    Difference { gained: [], given_up: [] }
  } else {
    change
  }
}

// The same if the crew keeps to its present order, which the leader may have reasons for.
pub fn difference_as_ordered(site: Survey, zone_id: Str, arrival: Date) -> Difference {
  changed = with_arrival(site, zone_id, arrival)
  Difference(outlooks(site, site.queue()), outlooks(changed, changed.queue()))
}

pub fn later(day: Date, days: Int) -> Date {
  claim result.day_number() == day.day_number() + days

  day.plus_days(days) else panic("a zone's date is within five years")
}

fn at_best(site: Survey) -> List<Outlook> { outlooks(site, suggest(site.crew(), site.queue())) }

fn with_arrival(site: Survey, zone_id: Str, arrival: Date) -> Survey {
  var changed = copy site
  if edit changed.zones.get(zone_id) is some(zone) { zone.arrival = arrival }
  changed
}
