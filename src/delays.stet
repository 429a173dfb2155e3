// Exploring what more days for a zone would save. Nothing here changes a date.
import time { Date }
import server/backend { Now, User }
import ./access
import ./gains { Gains }
import ./outlook { Difference, Outlook, outlooks }
import ./state { ExtraDays, State, Zone }
import ./survey { Survey }
import ./what_if
import ./zones { ShownZone }
import ../share/limits { max_extra_days }

// Moving a zone's date from `from` to `until`, and what that would rescue in the best order. If
// it would do something else in the present order, `as_ordered` says what.
pub data Delay {
  zone_id: Text,
  from: Date,
  days: ExtraDays,
  until: Date,
  difference: Difference,
  as_ordered: Difference?,
}

pub fn Delay.new(site: Survey, zone_id: Str, zone: Zone, days: ExtraDays) -> Delay {
  until = what_if.later(zone.arrival, days)
  difference = what_if.difference(site, zone_id, until)
  as_ordered = what_if.difference_as_ordered(site, zone_id, until)
  Delay {
    zone_id,
    from: zone.arrival,
    days,
    until,
    difference,
    as_ordered: if as_ordered == difference { none } else { as_ordered },
  }
}

// `gains` has how many more finds each delay would save, from 1 day on. It's empty and `delay` is
// none once the zone's date has passed.
pub data ZonePage {
  today: Date,
  zone: ShownZone,
  finds: List<Outlook>,
  gains: List<Int>,
  delay: Delay?,
}

// With no `days`, this shows the shortest delay that helps.
export query explore(user: User, db: State, now: Now, zone_id: Text, days: ExtraDays?) -> ZonePage {
  zone = access.zone(db, user, zone_id, :see_plan)
  site = Survey(db, user, now)
  is_ahead = site.today <= zone.arrival
  gains: List<Int> = if is_ahead {
    Gains(site).of_each_delay(zone_id, zone.arrival, max_extra_days)
  } else {
    []
  }

  chosen = days else ((gains.find_where(gain => gain > 0) else 0) + 1)
  ZonePage {
    today: site.today,
    zone: zones.shown(db, zone_id, zone),
    finds: outlooks(site, site.queue()).filter(find => find.zone_id == zone_id),
    gains,
    delay: if is_ahead { Delay(site, zone_id, zone, chosen) } else { none },
  }
}

// The shortest delay of a zone that would save more, and how many more.
pub data Tip { key zone_id: Text, zone: Text, days: Int, gain: Int }

// Gives the shortest delays first. Each is for its zone alone, so their gains don't add up.
export query tips(user: User, db: State, now: Now) -> List<Tip> {
  site = Survey(db, user, now)
  all_gains = Gains(site)
  var found = List<Tip>()
  for zone_id, zone in site.zones {
    if zone.arrival < site.today { continue }
    (days, gain) = all_gains.of_shortest_delay(zone_id, zone.arrival, max_extra_days) else continue
    found.push(Tip { zone_id, zone: zone.name, days, gain })
  }

  found.sorted_by(tip => (tip.days, -tip.gain))
}

// What the manager's form shows while they choose a date. It's none for one that would be refused.
export query impact(user: User, db: State, now: Now, zone_id: Text, arrival: Date?) -> Difference? {
  _ = access.zone(db, user, zone_id, :manage_site)
  day = try arrival
  if zones.arrival_problem(day, db.today(now)) is not none { return none }
  what_if.difference(Survey(db, user, now), zone_id, day)
}
