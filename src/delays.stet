// Exploring what more days for a zone would save. Nothing here changes a date.
import time { Date }
import server/backend { Now, User }
import ./access
import ./gains { Gains }
import ./outlook { Difference, Outlook, outlooks }
import ./planning/forecast { Crew }
import ./state { ExtraDays, State, Zone }
import ./survey { Survey }
import ./true_gain { NewDate, are_true_gains, delay_gain, gain_of, is_shortest_delay }
import ./what_if { Impact }
import ./zones { ShownZone }
import ../share/limits { max_extra_days }

// Moving a zone's date from `from` to `until`, and what that would rescue in the best order. If
// it would do something else in the present order, `as_ordered` says what.
pub data Delay {
  zone_id: Text,
  from: Date,
  days: ExtraDays,
  until: Date,
  difference: Difference,
  as_ordered: Difference?,
}

// Whether its dates are the zone's, and its lists add up to what it would really save.
pub spec fn Delay.is_true(self, site: Survey, crew: Crew, zone_id: Str, zone: Zone) -> Bool {
  (@zone_id, @from) == (zone_id, zone.arrival)
    and time.days_between(@from, @until) == @days
    and @difference.gain() == delay_gain(site, crew, zone_id, zone.arrival, @days)
}

pub fn Delay.new(site: Survey, zone_id: Str, zone: Zone, days: ExtraDays) -> Delay {
  claim result.is_true(site, site.crew(), zone_id, zone) and result.days == days
  claim Impact { difference: result.difference, as_ordered: result.as_ordered }.is_true(
    site, zone_id, result.until,
  )

  until = what_if.later(zone.arrival, days)
  Impact { difference, as_ordered } = Impact(site, zone_id, until)
  Delay { zone_id, from: zone.arrival, days, until, difference, as_ordered }
}

// `gains` has how many more finds each delay would save, from 1 day on. It's empty and `delay` is
// none once the zone's date has passed.
pub data ZonePage {
  today: Date,
  zone: ShownZone,
  finds: List<Outlook>,
  gains: List<Int>,
  delay: Delay?,
}

// With no `days`, this shows the shortest delay that helps.
export query explore(user: User, db: State, now: Now, zone_id: Text, days: ExtraDays?) -> ZonePage {
  claim if succeeds and Survey(db, user, now) returns site and site.crew() returns crew {
    site.zones.get(zone_id) is some(zone)
      and if site.today <= zone.arrival {
        are_true_gains(site, crew, zone_id, zone.arrival, result.gains)
          and result.gains.size == max_extra_days
          and result.delay is some(delay)
          and delay.is_true(site, crew, zone_id, zone)
          and (days is none or days == delay.days)
      }
  }

  zone = access.zone(db, user, zone_id, :see_plan)
  site = Survey(db, user, now)
  is_ahead = site.today <= zone.arrival
  gains: List<Int> = if is_ahead {
    Gains(site).of_each_delay(zone_id, zone.arrival, max_extra_days)
  } else {
    []
  }

  chosen = days else ((gains.find_where(gain => gain > 0) else 0) + 1)
  ZonePage {
    today: site.today,
    zone: zones.shown(db, zone_id, zone),
    finds: outlooks(site, site.queue()).filter(find => find.zone_id == zone_id),
    gains,
    delay: if is_ahead { Delay(site, zone_id, zone, chosen) } else { none },
  }
}

// The shortest delay of a zone that would save more, and how many more.
pub data Tip { key zone_id: Text, zone: Text, days: Int, gain: Int }

// Gives the shortest delays first. Each is for its zone alone, so their gains don't add up.
export query tips(user: User, db: State, now: Now) -> List<Tip> {
  claim if succeeds and Survey(db, user, now) returns site and site.crew() returns crew {
    (every tip in result { is_true_tip(site, crew, tip) }) and every zone_id, zone in site.zones {
      has_tip_if_any_helps(site, crew, zone_id, zone, result)
    }
  }

  site = Survey(db, user, now)
  all_gains = Gains(site)
  var found = List<Tip>()
  for zone_id, zone in site.zones {
    invariant every tip in found { is_true_tip(site, all_gains.crew, tip) }
    invariant every id, done in site.zones {
      _rest.has(id) or has_tip_if_any_helps(site, all_gains.crew, id, done, found)
    }

    if zone.arrival < site.today { continue }
    (days, gain) = all_gains.of_shortest_delay(zone_id, zone.arrival, max_extra_days) else continue
    found.push(Tip { zone_id, zone: zone.name, days, gain })
  }

  found.sorted_by(tip => (tip.days, -tip.gain))
}

spec fn is_true_tip(site: Survey, crew: Crew, tip: Tip) -> Bool {
  zone = site.zones.get(tip.zone_id) else return false
  tip.zone == zone.name
    and site.today <= zone.arrival
    and is_shortest_delay(site, crew, tip.zone_id, zone.arrival, tip.days, tip.gain)
}

spec fn has_tip_if_any_helps(
  site: Survey,
  crew: Crew,
  zone_id: Str,
  zone: Zone,
  shown: [Tip],
) -> Bool {
  zone.arrival < site.today
    or shown.any(tip => tip.zone_id == zone_id)
    or every days in 1..=max_extra_days { delay_gain(site, crew, zone_id, zone.arrival, days) <= 0 }
}

// What the manager's form shows while they choose a date. It's none for one that would be refused.
export query impact(user: User, db: State, now: Now, zone_id: Text, arrival: Date?) -> Impact? {
  claim if succeeds and result is some(change) and Survey(db, user, now) returns site {
    arrival is some(date)
      and change.is_true(site, zone_id, date)
      and change.difference.gain()
        == gain_of(site, site.crew(), NewDate { zone_id, day: date.day_number() })
  }

  _ = access.zone(db, user, zone_id, :manage_site)
  day = try arrival
  if zones.arrival_problem(day, db.today(now)) is not none { return none }
  Impact(Survey(db, user, now), zone_id, day)
}

// What the manager's form shows while they choose how many days to grant.
export query preview(user: User, db: State, now: Now, zone_id: Text, days: ExtraDays) -> Delay {
  claim if succeeds and Survey(db, user, now) returns site {
    site.zones.get(zone_id) is some(zone) and result == Delay(site, zone_id, zone, days)
  }

  zone = access.zone(db, user, zone_id, :manage_site)
  Delay(Survey(db, user, now), zone_id, zone, days)
}
