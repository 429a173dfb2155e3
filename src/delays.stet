// Exploring what more days for a zone would save. Nothing here changes a date.
import time { Date }
import server/backend { Now, User }
import ../share/differences { Difference }
import ./access
import ./gains { Gains }
import ./outlook { Outlook, outlooks }
import ./planning/calendar { later }
import ./planning/forecast { Crew }
import ./state { ExtraDays, State, Zone }
import ./survey { Survey }
import ./true_gain {
  NewDate, are_rescuing_delays, are_true_gains, delay_gain, delay_rescues, gain_of,
  is_shortest_delay,
}
import ./what_if { Impact }
import ./zones { ShownZone }
import ../share/limits { max_extra_days }

// Moving a zone's date from `from` to `until`, and what that would do.
pub data Delay { zone_id: Text, from: Date, days: ExtraDays, until: Date, impact: Impact }

// Whether its dates are the zone's, and its lists add up to what it would really save.
pub spec fn Delay.is_true(self, site: Survey, crew: Crew, zone_id: Str, zone: Zone) -> Bool {
  (@zone_id, @from) == (zone_id, zone.arrival)
    and time.days_between(@from, @until) == @days
    and @impact.at_best.gain() == delay_gain(site, crew, zone_id, zone.arrival, @days)
}

pub fn Delay.new(site: Survey, zone_id: Str, zone: Zone, days: ExtraDays) -> Delay {
  claim result.is_true(site, site.crew(), zone_id, zone) and result.days == days
  claim result.impact.is_true(site, zone_id, result.until)

  until = later(zone.arrival, days)
  Delay { zone_id, from: zone.arrival, days, until, impact: Impact(site, zone_id, until) }
}

// `gains` has how many more finds each delay would save, from 1 day on, and `rescuing` has the
// delays that rescue a listed find. They're empty and `delay` is none once the zone's date has
// passed.
pub data ZonePage {
  today: Date,
  zone: ShownZone,
  finds: List<Outlook>,
  gains: List<Int>,
  rescuing: List<Int>,
  delay: Delay?,
}

// With no `days`, this shows the delay that the zone's tip is for.
export query explore(user: User, db: State, now: Now, zone_id: Text, days: ExtraDays?) -> ZonePage {
  claim if succeeds and Survey(db, user, now) returns site and site.crew() returns crew {
    site.zones.get(zone_id) is some(zone)
      and if site.today <= zone.arrival {
        are_true_gains(site, crew, zone_id, zone.arrival, result.gains)
          and result.gains.size == max_extra_days
          and are_rescuing_delays(
            site, crew, zone_id, zone.arrival, max_extra_days, result.rescuing,
          )
          and result.delay is some(delay)
          and delay.is_true(site, crew, zone_id, zone)
          and (days is none or days == delay.days)
      }
  }

  zone = access.zone(db, user, zone_id, :see_plan)
  site = Survey(db, user, now)
  is_ahead = site.today <= zone.arrival
  var gains = List<Int>(), rescuing = List<Int>()
  if is_ahead {
    all_gains = Gains(site)
    gains = all_gains.of_each_delay(zone_id, zone.arrival, max_extra_days)
    rescuing = all_gains.rescuing_delays(zone_id, zone.arrival, max_extra_days)
  }

  chosen = days else (rescuing.first() else ((gains.find_where(gain => gain > 0) else 0) + 1))
  ZonePage {
    today: site.today,
    zone: zones.shown(db, zone_id, zone),
    finds: outlooks(site, site.queue()).filter(find => find.zone_id == zone_id),
    gains,
    rescuing,
    delay: if is_ahead { Delay(site, zone_id, zone, chosen) } else { none },
  }
}

// The shortest delay of a zone that rescues a listed find, with all that it does in `rescue`. If
// there's no such delay, it's the shortest that saves more. `gain` is the change in the total.
pub data Tip { key zone_id: Text, zone: Text, days: Int, gain: Int, rescue: Difference? }

// Gives those that rescue a listed find first, and then goes by the shortest delay. Each is for its
// zone alone, so their gains don't add up.
export query tips(user: User, db: State, now: Now) -> List<Tip> {
  claim if succeeds and Survey(db, user, now) returns site and site.crew() returns crew {
    (every tip in result { is_true_tip(site, crew, tip) }) and every zone_id, zone in site.zones {
      has_tip_if_any_helps(site, crew, zone_id, zone, result)
    }
  }

  site = Survey(db, user, now)
  all_gains = Gains(site)
  var found = List<Tip>()
  for zone_id, zone in site.zones {
    invariant every tip in found { is_true_tip(site, all_gains.crew, tip) }
    invariant every id, done in site.zones {
      _rest.has(id) or has_tip_if_any_helps(site, all_gains.crew, id, done, found)
    }

    if zone.arrival < site.today { continue }
    if tip_for(site, all_gains, zone_id, zone) is some(tip) { found.push(tip) }
  }

  found.sorted_by(tip => (tip.rescue is none, tip.days, -tip.gain))
}

fn tip_for(site: Survey, all_gains: Gains, zone_id: Str, zone: Zone) -> Tip? {
  proved require identical(all_gains.site, site) and identical(all_gains.crew, site.crew())
  proved require site.zones.get(zone_id) == zone and site.today <= zone.arrival
  claim match result {
    some(tip) => tip.zone_id == zone_id and is_true_tip(site, all_gains.crew, tip)
    none => no_delay_helps(site, all_gains.crew, zone_id, zone)
  }

  if all_gains.rescuing_delays(zone_id, zone.arrival, max_extra_days).first() is some(days) {
    rescue = what_if.difference(site, zone_id, later(zone.arrival, days))
    return Tip { zone_id, zone: zone.name, days, gain: rescue.gain(), rescue }
  }

  (days, gain) = try all_gains.of_shortest_delay(zone_id, zone.arrival, max_extra_days)
  Tip { zone_id, zone: zone.name, days, gain, rescue: none }
}

spec fn is_true_tip(site: Survey, crew: Crew, tip: Tip) -> Bool {
  zone = site.zones.get(tip.zone_id) else return false
  tip.zone == zone.name
    and site.today <= zone.arrival
    and if tip.rescue is some(rescue) {
      1 <= tip.days <= max_extra_days
        and delay_rescues(site, crew, tip.zone_id, zone.arrival, tip.days)
        and none_rescues(site, crew, tip.zone_id, zone, tip.days - 1)
        and rescue == what_if.difference(site, tip.zone_id, later(zone.arrival, tip.days))
        and tip.gain == delay_gain(site, crew, tip.zone_id, zone.arrival, tip.days)
    } else {
      none_rescues(site, crew, tip.zone_id, zone, max_extra_days)
        and is_shortest_delay(site, crew, tip.zone_id, zone.arrival, tip.days, tip.gain)
    }
}

spec fn none_rescues(site: Survey, crew: Crew, zone_id: Str, zone: Zone, max_days: Int) -> Bool {
  every days: ExtraDays {
    days > max_days or not delay_rescues(site, crew, zone_id, zone.arrival, days)
  }
}

spec fn no_delay_helps(site: Survey, crew: Crew, zone_id: Str, zone: Zone) -> Bool {
  none_rescues(site, crew, zone_id, zone, max_extra_days) and every days in 1..=max_extra_days {
    delay_gain(site, crew, zone_id, zone.arrival, days) <= 0
  }
}

spec fn has_tip_if_any_helps(
  site: Survey,
  crew: Crew,
  zone_id: Str,
  zone: Zone,
  shown: [Tip],
) -> Bool {
  zone.arrival < site.today
    or shown.any(tip => tip.zone_id == zone_id)
    or no_delay_helps(site, crew, zone_id, zone)
}

// What the manager's form shows while they choose a date. It's none for one that would be refused.
export query impact(user: User, db: State, now: Now, zone_id: Text, arrival: Date?) -> Impact? {
  claim if succeeds and result is some(change) and Survey(db, user, now) returns site {
    arrival is some(date)
      and change.is_true(site, zone_id, date)
      and change.at_best.gain()
        == gain_of(site, site.crew(), NewDate { zone_id, day: date.day_number() })
  }

  _ = access.zone(db, user, zone_id, :manage_site)
  day = try arrival
  if zones.arrival_problem(day, db.today(now)) is not none { return none }
  Impact(Survey(db, user, now), zone_id, day)
}

// What the manager's form shows while they choose how many days to grant.
export query preview(user: User, db: State, now: Now, zone_id: Text, days: ExtraDays) -> Delay {
  claim if succeeds and Survey(db, user, now) returns site {
    site.zones.get(zone_id) is some(zone) and result == Delay(site, zone_id, zone, days)
  }

  zone = access.zone(db, user, zone_id, :manage_site)
  Delay(Survey(db, user, now), zone_id, zone, days)
}
