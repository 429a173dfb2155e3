// The site's zones, and the date on which the machines reach each.
import calls { Edit, Seen }
import time { Date }
import unicode
import server/backend { Now, Tx, User }
import ./access
import ./activity
import ./outlook { Tally, outlooks }
import ./requests
import ./state { Name, State, Zone }
import ./survey { Survey }

// These limits keep the forecast quick, and catch a mistyped year.
const max_zones = 100
const max_days_ahead = 5 * 365

pub data ZoneDetails { name: Name, arrival: Date }
pub data ShownZone { key id: Text, details: ZoneDetails, has_request: Bool }
pub data ListedZone { zone: ShownZone, tally: Tally }
pub data ZoneList { today: Date, zones: List<ListedZone> }

pub fn shown(db: State, id: Str, zone: Zone) -> ShownZone {
  details = ZoneDetails { name: zone.name, arrival: zone.arrival }
  ShownZone { id, details, has_request: db.open_requests.has(id) }
}

// Lists the zones in the order that the machines reach them.
export query list(user: User, db: State, now: Now) -> ZoneList {
  site = Survey(db, user, now)
  finds = outlooks(site, site.queue())
  zones = site.zones.map((id, zone) => ListedZone {
    zone: shown(db, id, zone),
    tally: Tally(finds.filter(find => find.zone_id == id)),
  })

  ZoneList { today: site.today, zones: zones.sorted_by(it => it.zone.details.arrival) }
}

export mutation add(user: User, edit db: State, edit tx: Tx, details: ZoneDetails) -> Text {
  access.permit(user, :manage_site)
  if db.zones.size() >= max_zones {
    fail calls.invalid("A site can have up to {max_zones} zones.")
  }

  id = tx.new_id()
  check_name_is_free(db, id, details.name)
  check_arrival(details.arrival, db.today(tx.now))
  db.zones.insert(id, Zone { name: details.name, arrival: details.arrival })
  activity.log(edit db, edit tx, :zone_added(details.name, details.arrival))
  id
}

export mutation update(
  user: User,
  edit db: State,
  edit tx: Tx,
  id: Text,
  change: Edit<ZoneDetails>,
) -> ZoneDetails {
  saved = access.zone(db, user, id, :manage_site)
  details = change.over(shown(db, id, saved).details)
  check_name_is_free(db, id, details.name)
  if details.name != saved.name {
    activity.log(edit db, edit tx, :zone_renamed(saved.name, details.name))
  }

  if details.arrival != saved.arrival {
    check_arrival(details.arrival, db.today(tx.now))
    requests.settle(edit db, edit tx, id, :overtaken, "")
    activity.log(edit db, edit tx, :date_moved(details.name, saved.arrival, details.arrival))
  }

  db.zones.put(id, Zone { name: details.name, arrival: details.arrival })
  details
}

export mutation remove(user: User, edit db: State, edit tx: Tx, seen: Seen<ShownZone>) {
  id = seen.value.id
  saved = access.zone(db, user, id, :manage_site)
  seen.check_unchanged(shown(db, id, saved))
  if db.finds.count_by(it => it.zone, id) > 0 {
    fail calls.invalid("{saved.name} has finds, so it can't be removed.")
  }

  requests.settle(edit db, edit tx, id, :overtaken, "")
  db.zones.remove(id)
  activity.log(edit db, edit tx, :zone_removed(saved.name))
}

fn check_name_is_free(db: State, id: Str, name: Str) {
  wanted = unicode.name_key(name)
  for row in db.zones.all() {
    if row.key() != id and unicode.name_key(row.value().name) == wanted {
      fail calls.invalid("Another zone has that name.", field: "name")
    }
  }
}

fn check_arrival(arrival: Date, today: Date) {
  if arrival_problem(arrival, today) is some(why) { fail calls.invalid(why, field: "arrival") }
}

pub fn arrival_problem(arrival: Date, today: Date) -> Str? {
  if arrival < today { return "That date has already passed." }
  if time.days_between(today, arrival) > max_days_ahead {
    return "That's over five years away. Check the year."
  }

  none
}
