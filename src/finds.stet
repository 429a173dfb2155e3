// Listing finds, recording them, correcting them and removing them.
import calls { Edit, Seen }
import time { Date }
import server/backend { Now, Tx, User }
import ../share/labels { Kind }
import ./access
import ./account
import ./activity
import ./outlook { Outlook, is_queued, outlooks, shows_all, shows_order }
import ./state { FieldNotes, Find, Name, State, WorkDays, Zone }
import ./survey { Survey }

// This keeps the forecast quick.
const max_finds = 1_000

pub data FindDetails { name: Name, kind: Kind, zone_id: Text, days: WorkDays, notes: FieldNotes }
pub data FindRecord { key id: Text, details: FindDetails }
pub data ZoneChoice { key id: Text, name: Text }
pub data FindList { today: Date, finds: List<Outlook>, zones: List<ZoneChoice> }

// `record` is only for those who may read the field notes.
pub data FindPage {
  today: Date,
  find: Outlook,
  recorded_by: Text,
  recorded_at: Moment,
  is_crew_free: Bool,
  record: FindRecord?,
  zones: List<ZoneChoice>,
}

export query list(user: User, db: State, now: Now) -> FindList {
  claim if succeeds and Survey(db, user, now) returns site {
    shows_all(site, result.finds)
      and shows_order(site.crew(), site.queue(), result.finds.filter(is_queued))
  }

  site = Survey(db, user, now)
  FindList {
    today: site.today,
    finds: outlooks(site, site.queue()),
    zones: site.zones.map((id, zone) => ZoneChoice { id, name: zone.name }),
  }
}

export query one(user: User, db: State, now: Now, id: Text) -> FindPage {
  saved = access.find(db, user, id, :see_plan)
  FindList { today, finds, zones } = list(user, db, now)
  FindPage {
    today,
    find: finds.first_where(find => find.id == id) else panic("every find is listed"),
    recorded_by: account.name_of(db, saved.recorded_by),
    recorded_at: saved.recorded_at,
    is_crew_free: not finds.any(find => find.stage is :started(_)),
    record: if access.allowed(user).has(:record_finds) { record(user, db, id) } else { none },
    zones,
  }
}

fn record(user: User, db: State, id: Text) -> FindRecord {
  Find { name, kind, zone_id, days, .. } = access.find(db, user, id, :record_finds)
  notes = access.field_notes(db, user, id) else ""
  FindRecord { id, details: FindDetails { name, kind, zone_id, days, notes } }
}

export mutation add(user: User, edit db: State, edit tx: Tx, details: FindDetails) -> Text {
  access.permit(user, :record_finds)
  if db.finds.size() >= max_finds { fail calls.invalid("A site can have up to 1,000 finds.") }
  FindDetails { name, kind, zone_id, days, notes } = details
  zone = chosen_zone(db, zone_id)

  id = tx.new_id()
  db.finds.insert(id, Find { name, kind, zone_id, days, recorded_by: user.id, recorded_at: tx.now })
  db.save_notes(id, notes)
  activity.log(edit db, edit tx, :find_recorded(name, zone.name, days))
  id
}

export mutation update(
  user: User,
  edit db: State,
  edit tx: Tx,
  id: Text,
  change: Edit<FindDetails>,
) -> FindDetails {
  saved = access.find(db, user, id, :record_finds)
  details = change.over(record(user, db, id).details)
  FindDetails { name, kind, zone_id, days, notes } = copy details
  zone = chosen_zone(db, zone_id)
  if zone_id != saved.zone_id and saved.stage is not :waiting {
    fail calls.invalid("A find can't change zones once its work has begun.", field: "zone_id")
  }

  db.finds.put(id, Find { ..saved, name, kind, zone_id, days })
  db.save_notes(id, notes)
  if name != saved.name {
    activity.log(edit db, edit tx, :find_renamed(saved.name, name))
  }

  if days != saved.days or zone_id != saved.zone_id {
    activity.log(edit db, edit tx, :find_corrected(name, zone.name, days))
  }

  details
}

export mutation remove(user: User, edit db: State, edit tx: Tx, seen: Seen<FindRecord>) {
  id = seen.value.id
  saved = access.find(db, user, id, :record_finds)
  if saved.stage is not :waiting {
    fail calls.invalid("A find can't be removed once its work has begun.")
  }

  if db.must_save.has(id) {
    fail calls.invalid("{saved.name} is on the must-save list, so it can't be removed.")
  }

  seen.check_unchanged(record(user, db, id))
  db.finds.remove(id)
  db.remove_notes(id)
  activity.log(edit db, edit tx, :find_removed(saved.name))
}

fn chosen_zone(db: State, zone_id: Str) -> Zone {
  db.zones.get(zone_id)
    else fail calls.invalid("That zone has been removed. Choose another.", field: "zone_id")
}
