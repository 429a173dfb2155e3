// Recording finds, correcting them and removing them.
import calls { Edit, Seen }
import server/backend { Tx, User }
import server/private_rows { Private }
import ./access
import ./state { FieldNotes, Find, Kind, Name, State, WorkDays }

// This keeps the forecast quick.
const max_finds = 1_000

pub data FindDetails { name: Name, kind: Kind, zone_id: Text, days: WorkDays, notes: FieldNotes }
pub data FindRecord { key id: Text, details: FindDetails }

// Only those who may read the field notes get a record.
export query record(user: User, db: State, id: Text) -> FindRecord {
  Find { name, kind, zone_id, days, .. } = access.find(db, user, id, :record_finds)
  notes = access.field_notes(db, user, id) else ""
  FindRecord { id, details: FindDetails { name, kind, zone_id, days, notes } }
}

export mutation add(user: User, edit db: State, edit tx: Tx, details: FindDetails) -> Text {
  access.permit(user, :record_finds)
  if db.finds.size() >= max_finds { fail calls.invalid("A site can have up to 1,000 finds.") }
  FindDetails { name, kind, zone_id, days, notes } = details
  check_zone_exists(db, zone_id)

  id = tx.new_id()
  db.finds.insert(id, Find { name, kind, zone_id, days, recorded_by: user.id, recorded_at: tx.now })
  db.field_notes.put(id, Private(state.notes_owner, notes))
  id
}

export mutation update(
  user: User,
  edit db: State,
  id: Text,
  change: Edit<FindDetails>,
) -> FindDetails {
  saved = access.find(db, user, id, :record_finds)
  details = change.over(record(user, db, id).details)
  FindDetails { name, kind, zone_id, days, notes } = copy details
  check_zone_exists(db, zone_id)
  if zone_id != saved.zone_id and saved.stage is not :waiting {
    fail calls.invalid("A find can't change zones once its work has begun.", field: "zone_id")
  }

  db.finds.put(id, Find { ..saved, name, kind, zone_id, days })
  db.field_notes.put(id, Private(state.notes_owner, notes))
  details
}

export mutation remove(user: User, edit db: State, seen: Seen<FindRecord>) {
  id = seen.value.id
  saved = access.find(db, user, id, :record_finds)
  if saved.stage is not :waiting {
    fail calls.invalid("A find can't be removed once its work has begun.")
  }

  seen.check_unchanged(record(user, db, id))
  db.finds.remove(id)
  db.field_notes.remove(id)
}

fn check_zone_exists(db: State, zone_id: Str) {
  if not db.zones.has(zone_id) {
    fail calls.invalid("That zone has been removed. Choose another.", field: "zone_id")
  }
}
