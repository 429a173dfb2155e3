// The leader's ranked list of the finds that must be saved.
import calls
import server/backend { Tx, User }
import ../share/limits { max_listed }
import ./access
import ./activity
import ./reordering { is_moved, move_before }
import ./state { State }

export mutation add(user: User, edit db: State, edit tx: Tx, id: Text) {
  claim if succeeds { db.must_save == (old db).must_save + [id] }

  find = access.find(db, user, id, :lead_crew)
  if db.must_save.has(id) {
    fail calls.invalid("{find.name} is already on the must-save list.")
  }

  if db.must_save.size >= max_listed {
    fail calls.invalid("The must-save list can have up to {max_listed} finds.")
  }

  // allow(slow-guard): `MustSave` checks at each change that it has no find twice. It has up to 20.
  db.must_save.push(id)
  activity.log(edit db, edit tx, :find_listed(find.name))
}

// Puts a find just before another, or else last, as `plan.move` does in the order of work.
export mutation move(user: User, edit db: State, edit tx: Tx, id: Text, before: Text?) {
  claim if succeeds { is_moved((old db).must_save, db.must_save, id, before) }

  name = listed_name(db, user, id)
  var ranked: List<Text> = db.must_save
  to = move_before(edit ranked, id, before)

  // allow(slow-guard): The same check, of up to 20 finds.
  db.must_save = ranked
  activity.log(edit db, edit tx, :find_ranked(name, to + 1))
}

export mutation remove(user: User, edit db: State, edit tx: Tx, id: Text) {
  claim if succeeds {
    db.must_save == (old db).must_save.filter(other => other != id)
  }

  name = listed_name(db, user, id)

  // allow(slow-guard): The same check, of up to 20 finds.
  db.must_save = db.must_save.filter(other => other != id)
  activity.log(edit db, edit tx, :find_unlisted(name))
}

fn listed_name(db: State, user: User, id: Text) -> Text {
  find = access.find(db, user, id, :lead_crew)
  if not db.must_save.has(id) {
    fail calls.invalid("{find.name} isn't on the must-save list.")
  }

  find.name
}
