// These tests break each rule in rules.stet on purpose. The mutations never do, so nothing else
// would notice if a rule were weakened or removed.
import ./zones { march }

// It's March 5, and the machines reach the pit on the 10th.
fn sample_state() -> State {
  var sample = State {}
  sample.zones.insert("pit", Zone { name: "Pit", arrival: march(10) })
  sample
}

fn is_allowed(role: Role, make_edit: fn(edit State)) -> Bool {
  before = sample_state()
  var after = copy before, tx = saved_state.fake_tx("ann", march(5).start_of_day(), role.rank())
  make_edit(edit after)
  saved_state.run_rules(before, after, edit tx)
  tx.broken_rule is none
}

fn who_may(make_edit: fn(edit State)) -> List<Role> {
  Role.all.filter(role => is_allowed(role, make_edit))
}

fn move_pit(edit db: State, day: Int) {
  db.zones.put("pit", Zone { name: "Pit", arrival: march(day) })
}

test "only an admin can set someone else's name" {
  expect who_may(db => db.names.put("ann", "Ann")) == Role.all
  expect who_may(db => db.names.put("bo", "Bo")) == [:admin]
}

test "only the construction manager changes a zone or its date" {
  expect who_may(db => move_pit(edit db, each(9, 11))) == [:manager]
  expect who_may(db => db.zones.put("new", Zone { name: "New", arrival: march(9) })) == [:manager]
}

test "a zone is never given a date that has passed" {
  expect is_allowed(:manager, db => move_pit(edit db, 5))
  expect not is_allowed(:manager, db => move_pit(edit db, 4))
}
