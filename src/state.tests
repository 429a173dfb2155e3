// These tests break each rule in rules.stet on purpose. The mutations never do, so nothing else
// would notice if a rule were weakened or removed.
import ./planning/calendar { Calendar }
import ./testing/days { march }

// It's March 5, and the machines reached the cut yesterday. The pit has a fern that's waiting and a
// skull that's started, and the ramp is bare. The yard has a tooth with field notes, and a shell
// that was lifted on the 2nd. The leader has withdrawn a request for two more days there, and then
// asked again. The yard's moss is on the must-save list.
fn sample_state() -> State {
  var sample = State {}
  sample.zones.insert("cut", Zone { name: "Cut", arrival: march(4) })
  sample.zones.insert("pit", Zone { name: "Pit", arrival: march(10) })
  sample.zones.insert("ramp", Zone { name: "Ramp", arrival: march(12) })
  sample.zones.insert("yard", Zone { name: "Yard", arrival: march(20) })
  put_find(edit sample, "fern", "pit", :waiting)
  put_find(edit sample, "skull", "pit", :started(march(4)))
  put_find(edit sample, "shell", "yard", lifted(1, 2))
  put_find(edit sample, "tooth", "yard", :waiting)
  put_find(edit sample, "moss", "yard", :waiting)
  sample.must_save = ["moss"]
  sample.save_notes("tooth", "By the gate")
  sample.open_requests.insert("yard", request_for("yard", 20))
  sample.answers.insert("0", answer_to(request_for("yard", 20), :withdrawn))
  sample.activity.insert("1", entry_by("ann"))
  sample
}

fn lifted(first: Int, last: Int) -> Stage {
  :lifted(Dates { first: march(first), last: march(last) })
}

fn put_find(edit db: State, name: Name, zone_id: Str, stage: Stage) {
  recorded_at = Moment.epoch()
  db.finds.put(name, Find {
    name,
    kind: :bone,
    zone_id,
    days: 2,
    stage,
    recorded_by: "",
    recorded_at,
  })
}

// The edit is logged, so that only the rule that's being tried can refuse it.
fn is_allowed(role: Role, make_edit: fn(edit State)) -> Bool {
  is_allowed_unlogged(role, db => {
    db.activity.put("9", entry_by("ann"))
    make_edit(edit db)
  })
}

fn is_allowed_unlogged(role: Role, make_edit: fn(edit State)) -> Bool {
  before = sample_state()
  var after = copy before, tx = saved_state.fake_tx("ann", march(5).start_of_day(), role.rank())
  make_edit(edit after)
  saved_state.run_rules(before, after, edit tx)
  tx.broken_rule is none
}

fn who_may(make_edit: fn(edit State)) -> List<Role> {
  Role.all.filter(role => is_allowed(role, make_edit))
}

fn move_pit(edit db: State, day: Int) {
  db.zones.put("pit", Zone { name: "Pit", arrival: march(day) })
}

test "only an admin can set someone else's name" {
  expect who_may(db => db.names.put("ann", "Ann")) == Role.all
  expect who_may(db => db.names.put("bo", "Bo")) == [:admin]
}

test "only the construction manager changes a zone or its date" {
  expect who_may(db => move_pit(edit db, each(9, 11))) == [:manager]
  expect who_may(db => db.zones.put("new", Zone { name: "New", arrival: march(9) })) == [:manager]
}

test "a zone is never given a date that has passed" {
  expect is_allowed(:manager, db => move_pit(edit db, 5))
  expect not is_allowed(:manager, db => move_pit(edit db, 4))
}

test "only the paleontologists and their leader change finds and field notes" {
  crew: List<Role> = [:paleontologist, :leader]
  expect who_may(db => put_find(edit db, each("fern", "new"), "ramp", :waiting)) == crew
  expect who_may(db => db.finds.remove("fern")) == crew
  expect who_may(db => db.field_notes.put("fern", Private(notes_owner, "By the oak"))) == crew
}

test "a find whose work has begun isn't moved or removed" {
  expect who_may(db => put_find(edit db, "skull", "ramp", :started(march(4)))).is_empty()
  expect who_may(db => db.finds.remove("skull")).is_empty()
}

test "field notes don't outlast their find" {
  expect who_may(db => db.finds.remove("tooth")).is_empty()
  expect who_may(db => db.save_notes("nothing", "By the oak")).is_empty()
  expect is_allowed(:leader, db => {
    db.finds.remove("tooth")
    db.remove_notes("tooth")
  })
}

test "every find's zone exists" {
  expect who_may(db => put_find(edit db, "new", "nowhere", :waiting)).is_empty()
  expect who_may(db => db.zones.remove("pit")).is_empty()
  expect who_may(db => db.zones.remove("ramp")) == [:manager]
}

test "only the leader orders the work" { expect who_may(db => db.order.push("fern")) == [:leader] }

test "a new order never stops, starts or changes a find" {
  expect not is_allowed(:leader, db => {
    db.order = ["fern", "skull"]
    put_find(edit db, "skull", "pit", :waiting)
  })
}

test "only the leader changes the must-save list" {
  expect who_may(db => { db.must_save = ["moss", each("fern", "skull", "shell")] }) == [:leader]
  expect who_may(db => { db.must_save = [] }) == [:leader]
}

test "a change to the list moves no work and no date" {
  expect who_may(db => {
    db.must_save = []
    match each(0..4) {
      0 => db.order.push("fern")
      1 => put_find(edit db, "skull", "pit", :waiting)
      2 => db.finds.remove("moss")
      else => move_pit(edit db, 11)
    }
  }).is_empty()
}

test "every listed find exists" {
  expect who_may(db => db.finds.remove("moss")).is_empty()
  expect who_may(db => { db.must_save = ["moss", "nothing"] }).is_empty()
}

test "only the leader starts or stops work" {
  expect who_may(db => put_find(edit db, "skull", "pit", :waiting)) == [:leader]
  expect who_may(db => put_find(edit db, "shell", "yard", :waiting)) == [:leader]
  expect who_may(db => switch_to(edit db, each("fern", "new"), "pit", 5)) == [:leader]
  expect who_may(db => put_find(edit db, "skull", "pit", lifted(4, 5)))
    == [:paleontologist, :leader]
}

// Stops work on the skull, and starts another find.
fn switch_to(edit db: State, name: Name, zone_id: Str, day: Int) {
  put_find(edit db, "skull", "pit", :waiting)
  put_find(edit db, name, zone_id, :started(march(day)))
}

test "work starts by today, and before the machines come" {
  expect who_may(db => switch_to(edit db, "fern", "pit", 6)).is_empty()
  expect who_may(db => put_find(edit db, "skull", "pit", :started(march(6)))).is_empty()
  expect is_allowed(:leader, db => switch_to(edit db, "new", "cut", 3))
  expect who_may(db => switch_to(edit db, "new", "cut", 4)).is_empty()
}

test "work doesn't start before an earlier lift ended" {
  expect is_allowed(:leader, db => switch_to(edit db, "fern", "pit", 2))
  expect who_may(db => switch_to(edit db, "fern", "pit", 1)).is_empty()
}

test "a started find's lift keeps its first day, and ends by today" {
  expect is_allowed(:leader, db => put_find(edit db, "skull", "pit", lifted(4, 4)))
  wrong = each(lifted(3, 5), lifted(5, 5), lifted(3, 3), lifted(4, 6))
  expect who_may(db => put_find(edit db, "skull", "pit", wrong)).is_empty()
}

test "only the leader enters both days of a lift, and only for a find that has been recorded" {
  expect who_may(db => put_find(edit db, "shell", "yard", lifted(1, 1))) == [:leader]
  expect who_may(db => put_find(edit db, "fern", "pit", lifted(2, 4))) == [:leader]
  expect who_may(db => put_find(edit db, "new", "pit", lifted(2, 4))).is_empty()
}

// Stops work on the skull, and enters the days of the fern's lift.
fn may_enter(zone_id: Str, first: Int, last: Int) -> Bool {
  is_allowed(:leader, db => {
    put_find(edit db, "skull", "pit", :waiting)
    put_find(edit db, "fern", zone_id, lifted(first, last))
  })
}

test "a lift that's entered ends by today, and begins before the machines come" {
  expect may_enter("pit", 4, 5) and not may_enter("pit", 4, 6)
  expect may_enter("cut", 3, 5) and not may_enter("cut", 4, 5)
}

test "a lift doesn't overlap other work" {
  wrong = each(lifted(1, 2), lifted(1, 3), lifted(4, 5), lifted(5, 5))
  expect who_may(db => put_find(edit db, "fern", "pit", wrong)).is_empty()
  expect who_may(db => put_find(edit db, "shell", "yard", lifted(1, 5))).is_empty()
  expect who_may(db => {
    put_find(edit db, each("fern", "shell"), "yard", lifted(2, 4))
    put_find(edit db, "tooth", "yard", lifted(3, 3))
  }).is_empty()
}

test "the crew works on one find at a time" {
  expect who_may(db => put_find(edit db, "fern", "pit", :started(march(5)))).is_empty()
}

fn request_for(zone_id: Str, from: Int) -> Request {
  Request {
    zone_id,
    zone: "",
    from: march(from),
    until: march(from + 2),
    reason: "",
    rescues: [],
    gives_up: [],
    asked_by: "ann",
    asked_at: Moment.epoch(),
  }
}

fn answer_to(request: Request, outcome: Outcome) -> Answer {
  Answer { request, outcome, note: "", settled_by: "ann", settled_at: Moment.epoch() }
}

fn settle(edit db: State, request: Request, outcome: Outcome) {
  db.open_requests.remove(request.zone_id)
  db.answers.put("1", answer_to(request, outcome))
}

fn move_yard(edit db: State, day: Int) {
  db.zones.put("yard", Zone { name: "Yard", arrival: march(day) })
}

// Who may move the yard's date to `day`, and close its request with this outcome.
fn who_may_settle(day: Int, outcome: Outcome) -> List<Role> {
  who_may(db => {
    move_yard(edit db, day)
    settle(edit db, request_for("yard", 20), outcome)
  })
}

test "only the leader asks, and a request isn't edited" {
  expect who_may(db => db.open_requests.put("pit", request_for("pit", 10))) == [:leader]
  longer = Request { ..request_for("yard", 20), until: march(30) }
  expect who_may(db => db.open_requests.put("yard", longer)).is_empty()
}

test "a request is settled once, by the right person" {
  open = request_for("yard", 20)
  expect who_may(db => settle(edit db, open, :withdrawn)) == [:leader]
  expect who_may(db => settle(edit db, open, :declined)) == [:manager]
  expect who_may(db => settle(edit db, request_for("pit", 10), :declined)).is_empty()
  expect who_may(db => settle(edit db, open, :granted(march(22)))).is_empty()
  expect who_may_settle(22, :granted(march(22))) == [:manager]
  expect who_may(db => {
    settle(edit db, open, :declined)
    db.answers.put("1", Answer { ..answer_to(open, :declined), settled_by: "bo" })
  }).is_empty()
}

test "a grant gives 1 day up to all that were asked" {
  days = [19, 20, 21, 22, 23].filter(day => who_may_settle(day, :granted(march(day))) == [:manager])
  expect days == [21, 22]
}

test "an answer says truly what became of the date" {
  expect who_may_settle(21, :granted(march(22))).is_empty()
  expect who_may_settle(21, :declined).is_empty()
  expect who_may_settle(20, :overtaken).is_empty()
  expect who_may_settle(each(19, 30), :overtaken) == [:manager]
}

test "a request only closes with one answer" {
  expect who_may(db => db.open_requests.remove("yard")).is_empty()
  expect who_may(db => {
    settle(edit db, request_for("yard", 20), :declined)
    db.answers.put("2", answer_to(request_for("yard", 20), :declined))
  }).is_empty()
}

test "an answer is never changed or removed" {
  expect who_may(db => db.answers.remove("0")).is_empty()
  expect who_may(db => {
    db.open_requests.remove("yard")
    db.answers.put("0", answer_to(request_for("yard", 20), :declined))
  }).is_empty()
}

fn may_ask_for(days: Int) -> Bool {
  request = Request { ..request_for("pit", 10), until: march(10).plus_days(days) else never }
  is_allowed(:leader, db => db.open_requests.put("pit", request))
}

test "a request is for 1 to 21 days, and isn't late" {
  expect may_ask_for(each(1, 21))
  expect not may_ask_for(each(-1, 0, 22))
  expect who_may(db => db.open_requests.put("cut", request_for("cut", 4))).is_empty()
}

test "an open request is about its zone's present date" {
  expect who_may(db => db.open_requests.put("pit", request_for("pit", 9))).is_empty()
  expect who_may(db => move_yard(edit db, 22)).is_empty()
}

test "only the manager sets up the site" {
  expect who_may(db => { db.time_zone = "Asia/Tokyo" }) == [:manager]
}

test "only the leader keeps the crew's calendar" {
  expect who_may(db => { db.workdays = [6, 7] }) == [:leader]
  expect who_may(db => db.past_weeks.push(PastWeek { weekdays: [6], until: 0 })) == [:leader]
  expect who_may(db => db.days_off.put(march(8), "Rain")) == [:leader]
}

fn entry_by(user_id: Str) -> Entry { Entry { at: Moment.epoch(), user_id, event: :site_changed } }

test "the log is only added to, in one's own name" {
  expect is_allowed(:manager, db => db.activity.put("2", entry_by("ann")))
  expect who_may(db => db.activity.put("2", entry_by("bo"))).is_empty()
  expect who_may(db => db.activity.remove("1")).is_empty()
  reworded = Entry { ..entry_by("ann"), event: :calendar_changed }
  expect who_may(db => db.activity.put("1", reworded)).is_empty()
}

fn may_log(role: Role, event: Event, make_edit: fn(edit State)) -> Bool {
  is_allowed(role, db => {
    db.activity.put("2", Entry { ..entry_by("ann"), event })
    make_edit(edit db)
  })
}

test "a new entry calls its zone by its present name" {
  name = each("Pit", "Ramp", "Yard", "Old pit")
  expect may_log(:manager, :request_declined(name), db => {
    settle(edit db, request_for("yard", 20), :declined)
  }) == (name == "Yard")

  expect may_log(:manager, :date_moved(name, march(10), march(11)), db => {
    db.zones.put("pit", Zone { name: "Old pit", arrival: march(11) })
  }) == (name == "Old pit")

  expect may_log(:manager, :zone_removed(name), db => db.zones.remove("ramp")) == (name == "Ramp")
  expect may_log(:leader, :find_corrected("fern", name, 2), db => {
    put_find(edit db, "fern", "ramp", :waiting)
  }) == (name == "Ramp")
}

fn needs_logging(role: Role, make_edit: fn(edit State)) -> Bool {
  is_allowed(role, make_edit) and not is_allowed_unlogged(role, make_edit)
}

test "a change to the plan is logged" {
  expect needs_logging(:manager, db => move_pit(edit db, 11))
  expect needs_logging(:manager, db => { db.time_zone = "Asia/Tokyo" })
  expect needs_logging(:manager, db => settle(edit db, request_for("yard", 20), :declined))
  expect needs_logging(:leader, db => db.order.push("fern"))
  expect needs_logging(:leader, db => { db.must_save = [] })
  expect needs_logging(:leader, db => { db.workdays = [6, 7] })
  expect needs_logging(:leader, db => db.days_off.put(march(8), "Rain"))
  expect needs_logging(:leader, db => put_find(edit db, each("fern", "new"), "ramp", :waiting))
  expect needs_logging(:leader, db => put_find(edit db, "skull", "pit", lifted(4, 5)))
  expect is_allowed_unlogged(:leader, db => db.save_notes("tooth", "By the oak"))
}

// ## The crew's week

// Each is saved on a day of March, which a new time zone may have put back.
type SavedOn = Int where 8 <= it <= 12
type SavedWeeks = List<(SavedOn, Weekdays)> where it.size <= 5

test "a week applies from the day it's saved, in whatever order the days come" (saves: SavedWeeks) {
  var db = State {}, diary = List.filled(20, db.workdays)
  for (today, week) in saves {
    db.change_week(march(today), week)
    for day in today..diary.size { diary[day] = week }

    calendar = Calendar { weekdays: db.workdays.map(it => Int(it)), past_weeks: db.past_weeks }
    for day in 1..diary.size {
      expect calendar.is_working(march(day).day_number()) == diary[day].has(march(day).weekday())
    }
  }
}
