// Who may see and do what. Queries and mutations get their rows from these functions, and don't
// test the user themselves.
import calls
import time { Date }
import server/backend { User }
import server/private_rows
import server/store
import ./roles { Role }
import ./state { Answer, Entry, FieldNotes, Find, Name, Request, State, Zone }

pub type Action = see_plan | manage_site | record_finds | lead_crew | manage_people

// The first row that matches wins.
table may(role: Role, action: Action) -> Bool {
  :waiting                   | _              => false
  _                          | :see_plan      => true
  :manager                   | :manage_site   => true
  :paleontologist or :leader | :record_finds  => true
  :leader                    | :lead_crew     => true
  :admin                     | :manage_people => true
  _                          | _              => false
}

table refusal(action: Action) -> Str {
  :see_plan      => "You've joined. Ask the site's admin to give you a role."
  :manage_site   => "Only the construction manager can do that."
  :record_finds  => "Only the paleontologists can do that."
  :lead_crew     => "Only the crew leader can do that."
  :manage_people => "Only an admin can do that."
}

// The page asks this, so that it offers only what the server would allow.
pub fn allowed(user: User) -> List<Action> {
  Action.all.filter(action => may(roles.with_rank(user.role), action))
}

pub fn permit(user: User, action: Action) {
  claim if user.role == Role.waiting.rank() { fails }
  claim if action is :manage_site { succeeds == (user.role == Role.manager.rank()) }
  claim if action is :lead_crew { succeeds == (user.role == Role.leader.rank()) }

  if not may(roles.with_rank(user.role), action) { fail calls.forbidden(refusal(action)) }
}

pub fn days_off(db: State, user: User) -> Map<Date, Name> {
  permit(user, :see_plan)
  db.days_off.all().to_map()
}

// Every zone, by id.
pub fn zones(db: State, user: User) -> Map<Text, Zone> {
  permit(user, :see_plan)
  db.zones.all().to_map()
}

pub fn zone(db: State, user: User, id: Str, action: Action) -> Zone {
  permit(user, action)
  db.zones.get(id) else fail calls.not_found("That zone has been removed.")
}

// Every find, by id, in the order that they were recorded.
pub fn finds(db: State, user: User) -> Map<Text, Find> {
  permit(user, :see_plan)
  db.finds.all().to_map()
}

pub fn find(db: State, user: User, id: Str, action: Action) -> Find {
  permit(user, action)
  db.finds.get(id) else fail calls.not_found("That find has been removed.")
}

// Returns none if the user may not read them. main.stet claims that nothing else can.
pub fn field_notes(db: State, user: User, find_id: Str) -> FieldNotes? {
  claim if result is not none {
    user.role == Role.paleontologist.rank() or user.role == Role.leader.rank()
  }

  if not may(roles.with_rank(user.role), :record_finds) { return none }
  stored = try db.notes_on(find_id)
  stored.read(private_rows.read_as(state.notes_owner))
}

pub fn open_requests(db: State, user: User) -> List<Request> {
  permit(user, :see_plan)
  db.open_requests.all().values()
}

pub fn open_request(db: State, user: User, zone_id: Str, action: Action) -> Request {
  permit(user, action)
  db.open_requests.get(zone_id) else fail calls.invalid("That request has already been settled.")
}

pub fn latest_answers(db: State, user: User, count: Size) -> Map<Text, Answer> {
  permit(user, :see_plan)
  db.answers.all().reversed().limit(count).to_map()
}

pub fn activity(db: State, user: User) -> store.Iter<Text, Entry> {
  from db

  permit(user, :see_plan)
  db.activity.all()
}
