// Proves that nobody outside the crew can learn anything about the field notes. Nothing calls this
// code. Each function makes a call twice, with different notes, and claims that the two agree. The
// claims in main.stet keep the notes from any export that isn't listed here.
import calls { Edit, Seen }
import time { Date }
import server/backend { Now, Tx, User }
import ./account { Me }
import ./activity { ActivityPage }
import ./delays { Delay, Tip, ZonePage }
import ./finds { FindDetails, FindList, FindPage, FindRecord }
import ./must_save
import ./offers { Terms }
import ./plan { Plan }
import ./requests { OpenRequest, RequestList }
import ./roles { Role }
import ./site_settings { Settings, Site, Workweek }
import ./spreadsheet { Spreadsheet }
import ./state { ExtraDays, FieldNotes, Name, Note, State, WorkDays }
import ./what_if { Impact }
import ./work { Progress }
import ./zones { ShownZone, ZoneDetails, ZoneList }

// This doesn't ask access.stet, or a slip there would change the rule along with the code.
fn is_in_crew(user: User) -> Bool {
  user.role == Role.paleontologist.rank() or user.role == Role.leader.rank()
}

// A refusal could give a note away too, so those are compared as well.
type Outcome<T, E> = replied(T) | refused(E)

fn outcome<T, E>(call: fn() -> T fails E) -> Outcome<T, E> {
  :replied(call() catch refusal { return :refused(refusal) })
}

// ## Queries

// Every query that's given the saved data, with its arguments. Add a case for each new one.
pub type Query =
  | me
  | activity(before: Text?)
  | explore(zone_id: Text, days: ExtraDays?)
  | tips
  | impact(zone_id: Text, arrival: Date?)
  | preview(zone_id: Text, days: ExtraDays)
  | finds
  | find(id: Text)
  | plan
  | requests
  | settings
  | spreadsheet
  | zones

type Reply =
  | me(Me)
  | activity(ActivityPage)
  | explore(ZonePage)
  | tips(List<Tip>)
  | impact(Impact?)
  | preview(Delay)
  | finds(FindList)
  | find(FindPage)
  | plan(Plan)
  | requests(RequestList)
  | settings(Settings)
  | spreadsheet(Spreadsheet)
  | zones(ZoneList)

fn reply_to(query: Query, user: User, db: State, now: Now) -> Reply {
  match query {
    :me => :me(account.me(user, db))
    :activity(before) => :activity(activity.list(user, db, now, before))
    :explore(zone_id, days) => :explore(delays.explore(user, db, now, zone_id, days))
    :tips => :tips(delays.tips(user, db, now))
    :impact(zone_id, arrival) => :impact(delays.impact(user, db, now, zone_id, arrival))
    :preview(zone_id, days) => :preview(delays.preview(user, db, now, zone_id, days))
    :finds => :finds(finds.list(user, db, now))
    :find(id) => :find(finds.one(user, db, now, id))
    :plan => :plan(plan.current(user, db, now))
    :requests => :requests(requests.list(user, db, now))
    :settings => :settings(site_settings.current(user, db, now))
    :spreadsheet => :spreadsheet(spreadsheet.of_finds(user, db, now))
    :zones => :zones(zones.list(user, db, now))
  }
}

pub fn no_query_depends_on_notes(
  query: Query,
  user: User,
  db: State,
  other_db: State,
  now: Now,
) -> ProofOnly<Bool> fails nothing {
  proved require db.differs_only_in_notes(other_db)
  claim result

  if is_in_crew(user) { return proof_only(true) }
  first = outcome(() => reply_to(query, user, db, now))
  second = outcome(() => reply_to(query, user, other_db, now))
  prove identical(first, second) by { cases query }
  proof_only(identical(first, second))
}

// ## Mutations

// Every mutation of the site's data, with its arguments. Add a case for each new one.
pub type Mutation =
  | add_find(FindDetails)
  | update_find(id: Text, change: Edit<FindDetails>)
  | remove_find(Seen<FindRecord>)
  | move(id: Text, before: Text?)
  | adopt(Seen<Terms>)
  | list_find(Text)
  | rank_find(id: Text, before: Text?)
  | unlist_find(Text)
  | ask(seen: Seen<Delay>, reason: Note)
  | grant(seen: Seen<OpenRequest>, given: Seen<Delay>, note: Note)
  | decline(seen: Seen<OpenRequest>, note: Note)
  | withdraw(Seen<OpenRequest>)
  | update_site(Edit<Site>)
  | update_workweek(Edit<Workweek>)
  | add_days_off(first: Date, last: Date?, reason: Name)
  | remove_day_off(Date)
  | start(seen: Seen<Progress>, today: Seen<Date>, day: Date)
  | finish(seen: Seen<Progress>, today: Seen<Date>, day: Date)
  | put_back(seen: Seen<Progress>, today: Seen<Date>, days: WorkDays)
  | record_lift(seen: Seen<Progress>, today: Seen<Date>, first: Date, last: Date)
  | add_zone(ZoneDetails)
  | update_zone(id: Text, change: Edit<ZoneDetails>)
  | remove_zone(Seen<ShownZone>)

type Receipt = id(Text) | find(FindDetails) | site(Site) | week(Workweek) | zone(ZoneDetails)

fn make(mutation: Mutation, user: User, edit db: State, edit tx: Tx) -> Receipt? {
  match mutation {
    :add_find(details) => return :id(finds.add(user, edit db, edit tx, details))
    :update_find(id, change) => return :find(finds.update(user, edit db, edit tx, id, change))
    :remove_find(seen) => finds.remove(user, edit db, edit tx, seen)
    :move(id, before) => plan.move(user, edit db, edit tx, id, before)
    :adopt(seen) => plan.adopt(user, edit db, edit tx, seen)
    :list_find(id) => must_save.add(user, edit db, edit tx, id)
    :rank_find(id, before) => must_save.move(user, edit db, edit tx, id, before)
    :unlist_find(id) => must_save.remove(user, edit db, edit tx, id)
    :ask(seen, reason) => requests.ask(user, edit db, edit tx, seen, reason)
    :grant(seen, given, note) => requests.grant(user, edit db, edit tx, seen, given, note)
    :decline(seen, note) => requests.decline(user, edit db, edit tx, seen, note)
    :withdraw(seen) => requests.withdraw(user, edit db, edit tx, seen)
    :update_site(change) => return :site(site_settings.update_site(user, edit db, edit tx, change))
    :update_workweek(change) =>
      return :week(site_settings.update_workweek(user, edit db, edit tx, change))
    :add_days_off(first, last, reason) =>
      site_settings.add_days_off(user, edit db, edit tx, first, last, reason)
    :remove_day_off(day) => site_settings.remove_day_off(user, edit db, edit tx, day)
    :start(seen, today, day) => work.start(user, edit db, edit tx, seen, today, day)
    :finish(seen, today, day) => work.finish(user, edit db, edit tx, seen, today, day)
    :put_back(seen, today, days) => work.put_back(user, edit db, edit tx, seen, today, days)
    :record_lift(seen, today, first, last) =>
      work.record_lift(user, edit db, edit tx, seen, today, first, last)
    :add_zone(details) => return :id(zones.add(user, edit db, edit tx, details))
    :update_zone(id, change) => return :zone(zones.update(user, edit db, edit tx, id, change))
    :remove_zone(seen) => zones.remove(user, edit db, edit tx, seen)
  }

  none
}

pub fn no_mutation_depends_on_notes(
  mutation: Mutation,
  user: User,
  edit db: State,
  edit other_db: State,
  edit tx: Tx,
  edit other_tx: Tx,
) -> ProofOnly<Bool> fails nothing {
  proved require db.differs_only_in_notes(other_db) and identical(tx, other_tx)
  claim result

  if is_in_crew(user) { return proof_only(true) }
  first = outcome(() => make(mutation, user, edit db, edit tx))
  second = outcome(() => make(mutation, user, edit other_db, edit other_tx))
  prove identical(first, second) by { cases mutation }
  proof_only(identical(first, second))
}

// ## Copies
//
// The mutations that handle notes save nothing about them elsewhere, such as in the log.

pub fn recording_copies_no_notes(
  user: User,
  edit db: State,
  edit other_db: State,
  edit tx: Tx,
  edit other_tx: Tx,
  details: FindDetails,
  other_notes: FieldNotes,
) -> ProofOnly<Bool> fails nothing {
  proved require db.differs_only_in_notes(other_db) and identical(tx, other_tx)
  claim result

  other = FindDetails { ..details, notes: other_notes }
  _ = finds.add(user, edit db, edit tx, details) catch _ { return proof_only(true) }
  _ = finds.add(user, edit other_db, edit other_tx, other) catch _ { return proof_only(true) }
  proof_only(db.differs_only_in_notes(other_db))
}

pub fn correcting_copies_no_notes(
  user: User,
  edit db: State,
  edit other_db: State,
  edit tx: Tx,
  edit other_tx: Tx,
  id: Text,
  change: Edit<FindDetails>,
  other_change: Edit<FindDetails>,
) -> ProofOnly<Bool> fails nothing {
  proved require db.differs_only_in_notes(other_db) and identical(tx, other_tx)
  claim result

  first = finds.update(user, edit db, edit tx, id, change) catch _ { return proof_only(true) }
  second = finds.update(user, edit other_db, edit other_tx, id, other_change) catch _ {
    return proof_only(true)
  }

  if first != FindDetails { ..second, notes: first.notes } { return proof_only(true) }
  proof_only(db.differs_only_in_notes(other_db))
}

pub fn removing_copies_no_notes(
  user: User,
  edit db: State,
  edit other_db: State,
  edit tx: Tx,
  edit other_tx: Tx,
  seen: Seen<FindRecord>,
  other_seen: Seen<FindRecord>,
) -> ProofOnly<Bool> fails nothing {
  proved require db.differs_only_in_notes(other_db) and identical(tx, other_tx)
  claim result

  if seen.value.id != other_seen.value.id { return proof_only(true) }
  finds.remove(user, edit db, edit tx, seen) catch _ { return proof_only(true) }
  finds.remove(user, edit other_db, edit other_tx, other_seen) catch _ { return proof_only(true) }
  proof_only(db.differs_only_in_notes(other_db))
}
