// Proves that nobody outside the crew can learn anything about the field notes. Nothing calls this
// code. Each function makes a call twice, with different notes, and claims that the two agree.
import time { Date }
import server/backend { Now, User }
import server/private_rows { Private }
import server/store
import ./account { Me }
import ./activity { ActivityPage }
import ./delays { Tip, ZonePage }
import ./finds { FindList, FindPage }
import ./outlook { Difference }
import ./plan { Plan }
import ./requests { RequestList }
import ./roles { Role }
import ./site_settings { Settings }
import ./state { ExtraDays, FieldNotes, State }
import ./zones { ZoneList }

pub type Notes = store.Table<Text, Private<FieldNotes>>

// This doesn't ask access.stet, or a slip there would change the rule along with the code.
fn is_in_crew(user: User) -> Bool {
  user.role == Role.paleontologist.rank() or user.role == Role.leader.rank()
}

// Every query that's given the saved data, with its arguments. Add a case for each new one.
pub type Query =
  | me
  | activity(before: Text?)
  | explore(zone_id: Text, days: ExtraDays?)
  | tips
  | impact(zone_id: Text, arrival: Date?)
  | finds
  | find(id: Text)
  | plan
  | requests
  | settings
  | zones

type Reply =
  | me(Me)
  | activity(ActivityPage)
  | explore(ZonePage)
  | tips(List<Tip>)
  | impact(Difference?)
  | finds(FindList)
  | find(FindPage)
  | plan(Plan)
  | requests(RequestList)
  | settings(Settings)
  | zones(ZoneList)

fn reply_to(query: Query, user: User, db: State, now: Now) -> Reply {
  match query {
    :me => :me(account.me(user, db))
    :activity(before) => :activity(activity.list(user, db, now, before))
    :explore(zone_id, days) => :explore(delays.explore(user, db, now, zone_id, days))
    :tips => :tips(delays.tips(user, db, now))
    :impact(zone_id, arrival) => :impact(delays.impact(user, db, now, zone_id, arrival))
    :finds => :finds(finds.list(user, db, now))
    :find(id) => :find(finds.one(user, db, now, id))
    :plan => :plan(plan.current(user, db, now))
    :requests => :requests(requests.list(user, db, now))
    :settings => :settings(site_settings.current(user, db, now))
    :zones => :zones(zones.list(user, db, now))
  }
}

type Outcome<T, E> = replied(T) | refused(E)

fn outcome<T, E>(call: fn() -> T fails E) -> Outcome<T, E> {
  :replied(call() catch refusal { return :refused(refusal) })
}

// Replacing all the notes makes no difference to any reply or refusal.
pub fn no_query_depends_on_notes(
  query: Query,
  user: User,
  edit db: State,
  now: Now,
  take other_notes: Notes,
) -> ProofOnly<Bool> fails nothing {
  claim result

  if is_in_crew(user) { return proof_only(true) }
  first = outcome(() => reply_to(query, user, db, now))
  db.field_notes = other_notes
  second = outcome(() => reply_to(query, user, db, now))
  proof_only(identical(first, second))
}
