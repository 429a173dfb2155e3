// The leader's requests for more days, and the manager's answers.
import calls { Seen }
import time { Date }
import server/backend { Now, Tx, User }
import ../share/differences { Mention }
import ./access { Action }
import ./account
import ./activity
import ./delays { Delay }
import ./gains { Gains }
import ./planning/calendar { later }
import ./planning/forecast { Crew }
import ./state { Answer, ExtraDays, Note, Outcome, Request, State, Zone }
import ./survey { Survey }
import ./true_gain { are_rescuing_delays, are_true_gains }

// `delay` is what it would rescue today, which may not be what it would have when it was asked for.
// `gains` has how many more finds each number of days would save, from 1 up to all that were asked,
// and `rescuing` has the numbers that rescue a listed find.
pub data OpenRequest {
  zone: Text,
  asked_by: Text,
  asked_at: Moment,
  reason: Text,
  delay: Delay,
  gains: List<Int>,
  rescuing: List<Int>,
}

// The names are as the leader saw them, with those that were marked as must-save kept apart.
pub data SettledRequest {
  key id: Text,
  zone: Text,
  from: Date,
  until: Date,
  reason: Text,
  asked_by: Text,
  rescues: List<Text>,
  gives_up: List<Text>,
  rescues_listed: List<Text>,
  gives_up_listed: List<Text>,
  outcome: Outcome,
  note: Text,
  settled_by: Text,
  settled_at: Moment,
}

pub data RequestList { today: Date, open: List<OpenRequest>, settled: List<SettledRequest> }

const settled_to_show = 100

// Gives the most urgent open request first, and the latest settled one.
export query list(user: User, db: State, now: Now) -> RequestList {
  claim if succeeds and Survey(db, user, now) returns site and site.crew() returns crew {
    every shown in result.open {
      any request in db.open_requests.entries().map(it => it.1) {
        is_true_request(site, crew, request, shown)
      }
    }
  }

  site = Survey(db, user, now)
  open = access.open_requests(db, user).map(request => shown_open(db, site, request))
  settled = access.latest_answers(db, user, settled_to_show)
  RequestList {
    today: site.today,
    open: open.sorted_by(request => request.delay.from),
    settled: settled.map((id, answer) => shown_settled(db, id, answer)),
  }
}

// Whether it's shown with the days that were asked for, and what those and fewer would really save.
spec fn is_true_request(site: Survey, crew: Crew, request: Request, shown: OpenRequest) -> Bool {
  site.zones.get(request.zone_id) is some(zone)
    and shown.delay.is_true(site, crew, request.zone_id, zone)
    and shown.gains.size == shown.delay.days == time.days_between(request.from, request.until)
    and are_true_gains(site, crew, request.zone_id, request.from, shown.gains)
    and are_rescuing_delays(
      site, crew, request.zone_id, request.from, shown.delay.days, shown.rescuing,
    )
}

fn shown_open(db: State, site: Survey, request: Request) -> OpenRequest {
  claim is_true_request(site, site.crew(), request, result)

  zone = site.zones.get(request.zone_id) else panic("an open request's zone exists")
  days = ExtraDays.of(time.days_between(request.from, request.until)) else panic("ask checks that")
  all_gains = Gains(site)
  OpenRequest {
    zone: zone.name,
    asked_by: account.name_of(db, request.asked_by),
    asked_at: request.asked_at,
    reason: request.reason,
    delay: Delay(site, request.zone_id, zone, days),
    gains: all_gains.of_each_delay(request.zone_id, request.from, days),
    rescuing: all_gains.rescuing_delays(request.zone_id, request.from, days),
  }
}

fn shown_settled(db: State, id: Str, answer: Answer) -> SettledRequest {
  Request { zone, from, until, reason, asked_by, rescues, gives_up, .. } = answer.request
  SettledRequest {
    id,
    zone,
    from,
    until,
    reason,
    asked_by: account.name_of(db, asked_by),
    rescues,
    gives_up,
    rescues_listed: answer.request.rescues_listed,
    gives_up_listed: answer.request.gives_up_listed,
    outcome: answer.outcome,
    note: answer.note,
    settled_by: account.name_of(db, answer.settled_by),
    settled_at: answer.settled_at,
  }
}

// The server works out what the days would rescue, and what the leader saw is only compared.
export mutation ask(user: User, edit db: State, edit tx: Tx, seen: Seen<Delay>, reason: Note) {
  // The request is for what the leader saw, and that's what the days would rescue now.
  spec shown = seen.value
  claim if succeeds {
    (old db).zones.row(shown.zone_id) is some(zone)
      and shown == Delay(Survey(old db, user, (old tx).now), shown.zone_id, zone, shown.days)
  }

  claim if succeeds {
    db.open_requests.row(shown.zone_id) is some(saved)
      and (saved.from, saved.until) == (shown.from, shown.until)
      and are_names_of(shown.impact.at_best.gained, saved.rescues_listed, saved.rescues)
      and are_names_of(shown.impact.at_best.given_up, saved.gives_up_listed, saved.gives_up)
  }

  zone_id = seen.value.zone_id
  zone = access.zone(db, user, zone_id, :lead_crew)
  site = Survey(db, user, tx.now)
  if zone.arrival < site.today {
    fail calls.invalid("The machines have already reached {zone.name}.")
  }

  if db.open_requests.has(zone_id) {
    fail calls.invalid("A request for {zone.name} is already waiting for an answer.")
  }

  delay = Delay(site, zone_id, zone, seen.value.days)
  seen.check_unchanged(delay, message: "The plan has changed since you saw this. Look again.")
  request = Request {
    zone_id,
    zone: zone.name,
    from: zone.arrival,
    until: delay.until,
    reason,
    rescues: names(delay.impact.at_best.gained, is_listed: false),
    gives_up: names(delay.impact.at_best.given_up, is_listed: false),
    rescues_listed: names(delay.impact.at_best.gained, is_listed: true),
    gives_up_listed: names(delay.impact.at_best.given_up, is_listed: true),
    asked_by: user.id,
    asked_at: tx.now,
  }

  db.open_requests.insert(zone_id, request)
  activity.log(edit db, edit tx, :days_asked(zone.name, delay.days))
}

spec fn are_names_of(finds: [Mention], listed: [Text], others: [Text]) -> Bool {
  listed == finds.filter(find => find.is_listed).map(find => find.name)
    and others == finds.filter(find => not find.is_listed).map(find => find.name)
}

fn names(finds: [Mention], is_listed: Bool) -> List<Text> {
  finds.filter(find => find.is_listed == is_listed).map(find => find.name)
}

// The manager may give fewer days than were asked for. `given` is what they were shown of those.
export mutation grant(
  user: User,
  edit db: State,
  edit tx: Tx,
  seen: Seen<OpenRequest>,
  given: Seen<Delay>,
  note: Note,
) {
  claim if succeeds {
    is_up_to_date(seen.value, old db, Survey(old db, user, (old tx).now))
  }

  claim if succeeds {
    (old db).open_requests.row(seen.value.delay.zone_id) is some(asked)
      and db.zones.row(asked.zone_id) is some(moved)
      and time.days_between(asked.from, moved.arrival) == given.value.days
  }

  // What they saw of those days is what they'd do now.
  spec shown = given.value
  claim if succeeds {
    shown.zone_id == seen.value.delay.zone_id
      and (old db).zones.row(shown.zone_id) is some(zone)
      and shown == Delay(Survey(old db, user, (old tx).now), shown.zone_id, zone, shown.days)
  }

  request = request_as_seen(db, user, tx.now, seen, :manage_site)
  zone = access.zone(db, user, request.zone_id, :manage_site)
  until = later(request.from, given.value.days)
  if until > request.until {
    fail calls.invalid("That's more than was asked for.", field: "days")
  }

  if until < db.today(tx.now) {
    fail calls.invalid("That date has already passed.", field: "days")
  }

  given.check_unchanged(
    Delay(Survey(db, user, tx.now), request.zone_id, zone, given.value.days),
    message: "What these days would do has changed since you saw it. Look again.",
  )

  db.zones.put(request.zone_id, Zone { ..zone, arrival: until })
  settle(edit db, edit tx, request.zone_id, :granted(until), note)
  activity.log(edit db, edit tx, :date_moved(zone.name, zone.arrival, until))
}

export mutation decline(
  user: User,
  edit db: State,
  edit tx: Tx,
  seen: Seen<OpenRequest>,
  note: Note,
) {
  claim if succeeds {
    is_up_to_date(seen.value, old db, Survey(old db, user, (old tx).now))
  }

  request = request_as_seen(db, user, tx.now, seen, :manage_site)
  zone = access.zone(db, user, request.zone_id, :manage_site)
  settle(edit db, edit tx, request.zone_id, :declined, note)
  activity.log(edit db, edit tx, :request_declined(zone.name))
}

export mutation withdraw(user: User, edit db: State, edit tx: Tx, seen: Seen<OpenRequest>) {
  claim if succeeds {
    is_up_to_date(seen.value, old db, Survey(old db, user, (old tx).now))
  }

  request = request_as_seen(db, user, tx.now, seen, :lead_crew)
  zone = access.zone(db, user, request.zone_id, :lead_crew)
  settle(edit db, edit tx, request.zone_id, :withdrawn, "")
  activity.log(edit db, edit tx, :request_withdrawn(zone.name))
}

// Whether a request is open, and would be shown just like this now.
spec fn is_up_to_date(shown: OpenRequest, db: State, site: Survey) -> Bool {
  db.open_requests.row(shown.delay.zone_id) is some(request)
    and shown == shown_open(db, site, request)
}

fn request_as_seen(
  db: State,
  user: User,
  now: Moment,
  seen: Seen<OpenRequest>,
  action: Action,
) -> Request {
  claim if succeeds { db.open_requests.row(seen.value.delay.zone_id) == result }

  request = access.open_request(db, user, seen.value.delay.zone_id, action)
  seen.check_unchanged(
    shown_open(db, Survey(db, user, now), request),
    message: "This request, or what it would rescue, has changed since you saw it. Look again.",
  )

  request
}

// Closes a zone's open request, if it has one.
pub fn settle(edit db: State, edit tx: Tx, zone_id: Str, outcome: Outcome, note: Note) {
  request = db.open_requests.get(zone_id) else return
  if request.zone_id != zone_id { panic("a request is saved under its own zone") }
  db.open_requests.remove(zone_id)
  answer = Answer { request, outcome, note, settled_by: tx.user_id, settled_at: tx.now }
  db.answers.insert(tx.new_id(), answer)
}
