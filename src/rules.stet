// The rules that every change has to follow, whichever mutation, job or sign-up made it. If one is
// broken, nothing is saved. Each `proved require` shows that no mutation ever breaks its rule.
//
// These name the roles themselves, and don't ask access.stet, so a slip there can't loosen them.
part of state

pub State is saved_state.Stored {
  keeps_members = true
  keeps_jobs = true
  staff_role = Role.admin.rank()  // An export that takes `Staff` is only for admins.

  fn rules(before: State, after: State, edit tx: saved_state.Tx) {
    // A new table won't compile until it's listed here. Give it a rule below when you list it.
    State {
      names: _,
      site_name: _,
      time_zone: _,
      workdays: _,
      past_weeks: _,
      days_off: _,
      zones: _,
      finds: _,
      field_notes: _,
      open_requests: _,
      answers: _,
      activity: _,
      order: _,
      must_save: _,
    } = after

    today = before.today(tx.now)
    site_rules(before, after, edit tx)
    zone_rules(before, after, edit tx, today)
    find_rules(before, after, edit tx)
    work_day_rules(before, after, edit tx, today)
    overlap_rules(before, after, edit tx)
    order_rules(before, after, edit tx)
    request_rules(before, after, edit tx, today)
    answer_rules(before, after, edit tx)
    log_rules(before, after, edit tx)

    // So however work comes to be recorded, the crew is never in two places at once. Keep this line
    // here: `rules` only hands the proofs above on to each mutation if it has one of its own.
    //
    // `skips_proof` is only set for the changes in state.tests, which break rules on purpose.
    // `keeps_rule` lets those off by itself, but a bare `proved require` has to be told.
    if not tx.skips_proof {
      proved require if before.has_no_overlap() { after.has_no_overlap() }
    }
  }

  // These are also tested on the saved rows when a new release starts.
  fn invariants(before: State, after: State, edit checks: saved_state.Checks) {
    State { zones, finds, field_notes, open_requests, must_save, .. } = after

    has_zones = finds.all_new_values(before.finds, find => find.zone_id, id => zones.has(id))
      and zones.all_changes(before.zones, (id, _, _) => {
        zones.has(id) or finds.count_by(it => it.zone, id) == 0
      })

    kept_has_zones = checks.keeps_rule("every find's zone exists", has_zones)
    proved require kept_has_zones

    notes_have_finds = field_notes.all_changes(before.field_notes, (id, _, _) => {
      finds.has(id) or not field_notes.has(id)
    }) and finds.all_changes(before.finds, (id, _, _) => finds.has(id) or not field_notes.has(id))

    kept_notes = checks.keeps_rule("field notes don't outlast their find", notes_have_finds)
    proved require kept_notes

    are_recorded = must_save.all(id => before.must_save.has(id) or finds.has(id))
      and finds.all_changes(before.finds, (id, _, _) => finds.has(id) or not must_save.has(id))

    kept_listed = checks.keeps_rule("every listed find exists", are_recorded)
    proved require kept_listed

    one_at_a_time = finds.all_new_values(
      before.finds,
      find => find.stage is :started(_),
      is_started => not is_started or finds.count_by(it => it.is_started, true) <= 1,
    )
    kept_one_at_a_time = checks.keeps_rule("the crew works on one find at a time", one_at_a_time)
    proved require kept_one_at_a_time

    is_current = open_requests.all_changes(before.open_requests, (id, _, _) => after.is_current(id))
      and zones.all_changes(before.zones, (id, was, now) => {
        was is none or was?.arrival == now?.arrival or after.is_current(id)
      })

    kept_current = checks.keeps_rule("an open request is about its zone's present date", is_current)
    proved require kept_current
  }
}

fn State.is_current(self, zone_id: Str) -> Bool {
  request = @open_requests.get(zone_id) else return true
  request.zone_id == zone_id and @zones.get(zone_id)?.arrival == request.from
}

fn has(tx: saved_state.Tx, role: Role) -> Bool { tx.role == role.rank() }

// ## The site and its zones

fn site_rules(before: State, after: State, edit tx: saved_state.Tx) {
  State { names, site_name, time_zone, days_off, .. } = after
  is_leader = has(tx, :leader)

  only_own_name = names.all_changes(before.names, (member_id, _, _) => member_id == tx.user_id)
  tx.guard_rule("only an admin can set someone else's name", only_own_name or has(tx, :admin))

  kept_site = tx.keeps_rule(
    "only the manager sets up the site",
    has(tx, :manager) or (site_name == before.site_name and time_zone == before.time_zone),
  )
  proved require kept_site

  kept_calendar = tx.keeps_rule(
    "only the leader keeps the crew's calendar",
    (is_leader or has_same_weeks(before, after))
      and days_off.all_changes(before.days_off, (_, _, _) => is_leader),
  )
  proved require kept_calendar
}

fn has_same_weeks(before: State, after: State) -> Bool {
  after.workdays == before.workdays and after.past_weeks == before.past_weeks
}

fn zone_rules(before: State, after: State, edit tx: saved_state.Tx, today: Date) {
  State { zones, .. } = after

  kept_zones = tx.keeps_rule(
    "only the construction manager changes a zone or its date",
    zones.all_changes(before.zones, (_, _, _) => has(tx, :manager)),
  )
  proved require kept_zones

  kept_dates = tx.keeps_rule(
    "a zone is never given a date that has passed",
    zones.all_new_values(before.zones, zone => zone.arrival, arrival => arrival >= today),
  )
  proved require kept_dates
}

// ## Finds and the work on them

fn find_rules(before: State, after: State, edit tx: saved_state.Tx) {
  State { finds, field_notes, .. } = after
  is_leader = has(tx, :leader)
  is_in_crew = is_leader or has(tx, :paleontologist)

  kept_finds = tx.keeps_rule(
    "only the paleontologists and their leader change finds and field notes",
    finds.all_changes(before.finds, (_, _, _) => is_in_crew)
      and field_notes.all_changes(before.field_notes, (_, _, _) => is_in_crew),
  )
  proved require kept_finds

  stays_put = finds.all_changes(before.finds, (_, old_find, new_find) => {
    previous = old_find else return true
    previous.stage is :waiting or new_find?.zone_id == previous.zone_id
  })

  kept_in_place = tx.keeps_rule("a find whose work has begun isn't moved or removed", stays_put)
  proved require kept_in_place

  is_led = finds.all_changes(before.finds, (_, old_find, new_find) => {
    (was, now) = (old_find?.stage else :waiting, new_find?.stage else :waiting)
    is_leader or was == now or (was is :started(_) and now is :lifted(_))
  })

  kept_led = tx.keeps_rule("only the leader starts or stops work, or changes its days", is_led)
  proved require kept_led
}

// These settle the dates that decide whether a find counts as saved.
fn work_day_rules(before: State, after: State, edit tx: saved_state.Tx, today: Date) {
  State { finds, zones, .. } = after

  starts_fairly = finds.all_changes(before.finds, (_, was, now) => {
    find = now else return true
    :started(since) = find.stage else return true
    was?.stage == find.stage
      or (since <= today and zones.get(find.zone_id) is some(zone) and since < zone.arrival)
  })

  kept_starts = tx.keeps_rule("work starts by today, and before the machines come", starts_fairly)
  proved require kept_starts

  ends_fairly = finds.all_changes(before.finds, (_, was, now) => {
    find = now else return true
    :lifted(dates) = find.stage else return true
    previous = was else return false
    if previous.stage == find.stage { return true }
    dates.last <= today
      and if previous.stage is :started(since) {
        dates.first == since
      } else {
        zones.get(find.zone_id) is some(zone) and dates.first < zone.arrival
      }
  })

  kept_lifts = tx.keeps_rule(
    "a lift ends by today, and begins when it was started or else before the machines come",
    ends_fairly,
  )
  proved require kept_lifts
}

fn overlap_rules(before: State, after: State, edit tx: saved_state.Tx) {
  State { finds, .. } = after

  follows_lifts = finds.all_changes(before.finds, (_, was, now) => {
    some(:started(since)) = now?.stage else return true
    was?.stage == now?.stage or before.has_no_lift_after(since)
  })

  kept_in_turn = tx.keeps_rule("work doesn't start before an earlier lift ended", follows_lifts)
  proved require kept_in_turn

  // A started find already has every day from its first on, so finishing it takes no more.
  takes_free_days = finds.all_changes(before.finds, (id, was, now) => {
    some(:lifted(dates)) = now?.stage else return true
    was?.stage == now?.stage or was?.stage is some(:started(_)) or after.has_room_for(id, dates)
  })

  kept_apart = tx.keeps_rule("a lift doesn't overlap other work", takes_free_days)
  proved require kept_apart
}

// This reads every find, but only when one is started.
fn State.has_no_lift_after(self, day: Date) -> Bool {
  @finds.all().to_map().all((_, find) => not (find.stage is :lifted(dates) and dates.last > day))
}

// This reads every find too, but only when both days of a lift are entered.
fn State.has_room_for(self, id: Str, dates: Dates) -> Bool {
  @finds.all()
    .to_map()
    .all((other_id, find) => other_id == id or are_apart(:lifted(dates), find.stage))
}

spec fn State.has_no_overlap(self) -> Bool {
  every id: Text {
    every other_id: Text {
      if id != other_id and @finds.row(id) is some(find) and @finds.row(other_id) is some(other) {
        are_apart(find.stage, other.stage)
      }
    }
  }
}

pub proof fn a_new_site_has_no_overlap() { claim State {}.has_no_overlap() }

// Whether one piece of work had ended by the day that the other began.
fn are_apart(one: Stage, other: Stage) -> Bool {
  match (one, other) {
    (:waiting, _) | (_, :waiting) => true
    (:started(_), :started(_)) => false
    (:started(since), :lifted(dates)) | (:lifted(dates), :started(since)) => dates.last <= since
    (:lifted(these), :lifted(those)) => these.last <= those.first or those.last <= these.first
  }
}

// ## The order and the must-save list

fn order_rules(before: State, after: State, edit tx: saved_state.Tx) {
  State { order, must_save, finds, zones, .. } = after
  is_leader = has(tx, :leader)

  is_reordered = order != before.order
  kept_order = tx.keeps_rule("only the leader orders the work", is_leader or not is_reordered)
  proved require kept_order

  kept_working = tx.keeps_rule(
    "a new order never stops, starts or changes a find",
    not is_reordered or finds.all_changes(before.finds, (_, _, _) => false),
  )
  proved require kept_working

  is_relisted = must_save != before.must_save
  kept_list =
    tx.keeps_rule("only the leader changes the must-save list", is_leader or not is_relisted)
  proved require kept_list

  moves_nothing = not is_reordered
    and finds.all_changes(before.finds, (_, _, _) => false)
    and zones.all_changes(before.zones, (_, _, _) => false)

  kept_still = tx.keeps_rule(
    "a change to the list moves no work and no date",
    not is_relisted or moves_nothing,
  )
  proved require kept_still
}

// ## Requests

fn request_rules(before: State, after: State, edit tx: saved_state.Tx, today: Date) {
  State { open_requests, answers, .. } = after
  is_leader = has(tx, :leader)

  is_asked = open_requests.all_changes(before.open_requests, (_, was, now) => match (was, now) {
    (none, some(request)) => is_leader and request.asked_by == tx.user_id
    (some(_), none) => is_leader or has(tx, :manager)
    else => false
  })

  kept_asking = tx.keeps_rule("only the leader asks, and a request isn't edited", is_asked)
  proved require kept_asking

  is_in_range = open_requests.all_changes(before.open_requests, (_, _, now) => {
    request = now else return true
    today <= request.from and 1 <= time.days_between(request.from, request.until) <= max_extra_days
  })

  kept_in_range = tx.keeps_rule("a request is for 1 to 21 days, and isn't late", is_in_range)
  proved require kept_in_range

  is_answered = open_requests.all_old_rows(before.open_requests, request => {
    answers.total_change(before.answers, answer => Int(answer.request == request)) == 1
  })

  kept_answered = tx.keeps_rule("a request only closes with one answer", is_answered)
  proved require kept_answered
}

fn answer_rules(before: State, after: State, edit tx: saved_state.Tx) {
  State { answers, .. } = after

  is_settled_once = answers.all_changes(before.answers, (_, was, now) => {
    was is none and now is some(answer) and is_fair_answer(before, after, tx, answer)
  })

  kept_answers = tx.keeps_rule("a request is settled once, by the right person", is_settled_once)
  proved require kept_answers

  kept_truth = tx.keeps_rule(
    "an answer says truly what became of the date",
    answers.all_changes(before.answers, (_, _, now) => {
      now is some(answer) and is_true_answer(before, after, answer)
    }),
  )
  proved require kept_truth

  is_within_request = answers.all_changes(before.answers, (_, _, now) => {
    some(Answer { request, outcome: :granted(until), .. }) = now else return true
    request.from < until <= request.until
  })

  kept_grants = tx.keeps_rule("a grant gives 1 day up to all that were asked", is_within_request)
  proved require kept_grants
}

// An answer has to close a request that was open.
fn is_fair_answer(before: State, after: State, tx: saved_state.Tx, answer: Answer) -> Bool {
  zone_id = answer.request.zone_id
  if before.open_requests.get(zone_id) != answer.request { return false }
  if after.open_requests.has(zone_id) or answer.settled_by != tx.user_id { return false }
  has(tx, if answer.outcome is :withdrawn { :leader } else { :manager })
}

fn is_true_answer(before: State, after: State, answer: Answer) -> Bool {
  zone_id = answer.request.zone_id
  (was, now) = (before.zones.get(zone_id)?.arrival, after.zones.get(zone_id)?.arrival)
  match answer.outcome {
    :withdrawn | :declined => now == was
    :overtaken => now != was
    :granted(until) => now == until
  }
}

// ## The activity log

fn log_rules(before: State, after: State, edit tx: saved_state.Tx) {
  State { activity, days_off, zones, open_requests, finds, .. } = after

  only_grows = activity.all_changes(before.activity, (_, was, now) => {
    was is none and now?.user_id == tx.user_id
  })

  kept_log = tx.keeps_rule("the log is only added to, in one's own name", only_grows)
  proved require kept_log

  names_zones_truly = activity.all_changes(before.activity, (_, _, now) => {
    entry = now else return true
    name = zone_named_in(entry.event) else return true
    is_about_zone(before, after, name)
  })

  kept_names = tx.keeps_rule("a new entry calls its zone by its present name", names_zones_truly)
  proved require kept_names

  is_plan_unchanged = after.order == before.order
    and after.must_save == before.must_save
    and (after.site_name, after.time_zone) == (before.site_name, before.time_zone)
    and has_same_weeks(before, after)
    and days_off.all_changes(before.days_off, (_, _, _) => false)
    and zones.all_changes(before.zones, (_, _, _) => false)
    and open_requests.all_changes(before.open_requests, (_, _, _) => false)
    and finds.all_changes(before.finds, (_, was, now) => is_same_work(was, now))

  kept_logging = tx.keeps_rule(
    "a change to the plan is logged",
    is_plan_unchanged or activity.size() > before.activity.size(),
  )
  proved require kept_logging
}

// A find's kind doesn't affect the plan.
fn is_same_work(was: Find?, now: Find?) -> Bool {
  was is some(previous) and now is some(find) and previous == Find { ..find, kind: previous.kind }
}

// This has no `else`, so that a new kind of entry has to be listed.
fn zone_named_in(event: Event) -> Text? {
  match event {
    :zone_added(zone, _) | :zone_renamed(_, zone) | :date_moved(zone, _, _) | :zone_removed(zone) =>
      zone
    :find_recorded(_, zone, _) | :find_corrected(_, zone, _) => zone
    :days_asked(zone, _) | :request_declined(zone) | :request_withdrawn(zone) => zone
    :find_renamed(_, _) | :find_removed(_) | :find_reordered(_, _) | :suggestion_adopted(_) => none
    :work_started(_, _) | :find_lifted(_, _) | :find_put_back(_, _) | :lift_recorded(_, _, _) =>
      none
    :find_listed(_) | :find_ranked(_, _) | :find_unlisted(_) => none
    :site_changed | :calendar_changed => none
  }
}

// Whether a change is to the zone that now has this name, to its request or to one of its finds. A
// zone that's removed goes by its last name.
fn is_about_zone(before: State, after: State, name: Text) -> Bool {
  State { zones, open_requests, finds, .. } = after
  any_change(zones, before.zones, (_, was, now) => (now else was)?.name == name)
    or any_change(open_requests, before.open_requests, (id, _, _) => zones.get(id)?.name == name)
    or any_change(finds, before.finds, (_, _, now) => {
      now is some(find) and zones.get(find.zone_id)?.name == name
    })
}

// Whether some row that was added, edited or removed passes a test.
fn any_change<V: Copy + Owned + Equal, By: store.Indexes<Text, V>>(
  rows: store.Table<Text, V, store.InMemory, By>,
  before: store.Table<Text, V, store.InMemory, By>,
  passes: fn(Text, V?, V?) -> Bool,
) -> Bool {
  not rows.all_changes(before, (id, was, now) => not passes(id, was, now))
}
