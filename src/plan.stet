// The crew's order of work, and what comes of it.
import calls { Seen }
import time { Date }
import server/backend { Now, Tx, User }
import ../share/limits { days_to_shade }
import ./access
import ./activity
import ./outlook { Difference, Outlook, Tally, is_queued, outlooks }
import ./planning/suggestion { suggest }
import ./site_settings { Site, site_of }
import ./state { State }
import ./survey { Survey }

pub data Suggestion { order: List<Text>, difference: Difference }

// `suggestion` is none if no order saves more than the present one. `rest_days` are those ahead on
// which the crew doesn't work.
pub data Plan {
  today: Date,
  site: Site,
  zone_count: Int,
  tally: Tally,
  in_hand: Outlook?,
  is_overrunning: Bool,
  queue: List<Outlook>,
  lost: List<Outlook>,
  suggestion: Suggestion?,
  suggested_queue: List<Outlook>,
  rest_days: List<Date>,
}

export query current(user: User, db: State, now: Now) -> Plan {
  site = Survey(db, user, now)
  finds = outlooks(site, site.queue())
  suggested = outlooks(site, suggest(site.crew(), site.queue()))
  ahead = site.today.through(site.today.plus_days(days_to_shade) else site.today)
  Plan {
    today: site.today,
    site: site_of(db),
    zone_count: site.zones.size,
    tally: Tally(finds),
    in_hand: finds.first_where(find => find.stage is :started(_)),
    is_overrunning: site.is_overrunning(),
    queue: finds.filter(is_queued),
    lost: finds.filter(find => find.verdict is :lost),
    suggestion: if suggested == finds { none } else { Suggestion(finds, suggested) },
    suggested_queue: if suggested == finds { [] } else { suggested.filter(is_queued) },
    rest_days: ahead.filter(day => not site.calendar.is_working(day.day_number())),
  }
}

fn Suggestion.new(present: [Outlook], suggested: [Outlook]) -> Suggestion {
  order = suggested.filter(is_queued).map(find => find.id)
  Suggestion { order, difference: Difference(present, suggested) }
}

// Puts a find just before another, or else last. It goes by ids and not by places, so it does what
// the leader meant even if their screen is behind.
export mutation move(user: User, edit db: State, edit tx: Tx, id: Text, before: Text?) {
  find = access.find(db, user, id, :lead_crew)
  var order = Survey(db, user, tx.now).queue().map(task => task.id)
  from = order.find(id) else fail calls.invalid("That find is no longer waiting.")
  _ = order.remove(from)
  to = (if before is some(other) { order.find(other) } else { order.size })
    else fail calls.invalid("The order has just changed. Try again.")

  order.insert(to, id)
  db.order = order
  activity.log(edit db, edit tx, :find_reordered(find.name, to + 1))
}

// The server works the suggestion out again, and the one that the leader saw is only compared.
export mutation adopt(user: User, edit db: State, edit tx: Tx, seen: Seen<Suggestion>) {
  access.permit(user, :lead_crew)
  latest = current(user, db, tx.now).suggestion
    else fail calls.invalid("The present order now saves as many as any other.")

  seen.check_unchanged(latest, message: "The suggestion has changed since you saw it. Look again.")
  gain = latest.difference.gained.size - latest.difference.given_up.size
  db.order = latest.order
  activity.log(edit db, edit tx, :suggestion_adopted(gain))
}
