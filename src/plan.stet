// The crew's order of work, and what comes of it.
import time { Date }
import server/backend { Now, User }
import ./outlook { Outlook, Tally, outlooks }
import ./state { State }
import ./survey { Survey }

// The chart is too tight to show single days beyond this.
const days_to_shade = 120

// `rest_days` are those ahead on which the crew doesn't work.
pub data Plan {
  today: Date,
  zone_count: Int,
  tally: Tally,
  in_hand: Outlook?,
  queue: List<Outlook>,
  lost: List<Outlook>,
  rest_days: List<Date>,
}

export query current(user: User, db: State, now: Now) -> Plan {
  site = Survey(db, user, now)
  finds = outlooks(site, site.queue())
  ahead = site.today.through(site.today.plus_days(days_to_shade) else site.today)
  Plan {
    today: site.today,
    zone_count: site.zones.size,
    tally: Tally(finds),
    in_hand: finds.first_where(find => find.stage is :started(_)),
    queue: finds.filter(find => find.stage is :waiting and find.verdict is not :lost),
    lost: finds.filter(find => find.verdict is :lost),
    rest_days: ahead.filter(day => not site.calendar.is_working(day.day_number())),
  }
}
