// The site's name and time zone, which are the manager's, and the crew's calendar, which is the
// leader's.
import calls { Edit }
import time { Date }
import tzdata
import server/backend { Now, Tx, User }
import ./access
import ./activity
import ./state { Name, State, Weekdays }

// A day off can be added a while after it, as when rain held up a find that had been started.
const max_days_ago = 30
const max_days_ahead = 5 * 365
const max_days_at_once = 31

pub data Site { name: Name?, time_zone: Text? }
pub data Workweek { days: Weekdays }
pub data DayOff { day: Date, reason: Text }
pub data Settings { today: Date, site: Site, workweek: Workweek, days_off: List<DayOff> }

pub fn site_of(db: State) -> Site { Site { name: db.site_name, time_zone: db.time_zone } }

export query current(user: User, db: State, now: Now) -> Settings {
  today = db.today(now)
  days_off = access.days_off(db, user).map((day, reason) => DayOff { day, reason })
  Settings {
    today,
    site: site_of(db),
    workweek: Workweek { days: db.workdays },
    days_off: days_off.filter(it => time.days_between(it.day, today) <= max_days_ago),
  }
}

export query time_zones(user: User) -> List<Text> {
  access.permit(user, :manage_site)
  tzdata.names()
}

export mutation update_site(user: User, edit db: State, edit tx: Tx, change: Edit<Site>) -> Site {
  access.permit(user, :manage_site)
  site = change.over(site_of(db))
  if site.time_zone is some(name) and tzdata.load(name) is none {
    fail calls.invalid("Choose a time zone from the list.", field: "time_zone")
  }

  db.site_name = site.name
  db.time_zone = site.time_zone
  activity.log(edit db, edit tx, :site_changed)
  site
}

export mutation update_workweek(
  user: User,
  edit db: State,
  edit tx: Tx,
  change: Edit<Workweek>,
) -> Workweek {
  // The new week applies from the site's date on, and earlier days keep theirs.
  spec today = (old db).today((old tx).now).day_number()
  claim if succeeds {
    every day: Int {
      db.week_on(day)
        == if day < today { (old db).week_on(day) } else { result.days.map(it => Int(it)) }
    }
  }

  claim if (old db).has_latest_week_last() { db.has_latest_week_last() }

  access.permit(user, :lead_crew)
  workweek = change.over(Workweek { days: copy db.workdays })
  db.change_week(db.today(tx.now), workweek.days)
  activity.log(edit db, edit tx, :calendar_changed)
  workweek
}

// `last` is none for a single day.
export mutation add_days_off(
  user: User,
  edit db: State,
  edit tx: Tx,
  first: Date,
  last: Date?,
  reason: Name,
) {
  access.permit(user, :lead_crew)
  end = last else first
  if not (-max_days_ago <= time.days_between(db.today(tx.now), first) <= max_days_ahead) {
    fail calls.invalid("Choose a day in the last month or the next five years.", field: "first")
  }

  if end < first {
    fail calls.invalid("That's before the first day.", field: "last")
  }

  if time.days_between(first, end) >= max_days_at_once {
    fail calls.invalid("Add up to {max_days_at_once} days at a time.", field: "last")
  }

  take_off(edit db, first.through(end), reason)
  activity.log(edit db, edit tx, :calendar_changed)
}

fn take_off(edit db: State, days: [Date], reason: Name) {
  for day in days { db.days_off.put(day, reason) }
}

export mutation remove_day_off(user: User, edit db: State, edit tx: Tx, day: Date) {
  access.permit(user, :lead_crew)
  db.days_off.remove(day)
  activity.log(edit db, edit tx, :calendar_changed)
}
