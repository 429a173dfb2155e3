// The log of who did what, which both sides can point to if a find is lost.
import time { Date }
import server/backend { Now, Tx, User }
import ./access
import ./account
import ./state { Entry, Event, State }

const page_size = 50

pub data ShownEntry { key id: Text, at: Moment, who: Text, event: Event }

// `next` is what to pass as `before` for the following page, if there is one.
pub data ActivityPage { today: Date, entries: List<ShownEntry>, next: Text? }

// Gives the newest entries first.
export query list(user: User, db: State, now: Now, before: Text?) -> ActivityPage {
  page = access.activity(db, user)
    .reversed()
    .page(before else "", page_size, (id, entry) => ShownEntry {
      id,
      at: entry.at,
      who: account.name_of(db, entry.user_id),
      event: entry.event,
    })

  ActivityPage { today: db.today(now), entries: page.items, next: page.next }
}

pub fn log(edit db: State, edit tx: Tx, take event: Event) {
  db.activity.insert(tx.new_id(), Entry { at: tx.now, user_id: tx.user_id, event })
}
