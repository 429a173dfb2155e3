// Entering both days of a lift, to record one late or to correct it.
import calls { Seen }
import tasks
import test_tabs { BrowserTab, css }
import server/scenarios { TestClient, wait }
import ./main { play }
import ./plan
import ./planning/calendar { later }
import ./state { Dates, Name }
import ./testing/accounts { as_role }
import ./testing/days { march, pass_days }
import ./testing/screens { shown_dates }
import ./testing/sites { on_march_10, small_dig }
import ./testing/steps {
  add_find, finish_find, order_of, outlook_of, progress, record_days, start_find, stop_find,
  today_for,
}
import ./work { Progress }

with scenarios, test_tabs

// Records a find of two days, and starts and finishes it.
fn add_lifted(leader: TestClient, name: Name, zone_id: Str, first: Int, last: Int) -> Text {
  id = add_find(leader, name, zone_id, 2)
  start_find(leader, id, first)
  finish_find(leader, id, last)
  id
}

fn save_days(tab: BrowserTab, first: Int, last: Int) {
  tab.type("First day of work", "{march(first)}")
  tab.type("Last day of work", "{march(last)}")
  tab.click("Save")
}

test "a find that's reopened by mistake after a later lift gets its days back" {
  play(() => {
    site = on_march_10(10, 19)
    jaw = add_lifted(site.leader, "Jaw", site.ramp, 6, 7)
    _ = add_lifted(site.leader, "Rib", site.cut, 8, 9)
    tab = site.leader.open_tab("/finds/{jaw}")
    tab.click("Reopen")
    tab.click("Put it back")
    expect tab.is_visible("Lost")

    tab.click("Record a lift")
    save_days(tab, 6, 9)
    expect tab.is_visible("Those days overlap the work on Rib.")
    save_days(tab, 7, 6)
    expect tab.is_visible("That's before the work began.")
    save_days(tab, 10, 10)
    expect tab.is_visible("The machines had reached Ramp by then.")
    save_days(tab, 6, 8)
    expect tab.texts(css(".stats dd"))[..3] == ["Saved", "Mar 6 – Mar 8", "Estimated at 2 days"]
  })
}

test "a mistyped day is put right, and the forecast and the log follow" {
  play(() => {
    site = on_march_10(10, 19)
    jaw = add_lifted(site.leader, "Jaw", site.ramp, 8, 10)
    _ = add_find(site.leader, "Rib", site.cut, 2)
    plan = site.manager.open_tab("/")
    tab = site.leader.open_tab("/finds/{jaw}")
    second = site.leader.open_tab("/finds/{jaw}", browser: "phone")
    expect tab.is_visible("Lifted late") and shown_dates(plan) == ["Mar 11 – Mar 12"]

    second.click("Correct its days")
    tab.click("Correct its days")
    expect tab.value("First day of work") == "2027-03-08"
    expect tab.value("Last day of work") == "2027-03-10"
    save_days(tab, 8, 9)
    wait(5s)
    expect tab.is_visible("Saved") and shown_dates(plan) == ["Mar 10 – Mar 11"]

    save_days(second, 7, 10)
    expect second.has_text(css("dialog"), "has changed since")
    expect second.has_text(css("dialog"), "It's recorded as Mar 8 – Mar 9.")
    plan.click("Activity")
    expect plan.texts(css(".sentence"))[0]
      == "leader corrected the lift of Jaw to Mar 8 – Mar 9, in place of Mar 8 – Mar 10."
  })
}

test "nobody but the leader is offered the form, or can enter a lift's days" {
  play(() => {
    site = on_march_10(10, 19)
    jaw = if each(true, false) {
      add_lifted(site.leader, "Jaw", site.ramp, 6, 7)
    } else {
      add_find(site.leader, "Jaw", site.ramp, 2)
    }

    ann = as_role(:paleontologist)
    tab = ann.open_tab("/finds/{jaw}")
    expect tab.is_visible("Edit")
    expect not tab.is_visible("Record a lift") and not tab.is_visible("Correct its days")
    expect record_days(ann, jaw, 6, 8) fails e and e.message == "Only the crew leader can do that."
  })
}

test "a lift's days aren't entered over a stage or days that weren't seen" {
  play(() => {
    site = on_march_10(20, 20)
    jaw = add_lifted(site.leader, "Jaw", site.ramp, 8, 10)
    stale = Server.work.record_lift(
      progress(site.leader, jaw),
      today_for(site.leader),
      march(7),
      march(10),
    )
    if each(true, false) {
      record_days(site.leader, jaw, 8, 9)
    } else {
      stop_find(site.leader, jaw, 2)
    }

    expect site.leader.send(stale) fails e and e.code == "changed_elsewhere"
  })
}

// ## Which days can be entered

test "a lift may end on the day that the started find began, which then loses that day" {
  play(() => {
    site = on_march_10(20, 20)
    leader = copy site.leader
    (skull, jaw) = (add_find(leader, "Skull", site.ramp, 5), add_find(leader, "Jaw", site.ramp, 2))
    start_find(leader, skull, 8)
    expect record_days(leader, jaw, each(7, 9), 9) fails e
      and e.message == "Those days overlap the work on Skull."
    expect record_days(leader, skull, 8, each(7, 9)) fails e
      and e.message == "The crew is on Skull. Mark it as lifted, or stop it."
    expect leader.send(Server.plan.current()).in_hand?.work?.last == march(12)

    record_days(leader, jaw, 7, 8)
    expect outlook_of(leader, jaw).verdict is :saved
    expect leader.send(Server.plan.current()).in_hand?.work
      == Dates { first: march(8), last: march(13) }
    expect leader.open_tab("/activity").texts(css(".sentence"))[0]
      == "leader recorded the lift of Jaw, on Mar 7 – Mar 8."
  })
}

test "a lift's days can be from 365 days ago up to today" {
  play(() => {
    dig = small_dig()
    (seen, today) = (progress(dig.leader, dig.fern), march(1))
    expect dig.leader.send(
      Server.work.record_lift(seen, Seen.of(today), later(today, -366), today)
    ) fails e and (e.field, e.message) == ("first", "That's over a year ago. Check the year.")
    expect dig.leader.send(Server.work.record_lift(seen, Seen.of(today), today, march(2))) fails e
      and (e.field, e.message) == ("last", "That day hasn't come yet.")
    expect dig.leader.send(
      Server.work.record_lift(seen, Seen.of(today), later(today, -365), today)
    ) succeeds
  })
}

test "of two lifts and a start on the same days at the same moment, just one is recorded" {
  play(() => {
    dig = small_dig()
    pass_days(3)
    lifts = [dig.fern, dig.jaw].map(id => {
      Server.work.record_lift(progress(dig.leader, id), today_for(dig.leader), march(1), march(3))
    })

    starting = Server.work.start(progress(dig.leader, dig.skull), today_for(dig.leader), march(2))
    simulate(only: [], () => {
      replies = tasks.map_index(3, i => {
        if i < 2 { dig.leader.post_call(lifts[i]) } else { dig.leader.post_call(starting) }
      })

      expect replies.map(reply => reply.status()).sorted() == [200, 400, 400]
      expect order_of(dig.leader).size == 3
    })
  })
}

// Whether the crew could have done both, going through the diary a day at a time. Work that's still
// under way has no last day.
fn can_do_both(first: Int, last: Int, other_first: Int, other_last: Int?) -> Bool {
  for day in first..=last {
    is_shared = other_first <= day <= (other_last else day)
    is_handover = (day == last and day == other_first) or (day == first and other_last == day)
    if is_shared and not is_handover { return false }
  }

  true
}

test "a find can be given any days that could be true, and no others" {
  set_time_limit(120s)
  play(() => {
    // The crew is either on the skull, or else the machines came two days ago.
    (is_crew_busy, arrival) = each((true, 20), (false, 8))
    site = on_march_10(arrival, 20)
    jaw = add_lifted(site.leader, "Jaw", site.ramp, 2, 2)
    _ = add_lifted(site.leader, "Rib", site.cut, 3, 5)
    _ = add_lifted(site.leader, "Tooth", site.cut, 7, 7)
    if is_crew_busy {
      start_find(site.leader, add_find(site.leader, "Skull", site.cut, 1), 9)
    }

    (first, is_reopened) = (each(2..=10), each(false, true))
    tab = site.leader.open_tab("/finds/{jaw}")
    for last in first - 1..=11 {
      if is_reopened and tab.is_visible("Reopen") {
        tab.click("Reopen")
        tab.click("Put it back")
      }

      was = progress(site.leader, jaw).value
      tab.click(if is_reopened { "Record a lift" } else { "Correct its days" })
      save_days(tab, first, last)
      if tab.is_visible("Cancel") { tab.click("Cancel") }

      could_be_true = first <= last <= 10
        and first < arrival
        and can_do_both(first, last, 3, 5)
        and can_do_both(first, last, 7, 7)
        and (not is_crew_busy or can_do_both(first, last, 9, none))
      expect progress(site.leader, jaw).value
        == if could_be_true {
          Progress { ..was, stage: :lifted(Dates { first: march(first), last: march(last) }) }
        } else {
          was
        }
    }
  })
}
