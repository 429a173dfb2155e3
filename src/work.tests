import tasks
import test_tabs { BrowserTab, css }
import server/scenarios { TestClient, wait }
import ./finds
import ./main { play }
import ./plan
import ./state { Name }
import ./testing/accounts { as_role }
import ./testing/days { march, pass_days, pass_time }
import ./testing/screens { shown_dates, shown_order, shown_tally, shown_verdicts }
import ./testing/sites { Cutting, Dig, add_finds, on_march_10, small_dig }
import ./testing/steps {
  add_find, add_zone, change_find, finish_find, move_date, order_of, outlook_of, progress,
  record_days, remove_find, set_time_zone, start_find, stop_find, suggestion_for, today_for,
}
import ./what_if { later }

test "the leader starts the next find, and a paleontologist marks it as lifted"
    with scenarios, test_tabs {
  play(() => {
    dig = small_dig()
    tab = dig.leader.open_tab("/")
    expect tab.is_visible("Next for the crew: Skull") and tab.is_visible("Then Fish, in Ramp.")
    tab.click("Start work")
    tab.click("Start")
    expect tab.is_visible("The crew is on Skull") and shown_order(tab) == ["Fern", "Jaw", "Fish"]
    expect tab.texts(css(".then")) == ["Then Fish, in Ramp."]
    tab.close()

    pass_days(2)
    ann = as_role(:paleontologist).open_tab("/")
    expect not ann.is_visible("Stop work")
    ann.click("Mark as lifted")
    ann.click("Save")

    // The skull took three days, not four, and the third is spent.
    expect shown_tally(ann) == "1 1 2 0" and not ann.is_visible("Start work")
    expect shown_dates(ann) == ["", "", "Mar 4 – Mar 8"]
  })
}

test "a crew that follows the plan saves just what it said" with scenarios, test_tabs {
  play(() => {
    dig = small_dig()
    foretold = dig.leader.send(Server.plan.current()).tally
    start_find(dig.leader, dig.skull, 1)
    pass_days(3)
    finish_find(dig.leader, dig.skull, 4)
    tab = dig.leader.open_tab("/")
    next = tab.texts(css(".crew h2"))
    tab.close()

    // The machines are now in the pit, so the fish is all that the crew can go on to.
    pass_days(1)
    expect order_of(dig.leader) == ["Fish"]
    start_find(dig.leader, dig.fish, 5)
    pass_days(4)
    finish_find(dig.leader, dig.fish, 9)
    expect dig.leader.send(Server.plan.current()).tally.saved == foretold.in_time
    expect next == ["Next for the crew: Fish"]
  })
}

test "no suggestion interrupts a started find, even one that's too late, but the leader can"
    with scenarios, test_tabs {
  play(() => {
    dig = small_dig()
    change_find(dig.leader, dig.skull, find => { find.days = 5 })
    change_find(dig.leader, dig.fish, find => { find.days = 2 })
    yard = add_zone(dig.manager, "Yard", 15)
    change_find(dig.leader, dig.fern, find => {
      find.zone_id = yard
      find.days = 3
    })

    start_find(dig.leader, dig.skull, 1)

    tab = dig.leader.open_tab("/")
    expect tab.is_visible("Another order saves 1 more find")
    tab.click("Use this order")
    expect tab.is_visible("The crew is on Skull") and shown_order(tab) == ["Fish", "Fern", "Jaw"]
    expect shown_dates(tab)[..2] == ["Mar 1 – Mar 5", "Mar 8 – Mar 9"]
    expect shown_verdicts(tab)[..2] == ["1 day too late", "No days to spare"]
    expect dig.leader.send(Server.plan.move(dig.skull, none)) fails e
      and e.message == "That find is no longer waiting."
    expect dig.leader.send(Server.plan.move(dig.fern, dig.skull)) fails e and e.kind is :invalid

    tab.click("Stop work")
    tab.type("Working days still needed", "4")
    tab.click("Put it back")
    expect shown_order(tab) == ["Fish", "Fern", "Jaw", "Skull"]
    move_date(dig.manager, dig.pit, 20)
    tab.reload()
    expect shown_dates(tab)[3] == "Mar 10 – Mar 15"
  })
}

// The suggestion is to take the fish before the fern, whether or not the skull has been started.
fn dig_with_urgent_fish() -> Dig {
  dig = small_dig()
  move_date(dig.manager, dig.pit, 10)
  move_date(dig.manager, dig.ramp, 8)
  change_find(dig.leader, dig.fish, find => { find.days = 1 })
  dig
}

test "a suggestion from before a find was started can't be adopted" with scenarios {
  play(() => {
    dig = dig_with_urgent_fish()
    stale = suggestion_for(dig.leader)
    start_find(dig.leader, dig.skull, 1)
    expect dig.leader.send(Server.plan.adopt(stale)) fails e and e.code == "changed_elsewhere"
  })
}

test "a find that's lifted on its zone's date isn't saved, and on the day before is"
    with scenarios {
  play(() => {
    dig = small_dig()
    start_find(dig.leader, dig.skull, 1)
    pass_days(4)
    (day, is_saved) = each((4, true), (5, false))
    finish_find(dig.leader, dig.skull, day)
    tally = dig.leader.send(Server.plan.current()).tally
    expect (tally.saved, tally.lost) == if is_saved { (1, 2) } else { (0, 3) }
  })
}

test "a find that overruns holds up the rest, a day at a time" with scenarios, test_tabs {
  play(() => {
    dig = small_dig()
    start_find(dig.leader, dig.fern, 1)
    pass_days(3)
    tab = dig.leader.open_tab("/")
    expect shown_dates(tab) == ["Mar 1 – Mar 4", "", "", "Mar 5 – Mar 9"]
    expect tab.has_text(css(".crew"), "It has overrun its estimate")
  })
}

test "a find isn't overrunning until the last day of its estimate has passed" with scenarios {
  play(() => {
    dig = small_dig()
    start_find(dig.leader, dig.fern, 1)
    pass_days(1)
    expect not dig.leader.send(Server.plan.current()).is_overrunning
    pass_days(1)
    expect dig.leader.send(Server.plan.current()).is_overrunning
  })
}

test "a find that's begun on the day that another was lifted counts from the next" with scenarios {
  play(() => {
    dig = small_dig()
    start_find(dig.leader, dig.fern, 1)
    finish_find(dig.leader, dig.fern, 1)
    start_find(dig.leader, dig.jaw, 1)
    expect dig.leader.send(Server.plan.current()).in_hand?.work
      == Dates { first: march(1), last: march(3) }
  })
}

test "a day that can't be right is refused, with the reason" with scenarios {
  play(() => {
    dig = small_dig()
    leader = copy dig.leader
    expect start_find(leader, dig.fern, 2) fails e and e.message == "That day hasn't come yet."
    pass_days(4)
    expect start_find(leader, dig.fern, 5) fails e
      and e.message == "The machines had reached Pit by then."

    start_find(leader, dig.fern, 2)
    expect finish_find(leader, dig.fern, 1) fails e and e.message == "That's before the work began."
    expect finish_find(leader, dig.fern, 6) fails e and e.message == "That day hasn't come yet."
    finish_find(leader, dig.fern, 4)
    expect start_find(leader, dig.fish, 3) fails e
      and e.message == "The crew was still on an earlier find then."
  })
}

test "a start can be recorded up to 365 days late" with scenarios {
  play(() => {
    dig = small_dig()
    seen = progress(dig.leader, dig.fern)
    expect dig.leader.send(
      Server.work.start(seen, Seen.of(march(1)), later(march(1), -366))
    ) fails e and e.message == "That's over a year ago. Check the year."
    expect dig.leader.send(
      Server.work.start(seen, Seen.of(march(1)), later(march(1), -365))
    ) succeeds
  })
}

test "a start and an adopted order at the same moment leave the find started" with scenarios {
  play(() => {
    dig = dig_with_urgent_fish()
    starting = Server.work.start(progress(dig.leader, dig.skull), today_for(dig.leader), march(1))
    adopting = Server.plan.adopt(suggestion_for(dig.leader))
    simulate(only: [], () => {
      replies = tasks.map_index(2, i => {
        if i == 0 { dig.leader.post_call(starting) } else { dig.leader.post_call(adopting) }
      })

      plan = dig.leader.send(Server.plan.current())
      expect replies[0].status() == 200
      expect replies[1].status() == 200 or replies[1].contains("changed_elsewhere")
      expect plan.in_hand?.work == Dates { first: march(1), last: march(4) }
      if replies[1].status() == 200 {
        expect plan.queue.map(find => find.name) == ["Fish", "Fern", "Jaw"]
        expect plan.queue[0].work == Dates { first: march(5), last: march(5) }
      } else {
        expect plan.queue.map(find => find.name) == ["Fern", "Jaw", "Fish"]
        expect plan.queue[0].work == Dates { first: march(5), last: march(8) }
      }
    })
  })
}

test "of four finds that are started at the same moment, just one is" with scenarios {
  play(() => {
    dig = small_dig()
    starts = [dig.skull, dig.fern, dig.jaw, dig.fish].map(
      id => Server.work.start(progress(dig.leader, id), today_for(dig.leader), march(1))
    )
    simulate(only: [], () => {
      replies = tasks.map_index(starts.size, i => dig.leader.post_call(starts[i]))
      expect replies.count(reply => reply.status() == 200) == 1 and order_of(dig.leader).size == 3
    })
  })
}

test "a started find can't be removed or moved to a later zone" with scenarios {
  play(() => {
    dig = small_dig()
    start_find(dig.leader, dig.skull, 1)
    expect remove_find(dig.leader, dig.skull) fails e
      and e.message == "A find can't be removed once its work has begun."
    expect change_find(dig.leader, dig.skull, find => { find.zone_id = dig.ramp }) fails e
      and e.message == "A find can't change zones once its work has begun."
  })
}

test "a stop that arrives after the find was lifted doesn't undo that" with scenarios {
  play(() => {
    dig = small_dig()
    start_find(dig.leader, dig.skull, 1)
    stopping = Server.work.put_back(progress(dig.leader, dig.skull), today_for(dig.leader), 2)
    finish_find(as_role(:paleontologist), dig.skull, 1)
    expect dig.leader.send(stopping) fails e and e.code == "changed_elsewhere"
  })
}

test "each step of the work is refused just if the find's days or zone have changed unseen"
    with scenarios {
  play(() => {
    dig = small_dig()
    step = each("start", "finish", "stop", "reopen", "record", "correct")
    is_waiting = step == "start" or step == "record"
    if not is_waiting { start_find(dig.leader, dig.skull, 1) }
    if step == "reopen" or step == "correct" { finish_find(dig.leader, dig.skull, 1) }
    seen = progress(dig.leader, dig.skull)
    part = if is_waiting { each("days", "zone", "notes") } else { each("days", "notes") }
    change_find(dig.leader, dig.skull, find => {
      match part {
        "days" => find.days = 20
        "zone" => find.zone_id = dig.ramp
        else => find.notes = "By the oak"
      }
    })

    reply = match step {
      "start" => dig.leader.post_call(Server.work.start(seen, Seen.of(march(1)), march(1)))
      "finish" => dig.leader.post_call(Server.work.finish(seen, Seen.of(march(1)), march(1)))
      "record" | "correct" =>
        dig.leader.post_call(Server.work.record_lift(seen, Seen.of(march(1)), march(1), march(1)))
      else => dig.leader.post_call(Server.work.put_back(seen, Seen.of(march(1)), 3))
    }

    expect if part == "notes" { reply.status() == 200 } else { reply.contains("changed_elsewhere") }
  })
}

test "stopping work doesn't overwrite an estimate that has just been corrected"
    with scenarios, test_tabs {
  play(() => {
    dig = small_dig()
    start_find(dig.leader, dig.skull, 1)
    tab = dig.leader.open_tab("/")
    tab.click("Stop work")
    tab.type("Working days still needed", "3")
    change_find(as_role(:paleontologist), dig.skull, find => { find.days = 20 })
    wait(5s)
    tab.click("Put it back")
    expect outlook_of(dig.leader, dig.skull).days == 20
    expect tab.has_text(css("dialog"), "has changed since")
    expect tab.is_visible("Its whole estimate is 20 days.")

    tab.type("Working days still needed", "19")
    tab.click("Put it back")
    expect outlook_of(dig.leader, dig.skull).days == 19
  })
}

test "a find's own screen starts it out of turn once the crew is free, and reopens it"
    with scenarios, test_tabs {
  play(() => {
    dig = small_dig()
    start_find(dig.leader, dig.skull, 1)
    tab = dig.leader.open_tab("/finds/{dig.fish}")
    expect not tab.is_visible("Start work")
    expect start_find(dig.leader, dig.fish, 1) fails e and e.message.contains("on another find")

    finish_find(dig.leader, dig.skull, 1)
    tab.reload()
    tab.click("Start work")
    tab.click("Start")
    expect tab.is_visible("Work, under way")

    tab.visit("/finds/{dig.skull}")
    expect tab.is_visible("Saved")
    tab.click("Reopen")
    tab.click("Put it back")
    expect order_of(dig.leader) == ["Skull", "Fern", "Jaw"]
  })
}

// ## Both days of a lift

// Records a find of two days, and starts and finishes it.
fn add_lifted(leader: TestClient, name: Name, zone_id: Str, first: Int, last: Int) -> Text {
  id = add_find(leader, name, zone_id, 2)
  start_find(leader, id, first)
  finish_find(leader, id, last)
  id
}

fn save_days(tab: BrowserTab, first: Int, last: Int) {
  tab.type("First day of work", "{march(first)}")
  tab.type("Last day of work", "{march(last)}")
  tab.click("Save")
}

test "a find that's reopened by mistake after a later lift gets its days back"
    with scenarios, test_tabs {
  play(() => {
    site = on_march_10(10, 19)
    jaw = add_lifted(site.leader, "Jaw", site.ramp, 6, 7)
    _ = add_lifted(site.leader, "Rib", site.cut, 8, 9)
    tab = site.leader.open_tab("/finds/{jaw}")
    tab.click("Reopen")
    tab.click("Put it back")
    expect tab.is_visible("Lost")

    tab.click("Record a lift")
    save_days(tab, 6, 9)
    expect tab.is_visible("Those days overlap the work on Rib.")
    save_days(tab, 7, 6)
    expect tab.is_visible("That's before the work began.")
    save_days(tab, 10, 10)
    expect tab.is_visible("The machines had reached Ramp by then.")
    save_days(tab, 6, 8)
    expect tab.texts(css(".stats dd"))[..3] == ["Saved", "Mar 6 – Mar 8", "Estimated at 2 days"]
  })
}

test "a mistyped day is put right, and the forecast and the log follow" with scenarios, test_tabs {
  play(() => {
    site = on_march_10(10, 19)
    jaw = add_lifted(site.leader, "Jaw", site.ramp, 8, 10)
    _ = add_find(site.leader, "Rib", site.cut, 2)
    plan = site.manager.open_tab("/")
    tab = site.leader.open_tab("/finds/{jaw}")
    second = site.leader.open_tab("/finds/{jaw}", browser: "phone")
    expect tab.is_visible("Lifted late") and shown_dates(plan) == ["Mar 11 – Mar 12"]

    second.click("Correct its days")
    tab.click("Correct its days")
    expect tab.value("First day of work") == "2027-03-08"
    expect tab.value("Last day of work") == "2027-03-10"
    save_days(tab, 8, 9)
    wait(5s)
    expect tab.is_visible("Saved") and shown_dates(plan) == ["Mar 10 – Mar 11"]

    save_days(second, 7, 10)
    expect second.has_text(css("dialog"), "has changed since")
    expect second.has_text(css("dialog"), "It's recorded as Mar 8 – Mar 9.")
    plan.click("Activity")
    expect plan.texts(css(".sentence"))[0]
      == "leader corrected the lift of Jaw to Mar 8 – Mar 9, in place of Mar 8 – Mar 10."
  })
}

test "nobody but the leader is offered the form, or can enter a lift's days"
    with scenarios, test_tabs {
  play(() => {
    site = on_march_10(10, 19)
    jaw = if each(true, false) {
      add_lifted(site.leader, "Jaw", site.ramp, 6, 7)
    } else {
      add_find(site.leader, "Jaw", site.ramp, 2)
    }

    ann = as_role(:paleontologist)
    tab = ann.open_tab("/finds/{jaw}")
    expect tab.is_visible("Edit")
    expect not tab.is_visible("Record a lift") and not tab.is_visible("Correct its days")
    expect record_days(ann, jaw, 6, 8) fails e and e.message == "Only the crew leader can do that."
  })
}

test "a lift may end on the day that the started find began, which then loses that day"
    with scenarios, test_tabs {
  play(() => {
    site = on_march_10(20, 20)
    leader = copy site.leader
    (skull, jaw) = (add_find(leader, "Skull", site.ramp, 5), add_find(leader, "Jaw", site.ramp, 2))
    start_find(leader, skull, 8)
    expect record_days(leader, jaw, each(7, 9), 9) fails e
      and e.message == "Those days overlap the work on Skull."
    expect record_days(leader, skull, 8, each(7, 9)) fails e
      and e.message == "The crew is on Skull. Mark it as lifted, or stop it."
    expect leader.send(Server.plan.current()).in_hand?.work?.last == march(12)

    record_days(leader, jaw, 7, 8)
    expect outlook_of(leader, jaw).verdict is :saved
    expect leader.send(Server.plan.current()).in_hand?.work
      == Dates { first: march(8), last: march(13) }
    expect leader.open_tab("/activity").texts(css(".sentence"))[0]
      == "leader recorded the lift of Jaw, on Mar 7 – Mar 8."
  })
}

test "a lift's days can be from 365 days ago up to today" with scenarios {
  play(() => {
    dig = small_dig()
    (seen, today) = (progress(dig.leader, dig.fern), march(1))
    expect dig.leader.send(
      Server.work.record_lift(seen, Seen.of(today), later(today, -366), today)
    ) fails e and (e.field, e.message) == ("first", "That's over a year ago. Check the year.")
    expect dig.leader.send(Server.work.record_lift(seen, Seen.of(today), today, march(2))) fails e
      and (e.field, e.message) == ("last", "That day hasn't come yet.")
    expect dig.leader.send(
      Server.work.record_lift(seen, Seen.of(today), later(today, -365), today)
    ) succeeds
  })
}

test "a lift's days aren't entered over a stage or days that weren't seen" with scenarios {
  play(() => {
    site = on_march_10(20, 20)
    jaw = add_lifted(site.leader, "Jaw", site.ramp, 8, 10)
    stale = Server.work.record_lift(
      progress(site.leader, jaw),
      today_for(site.leader),
      march(7),
      march(10),
    )
    if each(true, false) {
      record_days(site.leader, jaw, 8, 9)
    } else {
      stop_find(site.leader, jaw, 2)
    }

    expect site.leader.send(stale) fails e and e.code == "changed_elsewhere"
  })
}

test "of two lifts and a start on the same days at the same moment, just one is recorded"
    with scenarios {
  play(() => {
    dig = small_dig()
    pass_days(3)
    lifts = [dig.fern, dig.jaw].map(id => {
      Server.work.record_lift(progress(dig.leader, id), today_for(dig.leader), march(1), march(3))
    })

    starting = Server.work.start(progress(dig.leader, dig.skull), today_for(dig.leader), march(2))
    simulate(only: [], () => {
      replies = tasks.map_index(3, i => {
        if i < 2 { dig.leader.post_call(lifts[i]) } else { dig.leader.post_call(starting) }
      })

      expect replies.map(reply => reply.status()).sorted() == [200, 400, 400]
      expect order_of(dig.leader).size == 3
    })
  })
}

// Whether the crew could have done both, going through the diary a day at a time. Work that's still
// under way has no last day.
fn can_do_both(first: Int, last: Int, other_first: Int, other_last: Int?) -> Bool {
  for day in first..=last {
    is_shared = other_first <= day <= (other_last else day)
    is_handover = (day == last and day == other_first) or (day == first and other_last == day)
    if is_shared and not is_handover { return false }
  }

  true
}

test "a find can be given any days that could be true, and no others" with scenarios, test_tabs {
  set_time_limit(120s)
  play(() => {
    // The crew is either on the skull, or else the machines came two days ago.
    (is_crew_busy, arrival) = each((true, 20), (false, 8))
    site = on_march_10(arrival, 20)
    jaw = add_lifted(site.leader, "Jaw", site.ramp, 2, 2)
    _ = add_lifted(site.leader, "Rib", site.cut, 3, 5)
    _ = add_lifted(site.leader, "Tooth", site.cut, 7, 7)
    if is_crew_busy {
      start_find(site.leader, add_find(site.leader, "Skull", site.cut, 1), 9)
    }

    (first, is_reopened) = (each(2..=10), each(false, true))
    tab = site.leader.open_tab("/finds/{jaw}")
    for last in first - 1..=11 {
      if is_reopened and tab.is_visible("Reopen") {
        tab.click("Reopen")
        tab.click("Put it back")
      }

      was = progress(site.leader, jaw).value
      tab.click(if is_reopened { "Record a lift" } else { "Correct its days" })
      save_days(tab, first, last)
      if tab.is_visible("Cancel") { tab.click("Cancel") }

      could_be_true = first <= last <= 10
        and first < arrival
        and can_do_both(first, last, 3, 5)
        and can_do_both(first, last, 7, 7)
        and (not is_crew_busy or can_do_both(first, last, 9, none))
      expect progress(site.leader, jaw).value
        == if could_be_true {
          Progress { ..was, stage: :lifted(Dates { first: march(first), last: march(last) }) }
        } else {
          was
        }
    }
  })
}

// ## A zone's date that moves

test "a start is stopped once if its zone's date has been brought forward, and not for another's"
    with scenarios, test_tabs {
  play(() => {
    site = on_march_10(20, 30)
    skull = add_find(site.leader, "Skull", site.ramp, 5)
    rib = add_find(site.leader, "Rib", site.cut, 18)
    tab = site.leader.open_tab("/finds/{skull}")
    expect tab.is_visible("5 days to spare")
    tab.click("Start work")
    is_own = each(true, false)
    if is_own {
      move_date(site.manager, site.ramp, 12)
    } else {
      move_date(site.manager, site.cut, 31)
    }

    wait(5s)
    tab.click("Start")
    if is_own {
      expect outlook_of(site.leader, skull).stage is :waiting
      expect outlook_of(site.leader, rib).verdict is :in_time
      expect tab.has_text(css("dialog"), "has changed since")
      tab.click("Start")
    }

    expect outlook_of(site.leader, skull).stage == :started(march(10))
    expect tab.is_visible(if is_own { "3 days too late" } else { "5 days to spare" })
  })
}

test "a stop is stopped once if a later date has just put the find on course"
    with scenarios, test_tabs {
  play(() => {
    site = on_march_10(12, 30)
    _ = add_find(site.leader, "Rib", site.cut, 10)
    skull = add_find(site.leader, "Skull", site.ramp, 5)
    start_find(site.leader, skull, 10)
    tab = site.leader.open_tab("/")
    tab.click("Stop work")
    move_date(site.manager, site.ramp, 20)
    wait(5s)
    tab.click("Put it back")
    expect outlook_of(site.leader, skull).stage == :started(march(10))
    expect tab.has_text(css("dialog"), "has changed since") and shown_tally(tab) == "0 2 0 0"

    tab.click("Put it back")
    expect order_of(site.leader) == ["Rib", "Skull"]
  })
}

// Every form that records work, with the button that opens it and the one that sends it.
table Form | opener: Str        | sender: Str {
  start    | "Start work"       | "Start"
  finish   | "Mark as lifted"   | "Save"
  stop     | "Stop work"        | "Put it back"
  reopen   | "Reopen"           | "Put it back"
  record   | "Record a lift"    | "Save"
  correct  | "Correct its days" | "Save"
}

// Gives the leader's screen for a find in the ramp, at the stage that the form is for.
fn screen_for(site: Cutting, form: Form) -> BrowserTab {
  skull = add_find(site.leader, "Skull", site.ramp, 5)
  if form is not :start | :record { start_find(site.leader, skull, 8) }
  if form is :reopen | :correct { finish_find(site.leader, skull, 9) }
  site.leader.open_tab("/finds/{skull}")
}

fn open_form(tab: BrowserTab, form: Form) {
  tab.click(form.opener)
  if form is :record {
    tab.type("First day of work", "2027-03-08")
    tab.type("Last day of work", "2027-03-09")
  }
}

// What the phone's signal does around a change.
type Signal =
  | good
  | back_before_the_press
  | back_just_after_the_press
  | gone_for_an_earlier_press
  | loses_an_earlier_press  // The change reaches the screen while that's still being tried.

// Makes a change behind an open form, and then presses its button.
fn press_after(tab: BrowserTab, form: Form, signal: Signal, change: fn()) {
  match signal {
    :good => {}
    :loses_an_earlier_press => tab.set_network(:lost_request(1_000))
    else => tab.set_network(:offline)
  }

  has_failed = signal is :gone_for_an_earlier_press | :loses_an_earlier_press
  if has_failed { tab.click(form.sender) }
  if signal is :gone_for_an_earlier_press { wait(1m) }
  change()
  wait(2m)
  expect (tab.count(css(".form-error")) > 0) == has_failed
  if signal is not :back_just_after_the_press {
    tab.set_network(:ok)
    wait(1m)
  }

  tab.click(form.sender)
  tab.set_network(:ok)
  wait(1m)
}

fn log_size(member: TestClient) -> Int { member.send(Server.activity.list(none)).entries.size }

test "every form is stopped once for its own zone's date and no other, whatever the signal"
    with scenarios, test_tabs {
  set_time_limit(120s)
  play(() => {
    (site, form) = (on_march_10(20, 30), each(Form.all))
    tab = screen_for(site, form)
    open_form(tab, form)
    (zone, day) = each((site.ramp, 12), (site.ramp, 25), (site.cut, 12))
    logged = log_size(site.leader) + 1
    press_after(tab, form, each(Signal.all), () => move_date(site.manager, zone, day))
    if zone == site.ramp {
      expect log_size(site.leader) == logged and tab.has_text(css("dialog"), "has changed since")
      tab.click(form.sender)
    }

    expect log_size(site.leader) == logged + 1 and tab.count(css("dialog")) == 0
  })
}

// ## A day that changes behind a form

fn press_with_no_signal(tab: BrowserTab, opener: Str, sender: Str) {
  tab.set_network(:offline)
  tab.click(opener)
  tab.click(sender)
  wait(1m)
  expect tab.has_text(css("dialog"), "try again")
}

fn put_away(tab: BrowserTab, days: Int) {
  tab.hide()
  pass_days(days)
  tab.show()
}

fn wake_next_day(tab: BrowserTab) {
  put_away(tab, 1)
  tab.set_network(:ok)
  wait(1m)
}

test "a lift that's tried again the next day keeps its day, and is stopped once"
    with scenarios, test_tabs {
  play(() => {
    site = on_march_10(12, 30)
    skull = add_find(site.leader, "Skull", site.ramp, 2)
    start_find(site.leader, skull, 10)
    pass_days(1)
    tab = as_role(:paleontologist).open_tab(each("/", "/finds/{skull}"))
    press_with_no_signal(tab, "Mark as lifted", "Save")
    wake_next_day(tab)
    expect tab.value("Last day of work") == "2027-03-11"
    tab.click("Save")
    expect outlook_of(site.leader, skull).stage == :started(march(10))
    expect tab.has_text(css("dialog"), "Today is Fri, Mar 12.")

    tab.click("Save")
    lifted = outlook_of(site.leader, skull)
    expect lifted.work == Dates { first: march(10), last: march(11) } and lifted.verdict is :saved
  })
}

test "a start that's tried again the next day keeps its day, and is stopped once"
    with scenarios, test_tabs {
  play(() => {
    site = on_march_10(13, 30)
    skull = add_find(site.leader, "Skull", site.ramp, 3)

    // By the next day the skull is too late, so the plan names the rib as next, or else nothing.
    if each(false, true) { _ = add_find(site.leader, "Rib", site.cut, 2) }
    tab = site.leader.open_tab(each("/finds/{skull}", "/"))
    press_with_no_signal(tab, "Start work", "Start")
    wake_next_day(tab)
    expect tab.value("First day of work") == "2027-03-10"
    tab.click("Start")
    expect outlook_of(site.leader, skull).stage is :waiting
    expect tab.has_text(css("dialog"), "Today is Thu, Mar 11.")

    tab.click("Start")
    started = outlook_of(site.leader, skull)
    expect started.stage == :started(march(10)) and started.verdict is :in_time
  })
}

test "a phone that's two days behind doesn't record a lift for the day that it offers"
    with scenarios, test_tabs {
  play(() => {
    site = on_march_10(12, 30)
    skull = add_find(site.leader, "Skull", site.ramp, 2)
    start_find(site.leader, skull, 10)
    tab = as_role(:paleontologist).open_tab("/")
    tab.set_network(:offline)
    put_away(tab, 2)
    logged = log_size(site.leader)
    tab.click("Mark as lifted")
    expect tab.value("Last day of work") == "2027-03-10"
    tab.click("Save")
    tab.set_network(:ok)
    wait(1m)
    expect outlook_of(site.leader, skull).stage == :started(march(10))
    expect log_size(site.leader) == logged
    expect tab.has_text(css("dialog"), "Today is Fri, Mar 12.")

    tab.type("Last day of work", "2027-03-12")
    tab.click("Save")
    expect outlook_of(site.leader, skull).verdict is :lifted_late
  })
}

fn days_in(tab: BrowserTab, form: Form) -> List<Text> {
  match form {
    :start => [tab.value("First day of work")]
    :finish => [tab.value("Last day of work")]
    :stop | :reopen => []
    :record | :correct => [tab.value("First day of work"), tab.value("Last day of work")]
  }
}

// What each form saves if it's opened on the 10th.
fn stage_after(form: Form) -> Stage {
  match form {
    :start => :started(march(10))
    :finish => :lifted(Dates { first: march(8), last: march(10) })
    :stop | :reopen => :waiting
    :record | :correct => :lifted(Dates { first: march(8), last: march(9) })
  }
}

test "every form keeps its days and is stopped once by a new day, whatever the signal"
    with scenarios, test_tabs {
  set_time_limit(120s)
  play(() => {
    (site, form) = (on_march_10(20, 30), each(Form.all))
    pass_time(14h + 55m)  // Five minutes to midnight.
    tab = screen_for(site, form)
    open_form(tab, form)
    (offered, is_date_moved) = (days_in(tab, form), each(false, true))
    logged = log_size(site.leader) + Int(is_date_moved)
    press_after(tab, form, each(Signal.all), () => {
      if is_date_moved { move_date(site.manager, site.ramp, 12) }
      wait(6m)
    })

    expect log_size(site.leader) == logged and days_in(tab, form) == offered
    expect tab.has_text(css("dialog"), "Today is Thu, Mar 11.")
    tab.click(form.sender)
    expect log_size(site.leader) == logged + 1
    expect site.leader.send(Server.finds.list()).finds[0].stage == stage_after(form)
  })
}

test "a press that was lost a day ago hides neither the new day nor a moved date"
    with scenarios, test_tabs {
  play(() => {
    site = on_march_10(20, 30)
    tab = screen_for(site, :start)
    open_form(tab, :start)
    is_date_moved = each(false, true)
    logged = log_size(site.leader) + Int(is_date_moved)
    press_after(tab, :start, :loses_an_earlier_press, () => {
      if is_date_moved { move_date(site.manager, site.ramp, 12) }
      put_away(tab, 1)
    })

    // After 23 hours, Stet stops a press by itself if the last one got no answer.
    expect tab.has_text(css("dialog"), "Today is Thu, Mar 11. Your earlier try may have been saved")
    if is_date_moved {
      tab.click("Start")
      expect tab.has_text(css("dialog"), "has changed since")
    }

    expect log_size(site.leader) == logged
    tab.click("Start")
    expect site.leader.send(Server.finds.list()).finds[0].stage == :started(march(10))
  })
}

test "a form is stopped for each new day since it opened, and for none before"
    with scenarios, test_tabs {
  set_time_limit(120s)
  play(() => {
    (site, form) = (on_march_10(20, 30), each(Form.all))
    pass_time(14h + 55m)
    tab = screen_for(site, form)
    wait(10m)
    open_form(tab, form)

    // It's now just after midnight on the 11th. Time zones change the day faster than waiting does.
    changes: List<(Text, Int)> = [("Pacific/Honolulu", 10), ("Asia/Tokyo", 11)]
    for (time_zone, day) in changes[..each(0, 2)] {
      set_time_zone(site.manager, time_zone)
      wait(5s)
      was = log_size(site.leader)
      tab.click(form.sender)
      expect log_size(site.leader) == was and tab.has_text(css("dialog"), "Mar {day}.")
    }

    logged = log_size(site.leader)
    tab.click(form.sender)
    expect log_size(site.leader) == logged + 1
  })
}

test "a time zone that puts the date back stops a form too, whose day then hasn't come"
    with scenarios, test_tabs {
  play(() => {
    (site, form) = (on_march_10(20, 30), each(Form.start, Form.finish))
    tab = screen_for(site, form)
    open_form(tab, form)
    press_after(tab, form, each(Signal.all), () => set_time_zone(site.manager, "Pacific/Honolulu"))
    expect tab.has_text(css("dialog"), "Today is Tue, Mar 9.")
    expect days_in(tab, form) == ["2027-03-10"]
    tab.click(form.sender)
    expect tab.is_visible("That day hasn't come yet.")
  })
}

test "a lift's days stay in an open form when someone else corrects them"
    with scenarios, test_tabs {
  play(() => {
    site = on_march_10(20, 30)
    tab = screen_for(site, :correct)
    open_form(tab, :correct)
    record_days(site.leader, site.leader.send(Server.finds.list()).finds[0].id, 6, 7)
    wait(5s)
    expect tab.has_text(css("dialog"), "It's recorded as Mar 6 – Mar 7.")
    expect days_in(tab, :correct) == ["2027-03-08", "2027-03-09"]
  })
}

test "a form that a new order has closed doesn't come back with a new day"
    with scenarios, test_tabs {
  play(() => {
    site = on_march_10(20, 30)
    ids = add_finds(site, site.ramp, [("Skull", 2), ("Rib", 2)])
    tab = site.leader.open_tab("/")
    tab.click("Start work")
    site.leader.send(Server.plan.move(ids[0], none))
    wait(5s)
    wake_next_day(tab)
    expect tab.count(css("dialog")) == 0 and tab.is_visible("Next for the crew: Rib")
  })
}
