// Starting work on a find, finishing it and stopping it. See also lift_days and work_forms.tests.
import tasks
import test_tabs { css }
import server/scenarios
import ./main { play }
import ./plan
import ./planning/calendar { later }
import ./testing/accounts { as_role }
import ./testing/days { march, pass_days }
import ./testing/screens { shown_dates, shown_order, shown_tally, shown_verdicts }
import ./testing/sites { Dig, add_finds, on_march_10, small_dig }
import ./testing/steps {
  add_zone, change_find, finish_find, move_date, offer_for, order_of, progress, remove_find,
  start_find, stop_find, today_for,
}

with scenarios, test_tabs

test "the leader starts the next find, and a paleontologist marks it as lifted" {
  play(() => {
    dig = small_dig()
    tab = dig.leader.open_tab("/")
    expect tab.is_visible("Next for the crew: Skull") and tab.is_visible("Then Fish, in Ramp.")
    tab.click("Start work")
    tab.click("Start")
    expect tab.is_visible("The crew is on Skull") and shown_order(tab) == ["Fern", "Jaw", "Fish"]
    expect tab.texts(css(".then")) == ["Then Fish, in Ramp."]
    tab.close()

    pass_days(2)
    ann = as_role(:paleontologist).open_tab("/")
    expect not ann.is_visible("Stop work")
    ann.click("Mark as lifted")
    ann.click("Save")

    // The skull took three days, not four, and the third is spent.
    expect shown_tally(ann) == "1 1 2 0" and not ann.is_visible("Start work")
    expect shown_dates(ann) == ["", "", "Mar 4 – Mar 8"]
  })
}

test "a find's own screen starts it out of turn once the crew is free, and reopens it" {
  play(() => {
    dig = small_dig()
    start_find(dig.leader, dig.skull, 1)
    tab = dig.leader.open_tab("/finds/{dig.fish}")
    expect not tab.is_visible("Start work")
    expect start_find(dig.leader, dig.fish, 1) fails e and e.message.contains("on another find")

    finish_find(dig.leader, dig.skull, 1)
    tab.reload()
    tab.click("Start work")
    tab.click("Start")
    expect tab.is_visible("Work, under way")

    tab.visit("/finds/{dig.skull}")
    expect tab.is_visible("Saved")
    tab.click("Reopen")
    tab.click("Put it back")
    expect order_of(dig.leader) == ["Skull", "Fern", "Jaw"]
  })
}

test "no suggestion interrupts a started find, even one that's too late, but the leader can" {
  play(() => {
    dig = small_dig()
    change_find(dig.leader, dig.skull, find => { find.days = 5 })
    change_find(dig.leader, dig.fish, find => { find.days = 2 })
    yard = add_zone(dig.manager, "Yard", 15)
    change_find(dig.leader, dig.fern, find => {
      find.zone_id = yard
      find.days = 3
    })

    start_find(dig.leader, dig.skull, 1)

    tab = dig.leader.open_tab("/")
    expect tab.is_visible("Another order saves 1 more find")
    tab.click("Use this order")
    expect tab.is_visible("The crew is on Skull") and shown_order(tab) == ["Fish", "Fern", "Jaw"]
    expect shown_dates(tab)[..2] == ["Mar 1 – Mar 5", "Mar 8 – Mar 9"]
    expect shown_verdicts(tab)[..2] == ["1 day too late", "No days to spare"]
    expect dig.leader.send(Server.plan.move(dig.skull, none)) fails e
      and e.message == "That find is no longer waiting."
    expect dig.leader.send(Server.plan.move(dig.fern, dig.skull)) fails e and e.kind is :invalid

    tab.click("Stop work")
    tab.type("Working days still needed", "4")
    tab.click("Put it back")
    expect shown_order(tab) == ["Fish", "Fern", "Jaw", "Skull"]
    move_date(dig.manager, dig.pit, 20)
    tab.reload()
    expect shown_dates(tab)[3] == "Mar 10 – Mar 15"
  })
}

test "a find that's stopped keeps its place, unless the order has been changed meanwhile" {
  play(() => {
    site = on_march_10(20, 30)
    [skull, rib, jaw] =
      add_finds(site, site.ramp, [("Skull", 2), ("Rib", 2), ("Jaw", 2)]) else never
    site.leader.send(Server.plan.move(jaw, skull))
    start_find(site.leader, jaw, 10)
    stop_find(site.leader, jaw, 2)
    expect order_of(site.leader) == ["Jaw", "Skull", "Rib"]

    start_find(site.leader, jaw, 10)
    site.leader.send(Server.plan.move(rib, skull))
    stop_find(site.leader, jaw, 2)
    expect order_of(site.leader) == ["Rib", "Skull", "Jaw"]
  })
}

test "a started find can't be removed or moved to a later zone" {
  play(() => {
    dig = small_dig()
    start_find(dig.leader, dig.skull, 1)
    expect remove_find(dig.leader, dig.skull) fails e
      and e.message == "A find can't be removed once its work has begun."
    expect change_find(dig.leader, dig.skull, find => { find.zone_id = dig.ramp }) fails e
      and e.message == "A find can't change zones once its work has begun."
  })
}

// ## What the plan makes of the work

test "a crew that follows the plan saves just what it said" {
  play(() => {
    dig = small_dig()
    foretold = dig.leader.send(Server.plan.current()).tally
    start_find(dig.leader, dig.skull, 1)
    pass_days(3)
    finish_find(dig.leader, dig.skull, 4)
    tab = dig.leader.open_tab("/")
    next = tab.texts(css(".crew h2"))
    tab.close()

    // The machines are now in the pit, so the fish is all that the crew can go on to.
    pass_days(1)
    expect order_of(dig.leader) == ["Fish"]
    start_find(dig.leader, dig.fish, 5)
    pass_days(4)
    finish_find(dig.leader, dig.fish, 9)
    expect dig.leader.send(Server.plan.current()).tally.saved == foretold.in_time
    expect next == ["Next for the crew: Fish"]
  })
}

test "a find that's lifted on its zone's date isn't saved, and on the day before is" {
  play(() => {
    dig = small_dig()
    start_find(dig.leader, dig.skull, 1)
    pass_days(4)
    (day, is_saved) = each((4, true), (5, false))
    finish_find(dig.leader, dig.skull, day)
    tally = dig.leader.send(Server.plan.current()).tally
    expect (tally.saved, tally.lost) == if is_saved { (1, 2) } else { (0, 3) }
  })
}

test "a find that overruns holds up the rest, a day at a time" {
  play(() => {
    dig = small_dig()
    start_find(dig.leader, dig.fern, 1)
    pass_days(3)
    tab = dig.leader.open_tab("/")
    expect shown_dates(tab) == ["Mar 1 – Mar 4", "", "", "Mar 5 – Mar 9"]
    expect tab.has_text(css(".crew"), "It has overrun its estimate")
  })
}

test "a find isn't overrunning until the last day of its estimate has passed" {
  play(() => {
    dig = small_dig()
    start_find(dig.leader, dig.fern, 1)
    pass_days(1)
    expect not dig.leader.send(Server.plan.current()).is_overrunning
    pass_days(1)
    expect dig.leader.send(Server.plan.current()).is_overrunning
  })
}

test "a find that's begun on the day that another was lifted counts from the next" {
  play(() => {
    dig = small_dig()
    start_find(dig.leader, dig.fern, 1)
    finish_find(dig.leader, dig.fern, 1)
    start_find(dig.leader, dig.jaw, 1)
    expect dig.leader.send(Server.plan.current()).in_hand?.work
      == Dates { first: march(1), last: march(3) }
  })
}

// ## Days that can't be right

test "a day that can't be right is refused, with the reason" {
  play(() => {
    dig = small_dig()
    leader = copy dig.leader
    expect start_find(leader, dig.fern, 2) fails e and e.message == "That day hasn't come yet."
    pass_days(4)
    expect start_find(leader, dig.fern, 5) fails e
      and e.message == "The machines had reached Pit by then."

    start_find(leader, dig.fern, 2)
    expect finish_find(leader, dig.fern, 1) fails e and e.message == "That's before the work began."
    expect finish_find(leader, dig.fern, 6) fails e and e.message == "That day hasn't come yet."
    finish_find(leader, dig.fern, 4)
    expect start_find(leader, dig.fish, 3) fails e
      and e.message == "The crew was still on an earlier find then."
  })
}

test "a start can be recorded up to 365 days late" {
  play(() => {
    dig = small_dig()
    seen = progress(dig.leader, dig.fern)
    expect dig.leader.send(
      Server.work.start(seen, Seen.of(march(1)), later(march(1), -366))
    ) fails e and e.message == "That's over a year ago. Check the year."
    expect dig.leader.send(
      Server.work.start(seen, Seen.of(march(1)), later(march(1), -365))
    ) succeeds
  })
}

// ## Calls that cross

// The suggestion is to take the fish before the fern, whether or not the skull has been started.
fn dig_with_urgent_fish() -> Dig {
  dig = small_dig()
  move_date(dig.manager, dig.pit, 10)
  move_date(dig.manager, dig.ramp, 8)
  change_find(dig.leader, dig.fish, find => { find.days = 1 })
  dig
}

test "a suggestion from before a find was started can't be adopted" {
  play(() => {
    dig = dig_with_urgent_fish()
    stale = offer_for(dig.leader, :best)
    start_find(dig.leader, dig.skull, 1)
    expect dig.leader.send(Server.plan.adopt(stale)) fails e and e.code == "changed_elsewhere"
  })
}

test "a start and an adopted order at the same moment leave the find started" {
  play(() => {
    dig = dig_with_urgent_fish()
    starting = Server.work.start(progress(dig.leader, dig.skull), today_for(dig.leader), march(1))
    adopting = Server.plan.adopt(offer_for(dig.leader, :best))
    simulate(only: [], () => {
      replies = tasks.map_index(2, i => {
        if i == 0 { dig.leader.post_call(starting) } else { dig.leader.post_call(adopting) }
      })

      plan = dig.leader.send(Server.plan.current())
      expect replies[0].status() == 200
      expect replies[1].status() == 200 or replies[1].contains("changed_elsewhere")
      expect plan.in_hand?.work == Dates { first: march(1), last: march(4) }
      if replies[1].status() == 200 {
        expect plan.queue.map(find => find.name) == ["Fish", "Fern", "Jaw"]
        expect plan.queue[0].work == Dates { first: march(5), last: march(5) }
      } else {
        expect plan.queue.map(find => find.name) == ["Fern", "Jaw", "Fish"]
        expect plan.queue[0].work == Dates { first: march(5), last: march(8) }
      }
    })
  })
}

test "of four finds that are started at the same moment, just one is" {
  play(() => {
    dig = small_dig()
    starts = [dig.skull, dig.fern, dig.jaw, dig.fish].map(
      id => Server.work.start(progress(dig.leader, id), today_for(dig.leader), march(1))
    )
    simulate(only: [], () => {
      replies = tasks.map_index(starts.size, i => dig.leader.post_call(starts[i]))
      expect replies.count(reply => reply.status() == 200) == 1 and order_of(dig.leader).size == 3
    })
  })
}

test "a stop that arrives after the find was lifted doesn't undo that" {
  play(() => {
    dig = small_dig()
    start_find(dig.leader, dig.skull, 1)
    stopping = Server.work.put_back(progress(dig.leader, dig.skull), today_for(dig.leader), 2)
    finish_find(as_role(:paleontologist), dig.skull, 1)
    expect dig.leader.send(stopping) fails e and e.code == "changed_elsewhere"
  })
}
