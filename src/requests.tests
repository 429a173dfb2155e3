import tasks
import test_tabs { css }
import server/scenarios { TestClient, becomes_true, wait }
import ./main { play }
import ./plan
import ./testing/accounts { as_role }
import ./testing/days { march, pass_days }
import ./testing/screens { named_on, shown_order, shown_tally }
import ./testing/sites { add_finds, on_march_10, skeleton_a_day_short, small_dig }
import ./testing/steps {
  add_find, add_zone, ask_for, change_find, delay_as_seen, first_open, grant_first, list_finds,
  move_date, preview, rename_zone, zone_as_seen,
}
import ./zones

with scenarios

fn outcomes(member: TestClient) -> List<Outcome> {
  member.send(Server.requests.list()).settled.map(request => request.outcome)
}

fn arrival(member: TestClient, zone_id: Str) -> Date {
  zone_as_seen(member, zone_id).details.arrival
}

test "asking moves nothing, and only the manager's grant does" {
  play(() => {
    dig = small_dig()
    expect ask_for(as_role(:paleontologist), dig.pit, 11) fails e and e.kind is :forbidden
    expect ask_for(dig.manager, dig.pit, 11) fails e and e.kind is :forbidden
    ask_for(dig.leader, dig.pit, 11)
    expect arrival(dig.leader, dig.pit) == march(5)

    request = first_open(dig.leader)
    granting = Server.requests.grant(request, preview(dig.manager, dig.pit, 11), "")
    expect dig.leader.send(granting) fails e and e.kind is :forbidden
    expect dig.leader.send(Server.requests.decline(request, "")) fails e and e.kind is :forbidden
    expect dig.manager.send(Server.requests.withdraw(request)) fails e and e.kind is :forbidden
    expect grant_first(dig.manager, 12) fails e and e.message == "That's more than was asked for."

    dig.manager.send(granting)
    expect arrival(dig.leader, dig.pit) == march(16) and arrival(dig.leader, dig.ramp) == march(10)
  })
}

test "the leader can't overstate a rescue, or ask twice for one zone" {
  play(() => {
    dig = small_dig()
    inflated = Delay { ..delay_as_seen(dig.leader, dig.pit, 11).value, days: 1, until: march(6) }
    expect dig.leader.send(Server.requests.ask(Seen.of(inflated), "")) fails e
      and e.code == "changed_elsewhere"

    ask_for(dig.leader, dig.pit, 1)
    expect ask_for(dig.leader, dig.pit, 2) fails e
      and e.message == "A request for Pit is already waiting for an answer."
  })
}

test "the manager can't answer on figures that have changed" {
  play(() => {
    dig = small_dig()
    ask_for(dig.leader, dig.pit, 11)
    stale = first_open(dig.manager)
    change_find(dig.leader, dig.skull, find => { find.days = 5 })
    expect dig.manager.send(
      Server.requests.grant(stale, preview(dig.manager, dig.pit, 11), "")
    ) fails e and e.code == "changed_elsewhere"
    expect first_open(dig.manager).value.delay.impact.at_best.gained.is_empty()
  })
}

test "of a grant, a refusal and a withdrawal at the same moment, just one counts" {
  play(() => {
    dig = small_dig()
    ask_for(dig.leader, dig.pit, 11)
    (request, given) = (first_open(dig.manager), preview(dig.manager, dig.pit, 11))
    simulate(only: [], () => {
      replies = tasks.map_index(3, i => match i {
        0 => dig.manager.post_call(Server.requests.grant(request, given, ""))
        1 => dig.manager.post_call(Server.requests.decline(request, ""))
        else => dig.leader.post_call(Server.requests.withdraw(request))
      })

      expect replies.count(reply => reply.status() == 200) == 1 and outcomes(dig.leader).size == 1
      expect arrival(dig.leader, dig.pit) == march(if replies[0].status() == 200 { 16 } else { 5 })
    })
  })
}

test "a grant moves the date once, even if the server crashes or its disk fails" {
  set_time_limit(120s)
  play(() => {
    dig = small_dig()
    ask_for(dig.leader, dig.pit, 11)
    granting = Server.requests.grant(first_open(dig.manager), preview(dig.manager, dig.pit, 3), "")
    same_call = dig.manager.with_header("idempotency-key", "grant")
    _ = simulate(() => same_call.post_call(granting))
    same_call.send(granting)
    expect arrival(dig.leader, dig.pit) == march(8) and outcomes(dig.leader) == [:granted(march(8))]
  })
}

test "a request is closed if its zone's date is moved or the zone is removed, but not by a new name" {
  play(() => {
    dig = small_dig()
    bare = add_zone(dig.manager, "Bare", 20)
    for zone_id in [copy dig.pit, copy bare] { ask_for(dig.leader, zone_id, 2) }
    rename_zone(dig.manager, dig.pit, "Hole")
    stale = first_open(dig.manager)
    expect stale.value.zone == "Hole"

    move_date(dig.manager, dig.pit, 6)
    dig.manager.send(Server.zones.remove(Seen.of(zone_as_seen(dig.manager, bare))))
    expect outcomes(dig.leader) == [:overtaken, :overtaken]
    expect dig.manager.send(
      Server.requests.grant(stale, preview(dig.manager, dig.pit, 2), "")
    ) fails e and e.message == "That request has already been settled."
  })
}

test "days that have passed can't be asked for or granted" {
  play(() => {
    dig = small_dig()
    early = delay_as_seen(dig.leader, dig.pit, 4)
    ask_for(dig.leader, dig.pit, 4)
    pass_days(7)
    expect dig.leader.send(Server.requests.ask(early, "")) fails e
      and e.message == "The machines have already reached Pit."
    expect grant_first(dig.manager, 2) fails e and e.message == "That date has already passed."
    grant_first(dig.manager, 4)
    expect arrival(dig.leader, dig.pit) == march(9)
  })
}

test "the latest 100 settled requests are listed" {
  set_time_limit(120s)
  play(() => {
    (manager, leader) = (as_role(:manager), as_role(:leader))
    pit = add_zone(manager, "Pit", 10)
    for number in 1..=101 {
      ask_for(leader, pit, 1)
      manager.send(Server.requests.decline(first_open(manager), "{number}"))
    }

    expect leader.send(Server.requests.list()).settled.map(request => request.note)
      == List.filled_by(100, i => "{101 - i}")
  })
}

// ## Through the page

test "the leader asks, the manager grants, and the plan saves what was promised" with test_tabs {
  play(() => {
    dig = small_dig()
    (leader, manager) = (dig.leader.open_tab("/zones/{dig.pit}"), dig.manager.open_tab("/"))
    leader.type("Why it matters, if you like", "It's a new species.")
    leader.click("3 more days: no more finds")
    leader.click("11 more days: 1 more find")
    leader.click("Ask for 11 more days")
    expect leader.is_visible("Withdraw") and not leader.is_visible("Grant…")

    expect becomes_true(10s, () => manager.texts(css(".waiting-count")) == ["1"])
    wait(1s)
    manager.click("The crew leader is waiting for your answer.")
    expect manager.is_visible("11 more days would save 1 more find")
    expect manager.texts(css(".gained dd")) == ["Skull (Pit)"]
      and manager.is_visible("It's a new species.")

    // The reply is lost, so the page sends the grant again.
    manager.click("Grant…")
    manager.set_network(:lost_reply(1))
    manager.click("Move the date")
    expect becomes_true(45s, () => manager.is_visible("Granted 11 days, to Mar 16"))
    expect manager.is_visible("leader asked, to rescue Skull. “It's a new species.”")
    expect outcomes(dig.leader).size == 1 and manager.count(css(".waiting-count")) == 0

    leader.visit("/")
    leader.click("Use this order")
    expect shown_tally(leader) == "0 4 0 0"
  })
}

test "the manager sees what fewer days would save, and gives those" with test_tabs {
  play(() => {
    dig = small_dig()
    ask_for(dig.leader, dig.pit, 14)
    tab = dig.manager.open_tab("/requests")
    tab.click("Grant…")
    expect tab.texts(css("option"))[9..11]
      == ["10 days, to Mar 15: no more finds", "11 days, to Mar 16: 1 more find"]
    tab.type("Days to give", "11")
    tab.click("Move the date")
    expect tab.is_visible("Pit: 14 more days") and tab.is_visible("Granted 11 days, to Mar 16")
  })
}

test "a request is declined with a note, and another is withdrawn" with test_tabs {
  play(() => {
    dig = small_dig()
    ask_for(dig.leader, dig.pit, 11)
    manager = dig.manager.open_tab("/requests")
    manager.click("Decline…")
    manager.type("A note, if you like", "The crane is booked.")
    manager.click("Decline")

    ask_for(dig.leader, dig.pit, 2)
    leader = dig.leader.open_tab("/requests")
    expect leader.is_visible("2 more days would save no more finds")
    leader.click("Withdraw")
    leader.click("Withdraw it")
    expect leader.texts(css(".settled .badge")) == ["Withdrawn", "Declined"]
    expect leader.is_visible("manager, Mar 1, 2027: “The crane is booked.”")
    expect arrival(dig.leader, dig.pit) == march(5)
  })
}

test "the soonest zone's request is listed first, and a new date closes just that one"
    with test_tabs {
  play(() => {
    site = on_march_10(20, 30)
    ask_for(site.leader, site.cut, 2)
    ask_for(site.leader, site.ramp, 5)
    tab = site.manager.open_tab("/requests")
    expect tab.texts(css(".request hgroup a")) == ["Ramp", "Cut"]

    tab.click("Zones")
    tab.click("Edit Ramp")
    expect tab.is_visible("A new date closes the leader's request for this zone, unanswered.")
    tab.type("Machines arrive", "2027-03-22")
    tab.click("Save")
    tab.visit("/requests")
    expect tab.texts(css(".request hgroup a")) == ["Cut"]
    expect tab.texts(css(".settled strong")) == ["Ramp: 5 more days"]
    expect tab.texts(css(".settled .badge")) == ["The zone changed"]
  })
}

test "a manager whose dialog is open is stopped once if the rescue changes" with test_tabs {
  play(() => {
    dig = small_dig()
    ask_for(dig.leader, dig.pit, 11)
    tab = dig.manager.open_tab("/requests")
    tab.click("Grant…")
    change_find(dig.leader, dig.skull, find => { find.days = 5 })
    wait(5s)
    tab.click("Move the date")
    expect tab.has_text(css("body"), "has changed since") and outcomes(dig.leader).is_empty()
    tab.click("Move the date")
    expect outcomes(dig.leader) == [:granted(march(16))]
  })
}

test "a manager is stopped once if just the warning about fewer days changes" with test_tabs {
  play(() => {
    site = on_march_10(13, 20)
    rib = add_find(site.leader, "Rib", site.ramp, 2)
    _ = add_find(site.leader, "Skeleton", site.ramp, 6)
    ask_for(site.leader, site.ramp, 5)
    (request, stale) = (first_open(site.manager), preview(site.manager, site.ramp, 3))
    tab = site.manager.open_tab("/requests")
    tab.click("Grant…")
    tab.type("A note, if you like", "The crane is booked.")
    tab.type("Days to give", "3")
    expect tab.count(css("dialog .as-ordered")) == 0

    // Five days save both in either order, but three would now cost the rib.
    site.leader.send(Server.plan.move(rib, none))
    expect first_open(site.manager).value == request.value
    expect site.manager.send(Server.requests.grant(request, stale, "")) fails e
      and e.code == "changed_elsewhere"

    wait(5s)
    tab.click("Move the date")
    expect tab.has_text(css("body"), "has changed since") and outcomes(site.leader).is_empty()
    expect tab.texts(css("dialog .as-ordered .given-up dd")) == ["Rib (Ramp)"]
    tab.click("Move the date")
    expect outcomes(site.leader) == [:granted(march(16))]
    expect site.leader.send(Server.requests.list()).settled[0].note == "The crane is booked."
  })
}

test "days can't be granted until their warning has come, or if their date has passed"
    with test_tabs {
  play(() => {
    dig = small_dig()
    ask_for(dig.leader, dig.pit, 4)
    pass_days(7)
    tab = dig.manager.open_tab("/requests")
    tab.click("Grant…")
    tab.set_network(:late_request(5s), only: "preview")
    tab.type("Days to give", "2")
    expect tab.is_disabled("Move the date")
    tab.set_network(:ok)
    wait(10s)
    tab.click("Move the date")
    expect tab.has_text(css("dialog"), "That date has already passed.")
  })
}

test "a leader who was offered 11 days doesn't ask for 6 without being told" with test_tabs {
  play(() => {
    dig = small_dig()
    tab = dig.leader.open_tab("/zones/{dig.pit}")
    expect tab.is_visible("Ask for 11 more days")
    change_find(as_role(:paleontologist), dig.fish, find => { find.days = 4 })
    wait(5s)
    tab.click("Ask for 6 more days")
    expect dig.leader.send(Server.requests.list()).open.is_empty()
    expect tab.has_text(css("body"), "has changed since")
    tab.click("Ask for 6 more days")
    expect first_open(dig.leader).value.delay.days == 6
  })
}

// Each way to decide on the figures: the screen, what's pressed first, and the presses that decide.
fn ways_to_decide(pit: Str) -> List<(Text, List<Text>, List<Text>)> {
  ask = css(".delay button")
  [
    ("/", [], ["Use this order"]),
    ("/", ["Preview it"], ["Use this order"]),
    ("/zones/{pit}", [], [copy ask]),
    ("/zones/{pit}?days=8", [], [copy ask]),
    ("/zones/{pit}", ["8 more days: no more finds"], [ask]),
    ("/requests", ["Withdraw"], ["Withdraw it"]),
    ("/requests", [], ["Withdraw", "Withdraw it"]),
    ("/requests", ["Grant…"], ["Move the date"]),
    ("/requests", [], ["Grant…", "Move the date"]),
    ("/requests", ["Decline…"], ["Decline"]),
    ("/requests", [], ["Decline…", "Decline"]),
  ]
}

test "no button decides on figures that someone else has just changed" with test_tabs {
  set_time_limit(120s)
  play(() => {
    (dig, ann) = (small_dig(), as_role(:paleontologist))
    ways = ways_to_decide(dig.pit)
    (screen, before, after) = ways[each(0..ways.size)]
    if screen == "/requests" { ask_for(dig.leader, dig.pit, 8) }
    is_answer = after.has("Move the date") or after.has("Decline")
    tab = (if is_answer { copy dig.manager } else { copy dig.leader }).open_tab(screen)
    for button in before { tab.click(button) }

    change_find(ann, dig.fish, find => { find.days = 4 })
    wait(5s)
    logged = ann.send(Server.activity.list(none))
    for button in after { tab.click(button) }
    expect tab.has_text(css("body"), "has changed since")
    expect ann.send(Server.activity.list(none)) == logged
  })
}

// ## Listed finds

test "the manager sees the listed find that the leader saw, and the request keeps its mark"
    with test_tabs {
  play(() => {
    (site, skeleton) = skeleton_a_day_short()
    list_finds(site.leader, [skeleton])
    leader = site.leader.open_tab("/zones/{site.ramp}?days=3")
    leader.click("Ask for 3 more days")

    trade: (List<Text>, List<Text>) = (["Skeleton (Ramp) Must-save"], ["Jaw (Ramp)"])
    manager = site.manager.open_tab("/requests")
    expect manager.texts(css(".request h2"))
      == ["3 more days would rescue Skeleton, a must-save find, and save as many finds overall"]
    expect named_on(manager, ".request") == trade
    manager.click("Grant…")
    expect manager.texts(css("option"))[1..] == [
      "2 days, to Mar 16: rescues a must-save find, total -1",
      "3 days, to Mar 17: rescues a must-save find, same total",
    ]
    expect manager.is_visible("At best, this would rescue Skeleton, a must-save find.")
    expect named_on(manager, "dialog .at-best") == trade
    manager.click("Move the date")

    leader.visit("/")
    expect shown_order(leader) == ["Rib", "Jaw", "Skeleton"]
      and named_on(leader, ".suggestion") == trade
    leader.click("Take Skeleton off the list")
    expect leader.count(css(".suggestion")) == 0
    leader.visit("/requests")
    expect leader.is_visible("leader asked, to rescue Skeleton (must-save) and give up Jaw.")
  })
}

test "a settled request has the marks from when it was asked, even for finds of one name"
    with test_tabs {
  play(() => {
    site = on_march_10(14, 20)
    ids = add_finds(site, site.ramp, [("Jaw", 1), ("Jaw", 3), ("Skeleton", 5)])
    list_finds(site.leader, [ids[2], ids[1]])
    ask_for(site.leader, site.ramp, 1)
    stale = first_open(site.manager)

    list_finds(site.leader, [ids[0]])
    expect site.manager.send(Server.requests.decline(stale, "")) fails e
      and e.code == "changed_elsewhere"
    site.manager.send(Server.requests.decline(first_open(site.manager), ""))
    expect site.manager.open_tab("/requests").has_text(
      css(".settled"),
      "to rescue Skeleton (must-save) and give up Jaw (must-save) and Jaw.",
    )
  })
}
