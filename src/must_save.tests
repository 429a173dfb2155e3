import tasks
import test_tabs { BrowserTab, css }
import server/scenarios { TestClient, wait }
import ./finds
import ./main { play }
import ./plan
import ./state { Name, WorkDays }
import ./testing/accounts { as_role, signed_in }
import ./testing/screens {
  gives_way, is_hopeless, is_kept, named_on, shown_dates, shown_list, shown_order, shown_tally,
  standings,
}
import ./testing/sites { Cutting, add_finds, on_march_10, small_dig }
import ./testing/steps {
  add_find, finish_find, list_finds, offer_for, order_of, record_of, remove_find, start_find,
}

with scenarios, test_tabs

test "each change to the list is logged with its find, and moves no work" {
  play(() => {
    dig = small_dig()
    list_finds(dig.leader, [dig.jaw, dig.fish, dig.fern])
    dig.leader.send(Server.must_save.move(dig.fern, dig.jaw))
    dig.leader.send(Server.must_save.move(dig.jaw, none))
    dig.leader.send(Server.must_save.remove(dig.fish))
    expect order_of(dig.leader) == ["Skull", "Fern", "Jaw", "Fish"]
    expect dig.manager.open_tab("/activity").texts(css(".sentence"))[..4] == [
      "leader took Fish off the must-save list.",
      "leader moved Jaw to place 3 on the must-save list.",
      "leader moved Fern to place 1 on the must-save list.",
      "leader added Fern to the must-save list.",
    ]
  })
}

test "everyone sees the list, and nobody but the leader can change it" {
  play(() => {
    dig = small_dig()
    list_finds(dig.leader, [dig.skull, dig.jaw])
    others = [as_role(:paleontologist), copy dig.manager, as_role(:builder), signed_in("admin")]
    for member in others {
      tab = member.open_tab("/")
      expect shown_list(tab) == ["Skull", "Jaw"] and tab.count(css(".must-save button")) == 0
      expect member.send(Server.must_save.add(dig.fish)) fails e and e.kind is :forbidden
      expect member.send(Server.must_save.move(dig.skull, none)) fails e and e.kind is :forbidden
      expect member.send(Server.must_save.remove(dig.jaw)) fails e and e.kind is :forbidden
    }
  })
}

test "the list has up to 20 finds, and none of them twice" {
  play(() => {
    dig = small_dig()
    list_finds(dig.leader, [dig.skull])
    expect list_finds(dig.leader, [dig.skull]) fails e
      and e.message == "Skull is already on the must-save list."

    for number in 2..=20 {
      list_finds(dig.leader, [add_find(dig.leader, "Shell {number}", dig.pit, 1)])
    }

    expect list_finds(dig.leader, [dig.jaw]) fails e
      and e.message == "The must-save list can have up to 20 finds."

    dig.leader.send(Server.must_save.remove(dig.skull))
    list_finds(dig.leader, [dig.jaw])
  })
}

test "a find that isn't listed can't be moved, taken off, or given as another's place" {
  play(() => {
    dig = small_dig()
    list_finds(dig.leader, [dig.skull])
    for call in [Server.must_save.move(dig.jaw, none), Server.must_save.remove(dig.jaw)] {
      expect dig.leader.send(call) fails e and e.message == "Jaw isn't on the must-save list."
    }

    expect dig.leader.send(Server.must_save.move(dig.skull, each(dig.jaw, dig.skull))) fails e
      and e.message == "The order has just changed. Try again."
  })
}

test "a listed find can't be removed until it's off the list" {
  play(() => {
    (dig, ann) = (small_dig(), as_role(:paleontologist))
    list_finds(dig.leader, [dig.jaw])
    for member in [copy ann, copy dig.leader] {
      expect remove_find(member, dig.jaw) fails e
        and e.message == "Jaw is on the must-save list, so it can't be removed."
    }

    dig.leader.send(Server.must_save.remove(dig.jaw))
    remove_find(ann, dig.jaw)
    expect order_of(ann) == ["Skull", "Fern", "Fish"]
  })
}

test "of listing a find twice and removing it at the same moment, just one counts" {
  play(() => {
    (dig, ann) = (small_dig(), as_role(:paleontologist))
    record = record_of(ann, dig.jaw)
    simulate(only: [], () => {
      replies = tasks.map_index(3, i => match i {
        0 => ann.post_call(Server.finds.remove(calls.Seen.of(record)))
        else => dig.leader.post_call(Server.must_save.add(dig.jaw))
      })

      expect replies.count(reply => reply.status() == 200) == 1
      expect replies.all(reply => reply.status() < 500)
      expect order_of(ann).has("Jaw") == (replies[0].status() != 200)
    })
  })
}

// ## Through the page

test "the leader adds finds, moves one up and takes one off" {
  play(() => {
    dig = small_dig()
    _ = add_find(dig.leader, "Jaw", dig.ramp, 1)
    tab = dig.leader.open_tab("/")
    expect tab.has_text(css(".must-save"), "No find is listed")
    for (search, options) in [("jaw", 2), ("ramp", 2), ("", 3)] {
      tab.click("Add a find")
      tab.type("Find", search)
      expect tab.count(css("[role=option]")) == options
      tab.click(css("[role=option]:first-child"))
    }

    expect shown_list(tab) == ["Jaw", "Fish", "Skull"]
    expect tab.texts(css(".must-save .verdict"))
      == ["Too late to start", "No days to spare", "No days to spare"]
    expect standings(tab) == [is_kept, is_kept, gives_way]

    tab.press_in(css(".must-save li:last-child button:not(.take-off)"), "space")
    tab.press("up")
    tab.press("space")
    expect shown_list(tab) == ["Jaw", "Skull", "Fish"]

    tab.click("Take Jaw off the list")
    tab.reload()
    expect shown_list(tab) == ["Skull", "Fish"]
    expect shown_order(tab) == ["Skull", "Fern", "Jaw", "Fish", "Jaw"]
  })
}

test "a find's own screen lists it, and says why it then can't be removed" {
  play(() => {
    dig = small_dig()
    tab = dig.leader.open_tab("/finds/{dig.jaw}")
    tab.click("Add to the must-save list")
    ann = as_role(:paleontologist).open_tab("/finds/{dig.jaw}")
    expect not ann.is_visible("Take off the must-save list")
    ann.click("Remove")
    ann.click("Remove it")
    expect ann.has_text(css("body"), "Jaw is on the must-save list, so it can't be removed.")

    tab.click("Take off the must-save list")
    expect dig.leader.send(Server.plan.current()).must_save.is_empty()
  })
}

test "a listed find is marked wherever it's named" {
  play(() => {
    dig = small_dig()
    list_finds(dig.leader, [dig.fish])
    tab = dig.leader.open_tab("/")
    expect tab.texts(css(".queue li:has(.must-save-mark) .find-name")) == ["Fish"]
    expect tab.is_visible("Next for the crew: Skull")
    expect tab.is_visible("Then Fish (must-save), in Ramp.")

    tab.visit("/zones/{dig.pit}?days=10")
    expect tab.has_text(css(".as-ordered"), "rescue Fern and Jaw and give up Fish (must-save).")
    for screen in ["/zones/{dig.ramp}", "/finds", "/finds/{dig.fish}"] {
      tab.visit(screen)
      expect tab.count(css(".must-save-mark")) == 1
    }
  })
}

test "a find stays listed when it's started, lifted or lost, and can be listed then" {
  play(() => {
    site = on_march_10(10, 20)
    (jaw, rib) =
      (add_find(site.leader, "Jaw", site.ramp, 2), add_find(site.leader, "Rib", site.ramp, 1))
    log = add_find(site.leader, "Log", site.cut, 4)
    is_early = each(true, false)
    if is_early { list_finds(site.leader, [jaw, rib, log]) }
    start_find(site.leader, jaw, 8)
    finish_find(site.leader, jaw, 10)
    start_find(site.leader, log, 10)
    if not is_early { list_finds(site.leader, [jaw, rib, log]) }

    tab = site.leader.open_tab("/")
    expect shown_list(tab) == ["Jaw", "Rib", "Log"]
    expect tab.texts(css(".must-save .verdict")) == ["Lifted late", "Lost", "5 days to spare"]
    expect standings(tab) == [is_hopeless]
    expect tab.is_visible("The crew is on Log (must-save)")
  })
}

// ## The suggestion and the second choice

fn offers(tab: BrowserTab) -> List<Text> { tab.texts(css(".suggestion h2, .second-choice h2")) }

fn waiting_on_course(member: TestClient) -> List<Text> {
  queue = member.send(Server.plan.current()).queue
  queue.filter(find => find.verdict is :in_time).map(find => find.name).sorted()
}

// The ramp has six days left, which the first three finds use. Gives the skeleton's id too.
fn skeleton_last() -> (Cutting, Text) {
  site = on_march_10(16, 20)
  ids = add_finds(site, site.ramp, [("Rib", 2), ("Jaw", 2), ("Tooth", 1), ("Skeleton", 5)])
  (site, ids[3])
}

test "a listed find is rescued though fewer are saved, and the most are then the second choice" {
  play(() => {
    (site, skeleton) = skeleton_last()
    tab = site.leader.open_tab("/")
    expect offers(tab).is_empty()

    list_finds(site.leader, [skeleton])
    tab.reload()
    expect shown_order(tab) == ["Rib", "Jaw", "Tooth", "Skeleton"]
    expect offers(tab) == ["Another order would rescue Skeleton, a must-save find"]
    expect tab.is_visible("It saves 1 fewer find overall.")
    expect named_on(tab, ".suggestion")
      == (["Skeleton (Ramp) Must-save"], ["Rib (Ramp)", "Jaw (Ramp)"])

    tab.click("Use this order")
    expect waiting_on_course(site.leader) == ["Skeleton", "Tooth"]
    expect offers(tab) == ["A second choice saves 1 more find"]
    expect named_on(tab, ".second-choice")
      == (["Rib (Ramp)", "Jaw (Ramp)"], ["Skeleton (Ramp) Must-save"])

    tab.click("Use the second choice")
    expect waiting_on_course(site.leader) == ["Jaw", "Rib", "Tooth"]
      and shown_list(tab) == ["Skeleton"]
    tab.visit("/activity")
    expect tab.texts(css(".sentence"))[..2] == [
      "leader adopted the suggested order, to save 1 more find.",
      "leader adopted the suggested order for the must-save list, which saves 1 fewer find overall.",
    ]
  })
}

test "lower finds give way to those above them, until the leader ranks them higher" {
  play(() => {
    site = on_march_10(16, 20)
    ids = add_finds(site, site.ramp, [("Skeleton", 5), ("Skull", 3), ("Jaw", 2), ("Tooth", 1)])
    list_finds(site.leader, ids[..3])
    tab = site.leader.open_tab("/")
    expect standings(tab) == [is_kept, gives_way, gives_way]
    expect offers(tab) == ["A second choice saves 1 more find"]
    tab.click("Preview the second choice")
    expect shown_order(tab) == ["Skull", "Jaw", "Tooth", "Skeleton"]
    expect shown_dates(tab) == ["Mar 10 – Mar 12", "Mar 13 – Mar 14", "Mar 15", ""]

    site.leader.send(Server.must_save.move(ids[1], ids[0]))
    wait(5s)
    expect shown_list(tab) == ["Skull", "Skeleton", "Jaw"] and tab.is_visible("Order of work")
    expect standings(tab) == [is_kept, gives_way, is_kept]
    expect offers(tab) == [
      "Another order would rescue Skull and Jaw and give up Skeleton, which are must-save finds",
    ]
    expect named_on(tab, ".suggestion")
      == (["Skull (Ramp) Must-save", "Jaw (Ramp) Must-save"], ["Skeleton (Ramp) Must-save"])
  })
}

test "a kept find waits for others, if there's time" {
  play(() => {
    site = on_march_10(13, 18)
    list_finds(site.leader, add_finds(site, site.cut, [("Skeleton", 6)]))
    _ = add_finds(site, site.ramp, [("Rib", 2), ("Tooth", 1), ("Scale", 1)])
    tab = site.leader.open_tab("/")
    expect offers(tab) == ["Another order saves 2 more finds"]
    expect named_on(tab, ".suggestion") == (["Tooth (Ramp)", "Scale (Ramp)"], [])
    tab.click("Preview it")
    expect shown_order(tab) == ["Tooth", "Scale", "Skeleton", "Rib"]
    expect shown_dates(tab) == ["Mar 10", "Mar 11", "Mar 12 – Mar 17", ""]
  })
}

test "both choices can be on offer, and each is previewed and adopted by itself" {
  play(() => {
    site = on_march_10(16, 20)
    ids = add_finds(site, site.ramp, [("Log", 6), ("Skeleton", 6), ("Rib", 3), ("Jaw", 3)])
    list_finds(site.leader, [ids[1]])
    tab = site.leader.open_tab("/")
    expect offers(tab) == [
      "Another order would rescue Skeleton, a must-save find",
      "A second choice saves 1 more find",
    ]
    expect tab.is_visible("It saves as many finds overall.")
    expect tab.is_visible("It saves the greatest number, but not Skeleton (must-save).")
    expect named_on(tab, ".second-choice") == (["Rib (Ramp)", "Jaw (Ramp)"], ["Log (Ramp)"])
    tab.click("Preview it")
    expect shown_order(tab) == ["Skeleton", "Log", "Rib", "Jaw"]
    tab.click("Preview the second choice")
    expect shown_order(tab) == ["Rib", "Jaw", "Skeleton", "Log"]
    tab.click("Show the present order")
    expect shown_order(tab) == ["Log", "Skeleton", "Rib", "Jaw"]

    is_second = each(true, false)
    tab.click(if is_second { "Use the second choice" } else { "Use this order" })
    expect waiting_on_course(site.leader).join(" ")
      == if is_second { "Jaw Rib" } else { "Skeleton" }
  })
}

test "neither choice is adopted once the list has changed what it says" {
  play(() => {
    (site, skeleton) = skeleton_last()
    list_finds(site.leader, [skeleton])
    first = offer_for(site.leader, :best)
    site.leader.send(Server.must_save.remove(skeleton))
    expect site.leader.send(Server.plan.adopt(first)) fails e
      and e.message == "The present order now saves as many as any other."
    expect order_of(site.leader) == ["Rib", "Jaw", "Tooth", "Skeleton"]

    list_finds(site.leader, [skeleton])
    site.leader.send(Server.plan.adopt(first))
    second = offer_for(site.leader, :second)
    site.leader.send(Server.must_save.remove(skeleton))
    expect site.leader.send(Server.plan.adopt(second)) fails e and e.code == "changed_elsewhere"
    expect waiting_on_course(site.leader) == ["Skeleton", "Tooth"]
  })
}

test "the second choice isn't adopted if it now misses another kept find" {
  play(() => {
    site = on_march_10(16, 20)
    ids = add_finds(site, site.ramp, [
      ("Log", 6), ("Skeleton", 6), ("Skull", 6), ("Rib", 3), ("Jaw", 3),
    ])
    list_finds(site.leader, ids[1..3])
    stale = offer_for(site.leader, :second)
    site.leader.send(Server.must_save.move(ids[2], ids[1]))
    expect site.leader.send(Server.plan.adopt(stale)) fails e and e.code == "changed_elsewhere"
  })
}

// The ramp has eight days left, and the skeleton and the skull use them all.
const crowded_ramp: List<(Name, WorkDays)> = [
  ("Skeleton", 5), ("Skull", 3), ("Rib", 2), ("Jaw", 2), ("Fern", 2), ("Tooth", 1),
]

test "the second choice keeps a listed find if it can save as many with it" {
  play(() => {
    site = on_march_10(18, 30)
    list_finds(site.leader, add_finds(site, site.ramp, crowded_ramp)[..2])
    tab = site.leader.open_tab("/")
    expect offers(tab) == ["A second choice saves 2 more finds"]
    expect named_on(tab, ".second-choice")
      == (["Rib (Ramp)", "Jaw (Ramp)", "Tooth (Ramp)"], ["Skeleton (Ramp) Must-save"])

    tab.click("Use the second choice")
    expect waiting_on_course(site.leader) == ["Jaw", "Rib", "Skull", "Tooth"]
  })
}

test "the second choice leaves the crew on the find that it has started" {
  play(() => {
    site = on_march_10(20, 30)
    start_find(site.leader, add_find(site.leader, "Log", site.cut, 2), 10)
    list_finds(site.leader, add_finds(site, site.ramp, crowded_ramp)[..2])
    tab = site.leader.open_tab("/")
    expect offers(tab) == ["A second choice saves 2 more finds"]
    expect named_on(tab, ".second-choice")
      == (["Rib (Ramp)", "Jaw (Ramp)", "Tooth (Ramp)"], ["Skeleton (Ramp) Must-save"])

    tab.click("Use the second choice")
    expect tab.is_visible("The crew is on Log") and shown_tally(tab) == "0 5 2 0"
    expect shown_order(tab)[..4] == ["Skull", "Rib", "Jaw", "Tooth"]
    expect shown_dates(tab) == [
      "Mar 10 – Mar 11", "Mar 12 – Mar 14", "Mar 15 – Mar 16", "Mar 17 – Mar 18", "Mar 19", "", "",
    ]
  })
}

test "of two listed finds that it could keep, the second choice keeps the higher" {
  play(() => {
    site = on_march_10(18, 30)
    ids = add_finds(site, site.ramp, crowded_ramp)
    list_finds(site.leader, [ids[0], add_find(site.leader, "Paddle", site.ramp, 3), ids[1]])
    tab = site.leader.open_tab("/")
    expect standings(tab) == [is_kept, is_kept, gives_way]
    expect named_on(tab, ".second-choice")
      == (
        ["Paddle (Ramp) Must-save", "Rib (Ramp)", "Jaw (Ramp)", "Tooth (Ramp)"],
        ["Skeleton (Ramp) Must-save", "Skull (Ramp) Must-save"],
      )
    expect tab.is_visible("It saves the greatest number, but not Skeleton (must-save).")

    is_second = each(true, false)
    tab.click(if is_second { "Use the second choice" } else { "Use this order" })
    expect waiting_on_course(site.leader).join(" ")
      == if is_second { "Jaw Paddle Rib Tooth" } else { "Paddle Skeleton" }
  })
}
