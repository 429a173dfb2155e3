import tasks
import test_tabs { BrowserTab, css }
import server/scenarios { becomes_true, wait }
import ./main { play }
import ./testing/accounts { as_role }
import ./testing/screens { named_on, shown_dates, shown_order, shown_tally, shown_verdicts }
import ./testing/sites { add_finds, on_march_10, small_dig }
import ./testing/steps {
  add_find, add_zone, change_find, move_date, offer_for, order_of, remove_find, start_find,
}

test "the plan shows when each find is reached, and marks those that are too late"
    with scenarios, test_tabs {
  play(() => {
    dig = small_dig()
    tab = as_role(:builder).open_tab("/")
    expect shown_order(tab) == ["Skull", "Fern", "Jaw", "Fish"]
    expect shown_dates(tab) == ["Mar 1 – Mar 4", "", "", "Mar 5 – Mar 9"]
    expect shown_verdicts(tab)
      == ["No days to spare", "Too late to start", "Too late to start", "No days to spare"]
    expect shown_tally(tab) == "0 2 2 0" and tab.count(css(".bar")) == 2

    move_date(dig.manager, dig.pit, 10)
    expect becomes_true(10s, () => shown_dates(tab)[1] == "Mar 5 – Mar 8")
    expect shown_tally(tab) == "0 2 2 0"
    expect shown_verdicts(tab)
      == ["3 days to spare", "1 day to spare", "1 day too late", "2 days too late"]
  })
}

test "a find that can't end in time gets no days, unless the leader starts it anyway"
    with scenarios, test_tabs {
  play(() => {
    site = on_march_10(13, 18)
    skeleton = add_find(site.leader, "Skeleton", site.ramp, 10)
    _ = add_find(site.leader, "Rib", site.cut, 2)
    tab = site.leader.open_tab("/")
    expect tab.texts(css(".crew h2")) == ["Next for the crew: Rib"]
    expect shown_order(tab) == ["Skeleton", "Rib"] and shown_dates(tab) == ["", "Mar 10 – Mar 11"]
    expect shown_verdicts(tab) == ["7 days too late", "6 days to spare"]
    expect tab.count(css(".suggestion")) == 0

    tab.visit("/finds/{skeleton}")
    tab.click("Start work")
    tab.click("Start")
    tab.visit("/")
    expect shown_dates(tab) == ["Mar 10 – Mar 19", ""]
    expect shown_verdicts(tab) == ["7 days too late", "Too late to start"]
  })
}

test "each bar covers its days, and the machines' mark is at its zone's date"
    with scenarios, test_tabs {
  play(() => {
    dig = small_dig()
    move_date(dig.manager, dig.pit, 4)
    move_date(dig.manager, dig.ramp, 15)
    start_find(dig.leader, dig.skull, 1)
    tab = dig.leader.open_tab("/")

    // The chart is 20 days wide, so a day is 5%.
    fish = ".queue li:last-child"
    expect tab.attribute(css("{fish} .bar"), "style") == "left: 20%; width: 25%;"
    expect tab.attribute(css("{fish} .machines"), "style") == "left: 70%;"
    expect tab.count(css(".in-hand .bar.late")) == 1 and tab.count(css(".queue .late")) == 0
    expect tab.texts(css(".axis span")) == ["Today", "Mar 8", "Mar 15"]
    expect tab.attribute(css(".axis span:last-child"), "style") == "left: 70%;"
  })
}

test "a screen that's left open moves on at midnight, and drops what the machines reach"
    with scenarios, test_tabs {
  play(() => {
    dig = small_dig()
    move_date(dig.manager, dig.pit, 2)
    tab = dig.leader.open_tab("/")
    expect shown_tally(tab) == "0 1 3 0"
    tab.hide()
    wait(15h)
    tab.show()
    expect becomes_true(10s, () => shown_order(tab) == ["Fish"])
    expect shown_dates(tab) == ["Mar 2 – Mar 4"] and shown_tally(tab) == "0 1 0 3"
    expect tab.texts(css(".lost .find-name")) == ["Skull", "Fern", "Jaw"]
  })
}

test "a lost find returns to its place when the manager moves a date that has passed"
    with scenarios, test_tabs {
  play(() => {
    site = on_march_10(9, 30)
    _ = add_find(site.leader, "Skull", site.ramp, 2)
    _ = add_find(site.leader, "Rib", site.cut, 3)
    tab = site.leader.open_tab("/")
    expect tab.is_visible("Reached by the machines")
    expect tab.texts(css(".lost .find-name")) == ["Skull"]
    expect shown_order(tab) == ["Rib"] and shown_dates(tab) == ["Mar 10 – Mar 12"]
    tab.visit("/zones/{site.ramp}")
    expect tab.is_visible(
      "The machines have reached this zone. Only the construction manager can reopen it."
    )

    move_date(site.manager, site.ramp, 13)
    tab.visit("/")
    expect shown_order(tab) == ["Skull", "Rib"] and shown_verdicts(tab)[0] == "1 day to spare"
    expect shown_dates(tab) == ["Mar 10 – Mar 11", "Mar 12 – Mar 14"]
    expect shown_tally(tab) == "0 2 0 0" and not tab.is_visible("Reached by the machines")
  })
}

test "an empty plan says what to do first" with scenarios, test_tabs {
  play(() => {
    manager = as_role(:manager)
    tab = manager.open_tab("/")
    expect tab.is_visible("Begin with the zones")
    _ = add_zone(manager, "Pit", 5)
    expect becomes_true(10s, () => tab.is_visible("No finds are waiting"))
  })
}

// ## Changing the order

test "the leader previews the suggestion, sees what it gives up, and adopts it"
    with scenarios, test_tabs {
  play(() => {
    dig = small_dig()
    tab = dig.leader.open_tab("/")
    expect tab.is_visible("Another order saves 1 more find")
    expect tab.texts(css(".suggestion .gained dd")) == ["Fern (Pit)", "Jaw (Pit)"]
    expect tab.texts(css(".suggestion .given-up dd")) == ["Skull (Pit)"]

    tab.click("Preview it")
    expect shown_order(tab) == ["Fern", "Jaw", "Fish", "Skull"]
    expect shown_dates(tab) == ["Mar 1 – Mar 2", "Mar 3 – Mar 4", "Mar 5 – Mar 9", ""]
    expect order_of(dig.leader) == ["Skull", "Fern", "Jaw", "Fish"]

    tab.click("Use this order")
    expect shown_order(tab) == ["Fern", "Jaw", "Fish", "Skull"] and shown_tally(tab) == "0 3 1 0"
    expect tab.count(css(".suggestion")) == 0 and tab.is_visible("Order of work")
  })
}

// The tooth, the skull and the jaw would be as many, and would give up only the rib.
test "a suggestion may give up more of the leader's finds than it has to"
    with scenarios, test_tabs {
  play(() => {
    site = on_march_10(14, 12)
    _ = add_finds(site, site.ramp, [("Skull", 2), ("Rib", 2)])
    _ = add_find(site.leader, "Tooth", site.cut, 1)
    _ = add_finds(site, site.ramp, [("Jaw", 1), ("Fern", 1)])
    tab = site.leader.open_tab("/")
    expect tab.is_visible("Another order saves 1 more find")
    expect named_on(tab, ".suggestion")
      == (["Tooth (Cut)", "Jaw (Ramp)", "Fern (Ramp)"], ["Skull (Ramp)", "Rib (Ramp)"])
  })
}

test "a suggestion tells apart finds of the same name, with no need to hover"
    with scenarios, test_tabs {
  play(() => {
    dig = small_dig()
    move_date(dig.manager, dig.pit, 8)
    change_find(dig.leader, dig.skull, find => { find.days = 5 })
    change_find(dig.leader, dig.fish, find => { find.name = "Skull" })
    tab = dig.leader.open_tab("/")
    expect tab.texts(css(".gained dd")) == ["Fern (Pit)", "Jaw (Pit)", "Skull (Ramp)"]
    expect tab.texts(css(".given-up dd")) == ["Skull (Pit)"]
  })
}

test "names that take several lines all begin beside their label" with scenarios, test_tabs {
  play(() => {
    site = on_march_10(14, 20)
    _ = add_find(site.leader, "Skeleton", site.ramp, 4)
    for name in [
      "Plesiosaur paddle and shoulder girdle",
      "Ammonite bed",
      "Theropod trackway",
      "Rib",
    ] {
      _ = add_find(site.leader, name, site.ramp, 1)
    }

    tab = site.leader.open_tab("/")
    tab.resize(390, 800)
    (label, names) =
      (tab.bounding_box(css(".gained dt")), tab.bounding_boxes(css(".difference dd")))
    expect names.all(name => name.x >= label.x + label.width)
      and names[0].y < label.y + label.height
    expect names[1].y > names[0].y and names[1].x == names[0].x and names[4].x == names[0].x
  })
}

test "the leader moves a find by the keys, and it goes back if that can't be saved"
    with scenarios, test_tabs {
  play(() => {
    tab = small_dig().leader.open_tab("/")
    move_first_down(tab)
    expect shown_order(tab) == ["Fern", "Skull", "Jaw", "Fish"]
    expect shown_verdicts(tab)[..2] == ["2 days to spare", "4 days too late"]

    tab.set_network(:offline)
    move_first_down(tab)
    expect shown_order(tab) == ["Skull", "Fern", "Jaw", "Fish"]
    wait(1m)
    expect shown_order(tab) == ["Fern", "Skull", "Jaw", "Fish"]
  })
}

fn move_first_down(tab: BrowserTab) {
  tab.press_in(css(".queue li:first-child button"), "space")
  tab.press("down")
  tab.press("space")
}

test "a new find goes last, and a move beside one that has gone is refused" with scenarios {
  play(() => {
    dig = small_dig()
    dig.leader.send(Server.plan.move(dig.skull, none))
    _ = add_find(dig.leader, "Shell", dig.ramp, 1)
    remove_find(dig.leader, dig.jaw)
    expect dig.leader.send(Server.plan.move(dig.fish, dig.jaw)) fails e
      and e.message == "The order has just changed. Try again."
    expect dig.leader.send(Server.plan.move(dig.jaw, none)) fails e
      and e.message == "That find has been removed."
    expect order_of(dig.leader) == ["Fern", "Fish", "Skull", "Shell"]
  })
}

test "a suggestion isn't adopted if what it would rescue has changed" with scenarios {
  play(() => {
    dig = small_dig()
    stale = offer_for(dig.leader, :best)
    change_find(dig.leader, dig.fish, find => { find.days = 4 })
    expect dig.leader.send(Server.plan.adopt(stale)) fails e and e.code == "changed_elsewhere"
    expect order_of(dig.leader) == ["Skull", "Fern", "Jaw", "Fish"]
  })
}

test "a suggestion is still adopted if only the days in its preview have changed" with scenarios {
  play(() => {
    dig = small_dig()
    seen = offer_for(dig.leader, :best)
    change_find(dig.leader, dig.fish, find => { find.days = 2 })
    dig.leader.send(Server.plan.adopt(seen))
    expect order_of(dig.leader) == ["Fern", "Jaw", "Fish", "Skull"]
  })
}

test "nobody else is offered a way to change the order, or can change it"
    with scenarios, test_tabs {
  play(() => {
    dig = small_dig()
    other = as_role(:paleontologist)
    tab = other.open_tab("/")
    expect tab.is_visible("Preview it") and not tab.is_visible("Use this order")
    expect tab.count(css(".queue button")) == 0
    for member in [other, copy dig.manager] {
      expect member.send(Server.plan.adopt(offer_for(member, :best))) fails e
        and e.kind is :forbidden
      expect member.send(Server.plan.move(dig.fish, dig.skull)) fails e and e.kind is :forbidden
    }
  })
}

test "two moves at the same moment are both kept" with scenarios {
  play(() => {
    dig = small_dig()
    simulate(only: [], () => {
      moves = [Server.plan.move(dig.fish, dig.fern), Server.plan.move(dig.skull, none)]
      _ = tasks.map_index(2, i => dig.leader.post_call(moves[i]))
      expect order_of(dig.leader) == ["Fish", "Fern", "Jaw", "Skull"]
    })
  })
}
