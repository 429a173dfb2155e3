import tasks
import test_tabs { BrowserTab, css }
import server/scenarios { TestClient }
import ./account { signed_in }
import ./finds { add_find, remove_find }
import ./main { play }
import ./people { as_role }
import ./plan { on_march_10, order_of, shown_order, small_dig }
import ./work { finish_find, start_find }

with scenarios, test_tabs

pub fn list_finds(leader: TestClient, ids: [Text]) {
  for id in ids { leader.send(Server.must_save.add(id)) }
}

pub fn shown_list(tab: BrowserTab) -> List<Text> { tab.texts(css(".must-save .find-name")) }

pub fn standings(tab: BrowserTab) -> List<Text> { tab.texts(css(".must-save .standing")) }

pub const is_kept = "The best order saves it"
pub const gives_way = "Gives way to finds above it"
pub const is_hopeless = "No order can save it"

test "each change to the list is logged with its find, and moves no work" {
  play(() => {
    dig = small_dig()
    list_finds(dig.leader, [dig.jaw, dig.fish, dig.fern])
    dig.leader.send(Server.must_save.move(dig.fern, dig.jaw))
    dig.leader.send(Server.must_save.move(dig.jaw, none))
    dig.leader.send(Server.must_save.remove(dig.fish))
    expect order_of(dig.leader) == ["Skull", "Fern", "Jaw", "Fish"]
    expect dig.manager.open_tab("/activity").texts(css(".sentence"))[..4] == [
      "leader took Fish off the must-save list.",
      "leader moved Jaw to place 3 on the must-save list.",
      "leader moved Fern to place 1 on the must-save list.",
      "leader added Fern to the must-save list.",
    ]
  })
}

test "everyone sees the list, and nobody but the leader can change it" {
  play(() => {
    dig = small_dig()
    list_finds(dig.leader, [dig.skull, dig.jaw])
    others = [as_role(:paleontologist), copy dig.manager, as_role(:builder), signed_in("admin")]
    for member in others {
      tab = member.open_tab("/")
      expect shown_list(tab) == ["Skull", "Jaw"] and tab.count(css(".must-save button")) == 0
      expect member.send(Server.must_save.add(dig.fish)) fails e and e.kind is :forbidden
      expect member.send(Server.must_save.move(dig.skull, none)) fails e and e.kind is :forbidden
      expect member.send(Server.must_save.remove(dig.jaw)) fails e and e.kind is :forbidden
    }
  })
}

test "the list has up to 20 finds, and none of them twice" {
  play(() => {
    dig = small_dig()
    list_finds(dig.leader, [dig.skull])
    expect list_finds(dig.leader, [dig.skull]) fails e
      and e.message == "Skull is already on the must-save list."

    for number in 2..=20 {
      list_finds(dig.leader, [add_find(dig.leader, "Shell {number}", dig.pit, 1)])
    }

    expect list_finds(dig.leader, [dig.jaw]) fails e
      and e.message == "The must-save list can have up to 20 finds."

    dig.leader.send(Server.must_save.remove(dig.skull))
    list_finds(dig.leader, [dig.jaw])
  })
}

test "a find that isn't listed can't be moved, taken off, or given as another's place" {
  play(() => {
    dig = small_dig()
    list_finds(dig.leader, [dig.skull])
    for call in [Server.must_save.move(dig.jaw, none), Server.must_save.remove(dig.jaw)] {
      expect dig.leader.send(call) fails e and e.message == "Jaw isn't on the must-save list."
    }

    expect dig.leader.send(Server.must_save.move(dig.skull, each(dig.jaw, dig.skull))) fails e
      and e.message == "The order has just changed. Try again."
  })
}

test "a listed find can't be removed until it's off the list" {
  play(() => {
    (dig, ann) = (small_dig(), as_role(:paleontologist))
    list_finds(dig.leader, [dig.jaw])
    for member in [copy ann, copy dig.leader] {
      expect remove_find(member, dig.jaw) fails e
        and e.message == "Jaw is on the must-save list, so it can't be removed."
    }

    dig.leader.send(Server.must_save.remove(dig.jaw))
    remove_find(ann, dig.jaw)
    expect order_of(ann) == ["Skull", "Fern", "Fish"]
  })
}

test "of listing a find twice and removing it at the same moment, just one counts" {
  play(() => {
    (dig, ann) = (small_dig(), as_role(:paleontologist))
    record = ann.send(Server.finds.one(dig.jaw)).record else panic("she's in the crew")
    simulate(only: [], () => {
      replies = tasks.map_index(3, i => match i {
        0 => ann.post_call(Server.finds.remove(calls.Seen.of(record)))
        else => dig.leader.post_call(Server.must_save.add(dig.jaw))
      })

      expect replies.count(reply => reply.status() == 200) == 1
      expect replies.all(reply => reply.status() < 500)
      expect order_of(ann).has("Jaw") == (replies[0].status() != 200)
    })
  })
}

// ## Through the page

test "the leader adds finds, moves one up and takes one off" {
  play(() => {
    dig = small_dig()
    _ = add_find(dig.leader, "Jaw", dig.ramp, 1)
    tab = dig.leader.open_tab("/")
    expect tab.has_text(css(".must-save"), "No find is listed")
    for (search, options) in [("jaw", 2), ("ramp", 2), ("", 3)] {
      tab.click("Add a find")
      tab.type("Find", search)
      expect tab.count(css("[role=option]")) == options
      tab.click(css("[role=option]:first-child"))
    }

    expect shown_list(tab) == ["Jaw", "Fish", "Skull"]
    expect tab.texts(css(".must-save .verdict"))
      == ["Too late to start", "No days to spare", "No days to spare"]
    expect standings(tab) == [is_kept, is_kept, gives_way]

    tab.press_in(css(".must-save li:last-child button:not(.take-off)"), "space")
    tab.press("up")
    tab.press("space")
    expect shown_list(tab) == ["Jaw", "Skull", "Fish"]

    tab.click("Take Jaw off the list")
    tab.reload()
    expect shown_list(tab) == ["Skull", "Fish"]
    expect shown_order(tab) == ["Skull", "Fern", "Jaw", "Fish", "Jaw"]
  })
}

test "a find's own screen lists it, and says why it then can't be removed" {
  play(() => {
    dig = small_dig()
    tab = dig.leader.open_tab("/finds/{dig.jaw}")
    tab.click("Add to the must-save list")
    ann = as_role(:paleontologist).open_tab("/finds/{dig.jaw}")
    expect not ann.is_visible("Take off the must-save list")
    ann.click("Remove")
    ann.click("Remove it")
    expect ann.has_text(css("body"), "Jaw is on the must-save list, so it can't be removed.")

    tab.click("Take off the must-save list")
    expect dig.leader.send(Server.plan.current()).must_save.is_empty()
  })
}

test "a listed find is marked wherever it's named" {
  play(() => {
    dig = small_dig()
    list_finds(dig.leader, [dig.fish])
    tab = dig.leader.open_tab("/")
    expect tab.texts(css(".queue li:has(.must-save-mark) .find-name")) == ["Fish"]
    expect tab.is_visible("Next for the crew: Skull")
    expect tab.is_visible("Then Fish (must-save), in Ramp.")

    tab.visit("/zones/{dig.pit}?days=10")
    expect tab.has_text(css(".as-ordered"), "rescue Fern and Jaw and give up Fish (must-save).")
    for screen in ["/zones/{dig.ramp}", "/finds", "/finds/{dig.fish}"] {
      tab.visit(screen)
      expect tab.count(css(".must-save-mark")) == 1
    }
  })
}

test "a find stays listed when it's started, lifted or lost, and can be listed then" {
  play(() => {
    site = on_march_10(10, 20)
    (jaw, rib) =
      (add_find(site.leader, "Jaw", site.ramp, 2), add_find(site.leader, "Rib", site.ramp, 1))
    log = add_find(site.leader, "Log", site.cut, 4)
    is_early = each(true, false)
    if is_early { list_finds(site.leader, [jaw, rib, log]) }
    start_find(site.leader, jaw, 8)
    finish_find(site.leader, jaw, 10)
    start_find(site.leader, log, 10)
    if not is_early { list_finds(site.leader, [jaw, rib, log]) }

    tab = site.leader.open_tab("/")
    expect shown_list(tab) == ["Jaw", "Rib", "Log"]
    expect tab.texts(css(".must-save .verdict")) == ["Lifted late", "Lost", "5 days to spare"]
    expect standings(tab) == [is_hopeless]
    expect tab.is_visible("The crew is on Log (must-save)")
  })
}
