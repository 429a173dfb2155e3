import test_tabs { css }
import server/scenarios { kill, start }
import ./main { play }
import ./testing/accounts { as_role }
import ./testing/sites { small_dig }
import ./testing/steps {
  add_find, add_zone, change_find, details, record_of, remove_find, zone_as_seen,
}
import ./zones

test "a find is recorded once, even if it's sent again after the server is killed" with scenarios {
  play(() => {
    pit = add_zone(as_role(:manager), "Pit", 10)
    same_call = as_role(:paleontologist).with_header("idempotency-key", "k1")
    id = add_find(same_call, "Skull", pit, 3)
    kill()
    start([])
    expect add_find(same_call, "Skull", pit, 3) == id
  })
}

test "a screen that's out of date can't undo a correction, or remove its find" with scenarios {
  play(() => {
    (pit, ann, leader) =
      (add_zone(as_role(:manager), "Pit", 10), as_role(:paleontologist), as_role(:leader))
    id = add_find(ann, "Skull", pit, 3)
    stale = record_of(ann, id)
    change_find(leader, id, find => { find.days = 5 })

    renaming = Edit.of(stale.details, details("Jaw", pit, 3))
    expect ann.send(Server.finds.update(id, renaming)) fails e and e.code == "changed_elsewhere"
    expect ann.send(Server.finds.remove(Seen.of(stale))) fails e and e.code == "changed_elsewhere"
    expect record_of(ann, id).details == details("Skull", pit, 5)
  })
}

test "a zone can't be removed while it has finds, or be given any afterward" with scenarios {
  play(() => {
    (manager, ann) = (as_role(:manager), as_role(:paleontologist))
    pit = add_zone(manager, "Pit", 10)
    id = add_find(ann, "Skull", pit, 3)
    removing = Server.zones.remove(Seen.of(zone_as_seen(manager, pit)))
    expect manager.send(removing) fails e and e.message == "Pit has finds, so it can't be removed."

    remove_find(ann, id)
    manager.send(removing)
    expect add_find(ann, "Jaw", pit, 1) fails e and e.field == "zone_id"
  })
}

// ## Through the page

test "a paleontologist records a find, corrects it and removes it" with scenarios, test_tabs {
  play(() => {
    _ = add_zone(as_role(:manager), "Pit", 10)
    tab = as_role(:paleontologist).open_tab("/finds")
    tab.click("Record a find")
    tab.type("Name", "Skull")
    tab.type("Zone", "Pit")
    tab.type("Working days to lift", each("0", "251"))
    tab.click("Record")
    expect tab.is_visible("Enter a whole number of days, from 1 to 250.")
    tab.type("Working days to lift", "3")
    tab.type("Field notes", "North wall")
    tab.click("Record")

    tab.click("Skull")
    expect tab.is_visible("North wall") and tab.is_visible("Mar 1 – Mar 3")
    tab.click("Edit")
    tab.type("Working days to lift", "8")
    tab.click("Save")
    expect tab.texts(css(".stats dd"))
      == ["Too late", "1 day too late", "None", "Estimated at 8 days", "Wed, Mar 10", "In 9 days"]

    tab.click("Remove")
    tab.click("Remove it")
    expect tab.address() == "/finds" and tab.is_visible("No finds yet")
  })
}

test "a click beside a form doesn't throw away what was typed" with scenarios, test_tabs {
  play(() => {
    tab = small_dig().leader.open_tab("/finds")
    tab.click("Record a find")
    tab.type("Field notes", "North wall")
    tab.point_at(css("dialog"), -20.0, 20.0)
    tab.pointer_down()
    tab.pointer_up()
    expect tab.is_visible("New find") and tab.value("Field notes") == "North wall"
    tab.press("escape")
    expect not tab.is_visible("New find")
  })
}

test "a builder sees every find's outlook, but no field notes or buttons"
    with scenarios, test_tabs {
  play(() => {
    dig = small_dig()
    change_find(dig.leader, dig.fish, find => { find.notes = "Under the oak" })
    tab = as_role(:builder).open_tab("/finds")
    expect tab.texts(css("tbody .row-link")) == ["Skull", "Fish", "Fern", "Jaw"]
    expect tab.texts(css("tbody tr:nth-child(2) td"))
      == ["Fish", "Ramp", "3", "Mar 9", "Mar 10", "No days to spare"]
    expect tab.texts(css("tbody tr:last-child td"))
      == ["Jaw", "Pit", "2", "—", "Mar 5", "Too late to start"]
    expect not tab.is_visible("Record a find")

    tab.click("Fish")
    expect tab.is_visible("Recorded by leader on Mar 1, 2027")
    expect not tab.is_visible("Under the oak") and not tab.is_visible("Edit")
    expect dig.leader.open_tab("/finds/{dig.fish}", browser: "phone").is_visible("Under the oak")
  })
}
