import test_tabs { css }
import server/scenarios { kill, start, wait }
import ./main { play }
import ./planning/calendar { later }
import ./testing/accounts { as_role }
import ./testing/days { march }
import ./testing/steps { add_zone, move_date, rename_zone, zone_as_seen }

test "the manager adds zones, moves a date and removes a zone" with scenarios, test_tabs {
  play(() => {
    tab = as_role(:manager).open_tab("/zones")
    for (name, day) in [("Ramp", "2027-03-12"), ("Pit", "2027-03-02")] {
      tab.click("Add a zone")
      tab.type("Name", name)
      tab.type("Machines arrive", day)
      tab.click("Add")
    }

    expect tab.texts(css(".zone h2")) == ["Pit", "Ramp"]
    expect tab.texts(css(".zone .countdown")) == ["Tomorrow", "In 11 days"]

    tab.click("Edit Pit")
    tab.type("Machines arrive", "2027-03-15")
    tab.click("Save")
    expect tab.texts(css(".zone time")) == ["Fri, Mar 12", "Mon, Mar 15"]

    tab.click("Remove Ramp")
    tab.click("Remove")
    expect tab.texts(css(".zone h2")) == ["Pit"]
  })
}

test "a date may be from today to five years of 365 days ahead" {
  today = march(1)
  expect arrival_problem(later(today, each(0, 1825)), today) is none
  expect arrival_problem(later(today, each(-1, 1826)), today) is not none
}

test "a mistake in a zone is explained at its field" with scenarios, test_tabs {
  play(() => {
    manager = as_role(:manager)
    _ = add_zone(manager, "Pit", 10)
    (name, day, message) = each(
      (" PIT", "2027-03-09", "Another zone has that name."),
      ("Ramp", "2027-02-28", "That date has already passed."),
      ("Ramp", "2072-03-09", "That's over five years away. Check the year."),
    )

    tab = manager.open_tab("/zones")
    tab.click("Add a zone")
    tab.type("Name", name)
    tab.type("Machines arrive", day)
    tab.click("Add")
    expect tab.is_visible(message) and tab.value("Name") == name
  })
}

test "nobody else is offered a way to move a date, or can move it" with scenarios, test_tabs {
  play(() => {
    pit = add_zone(as_role(:manager), "Pit", 10)
    other = as_role(each(:builder, :paleontologist, :leader))
    tab = other.open_tab("/zones")
    expect tab.is_visible("Pit") and not tab.is_visible("Edit Pit")
    expect move_date(other, pit, 20) fails e
      and e.message == "Only the construction manager can do that."
  })
}

test "a zone whose date has passed can be renamed, and outlasts a restart" with scenarios {
  play(() => {
    manager = as_role(:manager)
    pit = add_zone(manager, "Pit", 1)
    wait(25h)
    rename_zone(manager, pit, "Old pit")
    kill()
    start([])
    expect zone_as_seen(manager, pit).details == ZoneDetails { name: "Old pit", arrival: march(1) }
  })
}
