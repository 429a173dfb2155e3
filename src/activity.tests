import test_tabs { css }
import server/scenarios
import ./main { play }
import ./plan
import ./requests
import ./testing/sites { on_march_10, small_dig }
import ./testing/steps { ask_for, change_find, finish_find, first_open, grant_first, move_date, remove_find, rename_zone, start_find, suggestion_for }

with scenarios, test_tabs

test "the log says who did what, newest first, and leaves out field notes" {
  play(() => {
    dig = small_dig()
    dig.leader.send(Server.plan.adopt(suggestion_for(dig.leader)))
    dig.leader.send(Server.plan.move(dig.skull, dig.jaw))
    change_find(dig.leader, dig.jaw, find => { find.days = 1 })
    change_find(dig.leader, dig.jaw, find => { find.notes = "Under the oak" })
    remove_find(dig.leader, dig.fish)
    start_find(dig.leader, dig.fern, 1)
    finish_find(dig.leader, dig.fern, 1)
    ask_for(dig.leader, dig.pit, 4)
    grant_first(dig.manager, 3)

    expect dig.manager.open_tab("/activity").texts(css(".sentence"))[..9] == [
      "manager moved the date for Pit from Mar 5 to Mar 8.",
      "leader asked for 4 more days for Pit.",
      "leader marked Fern as lifted on Mar 1.",
      "leader started the crew on Fern, from Mar 1.",
      "leader removed the find Fish.",
      "leader corrected Jaw, to 1 day in Pit.",
      "leader moved Skull to place 2 in the order.",
      "leader adopted the suggested order, to save 1 more find.",
      "leader recorded Fish in Ramp, at 3 days.",
    ]
  })
}

test "the older page starts where the first one ends" {
  play(() => {
    dig = small_dig()
    for move in 0..45 { move_date(dig.manager, dig.pit, 6 + move % 2) }
    tab = dig.leader.open_tab("/activity")
    expect tab.count(css(".sentence")) == 50
    tab.click("Older")
    expect tab.texts(css(".sentence")) == ["manager added Pit, which the machines reach on Mar 5."]
  })
}

test "a request that's declined or withdrawn is logged under the name that its zone has then" {
  play(() => {
    site = on_march_10(20, 30)
    ask_for(site.leader, site.ramp, 5)
    rename_zone(site.manager, site.ramp, "Old ramp")
    rename_zone(site.manager, site.cut, "Ramp")
    is_declined = each(true, false)
    if is_declined {
      site.manager.send(Server.requests.decline(first_open(site.manager), ""))
    } else {
      site.leader.send(Server.requests.withdraw(first_open(site.leader)))
    }

    expect site.manager.open_tab("/activity").texts(css(".sentence"))[..4] == [
      "{if is_declined { "manager declined" } else { "leader withdrew" }} the request for Old ramp.",
      "manager renamed Cut to Ramp.",
      "manager renamed Ramp to Old ramp.",
      "leader asked for 5 more days for Ramp.",
    ]
  })
}
