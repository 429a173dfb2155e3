import calls { Seen }
import test_tabs { css }
import server/scenarios
import ./main { play }
import ./plan
import ./requests
import ./site_settings
import ./testing/days { march }
import ./testing/screens { shown_dates, shown_order }
import ./testing/sites { on_march_10, small_dig }
import ./testing/steps {
  add_find, ask_for, change_find, finish_find, first_open, grant_first, move_date, offer_for,
  remove_find, rename_zone, set_time_zone, start_find, stop_find, zone_as_seen,
}
import ./zones

with scenarios, test_tabs

test "the log says who did what, newest first, and leaves out field notes" {
  play(() => {
    dig = small_dig()
    dig.leader.send(Server.plan.adopt(offer_for(dig.leader, :best)))
    dig.leader.send(Server.plan.move(dig.skull, dig.jaw))
    change_find(dig.leader, dig.jaw, find => { find.days = 1 })
    change_find(dig.leader, dig.jaw, find => { find.notes = "Under the oak" })
    remove_find(dig.leader, dig.fish)
    start_find(dig.leader, dig.fern, 1)
    finish_find(dig.leader, dig.fern, 1)
    ask_for(dig.leader, dig.pit, 4)
    grant_first(dig.manager, 3)

    expect dig.manager.open_tab("/activity").texts(css(".sentence"))[..9] == [
      "manager moved the date for Pit from Mar 5 to Mar 8.",
      "leader asked for 4 more days for Pit.",
      "leader marked Fern as lifted on Mar 1.",
      "leader started the crew on Fern, from Mar 1.",
      "leader removed the find Fish.",
      "leader corrected Jaw, to 1 day in Pit.",
      "leader moved Skull to place 2 in the order.",
      "leader adopted the suggested order, to save 1 more find.",
      "leader recorded Fish in Ramp, at 3 days.",
    ]
  })
}

test "the log tells of a stop, a new name, a removed zone, the time zone and a day off" {
  play(() => {
    site = on_march_10(20, 30)
    skull = add_find(site.leader, "Skull", site.ramp, 5)
    start_find(site.leader, skull, 10)
    stop_find(site.leader, skull, 3)
    change_find(site.leader, skull, find => { find.name = "Jaw" })
    site.manager.send(Server.zones.remove(Seen.of(zone_as_seen(site.manager, site.cut))))
    set_time_zone(site.manager, "Europe/London")
    site.leader.send(Server.site_settings.add_days_off(march(11), none, "Rain"))

    tab = site.leader.open_tab("/activity")
    expect tab.texts(css(".sentence"))[..5] == [
      "leader changed the crew's calendar.",
      "manager changed the site's name or time zone.",
      "manager removed the zone Cut.",
      "leader renamed Skull to Jaw.",
      "leader put Skull back in the order, with 3 days to go.",
    ]

    tab.click("Plan")
    expect shown_order(tab) == ["Jaw"] and shown_dates(tab) == ["Mar 10 – Mar 13"]
    tab.visit("/settings")
    expect tab.texts(css(".days-off button")) == ["Work after all"]
    tab.click("Work on Thu, Mar 11")
    tab.click("Plan")
    expect shown_dates(tab) == ["Mar 10 – Mar 12"]
  })
}

test "the older page starts where the first one ends" {
  play(() => {
    dig = small_dig()
    for move in 0..45 { move_date(dig.manager, dig.pit, 6 + move % 2) }
    tab = dig.leader.open_tab("/activity")
    expect tab.count(css(".sentence")) == 50
    tab.click("Older")
    expect tab.texts(css(".sentence")) == ["manager added Pit, which the machines reach on Mar 5."]
  })
}

test "a request that's declined or withdrawn is logged under the name that its zone has then" {
  play(() => {
    site = on_march_10(20, 30)
    ask_for(site.leader, site.ramp, 5)
    rename_zone(site.manager, site.ramp, "Old ramp")
    rename_zone(site.manager, site.cut, "Ramp")
    is_declined = each(true, false)
    if is_declined {
      site.manager.send(Server.requests.decline(first_open(site.manager), ""))
    } else {
      site.leader.send(Server.requests.withdraw(first_open(site.leader)))
    }

    expect site.manager.open_tab("/activity").texts(css(".sentence"))[..4] == [
      "{if is_declined { "manager declined" } else { "leader withdrew" }} the request for Old ramp.",
      "manager renamed Cut to Ramp.",
      "manager renamed Ramp to Old ramp.",
      "leader asked for 5 more days for Ramp.",
    ]
  })
}
