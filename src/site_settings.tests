import test_tabs { css }
import server/scenarios { wait }
import ./main { play }
import ./planning/calendar { later }
import ./testing/days { march, pass_days }
import ./testing/screens { shown_dates }
import ./testing/sites { on_march_10, small_dig }
import ./testing/steps {
  add_find, add_zone, change_find, move_date, outlook_of, set_time_zone, set_week, start_find,
}

with scenarios, test_tabs

test "the forecast follows the crew's week and its days off" {
  play(() => {
    dig = small_dig()
    move_date(dig.manager, dig.pit, 8)
    move_date(dig.manager, dig.ramp, 11)
    tab = dig.leader.open_tab("/settings")
    tab.click("Saturday")
    tab.click("Save the week")
    tab.type("First day", "2027-03-02")
    tab.type("Last day", "2027-03-03")
    tab.type("Reason", "Storm")
    tab.click("Add days off")
    expect tab.texts(css(".days-off strong")) == ["Tue, Mar 2", "Wed, Mar 3"]
    tab.click("Plan")
    expect shown_dates(tab) == ["Mar 1 – Mar 6", "", "", "Mar 8 – Mar 10"]
    expect (tab.attribute(css(".queue li:first-child .rest path"), "d") else "")
      == "M1 0h1v1h-1zM2 0h1v1h-1zM6 0h1v1h-1zM13 0h1v1h-1z"

    tab.visit("/settings")
    tab.click("Work on Wed, Mar 3")
    tab.click("Plan")
    expect shown_dates(tab) == ["Mar 1 – Mar 5", "", "", "Mar 6 – Mar 9"]
  })
}

test "working weekends from now on doesn't count last weekend as worked" {
  play(() => {
    dig = small_dig()
    move_date(dig.manager, dig.pit, 10)
    change_find(dig.leader, dig.skull, find => { find.days = 8 })
    start_find(dig.leader, dig.skull, 1)

    // By Monday the 8th it has had five days, and needs three more.
    pass_days(7)
    if each(false, true) { set_week(dig.leader, [1, 2, 3, 4, 5, 6]) }
    set_week(dig.leader, [1, 2, 3, 4, 5, 6, 7])
    skull = outlook_of(dig.leader, dig.skull)
    expect skull.work?.last == march(10) and skull.verdict is :too_late
  })
}

test "a new week applies on the day it's saved, even if a time zone has just put the date back" {
  play(() => {
    site = on_march_10(20, 30)
    _ = add_find(site.leader, "Skull", site.ramp, 2)
    set_week(site.leader, [1, 2, 3, 4, 5])
    set_time_zone(site.manager, "Pacific/Honolulu")
    tab = site.leader.open_tab("/settings")
    tab.click("Tuesday")
    tab.click("Save the week")
    tab.click("Plan")
    expect tab.has_text(css("hgroup"), "Tuesday, March 9, 2027")
    expect shown_dates(tab) == ["Mar 10 – Mar 11"]
  })
}

// Each waits some days, which may be none, and then sets the week.
type Pause = Int where 0 <= it <= 8
type WeekChanges = List<(Pause, Weekdays)> where it.size <= 3

test "each day of a started find goes by the week that the crew had then" (changes: WeekChanges) {
  set_time_limit(120s)
  play(() => {
    dig = small_dig()
    change_find(dig.leader, dig.skull, find => { find.days = 30 })
    start_find(dig.leader, dig.skull, 1)

    // Days count from 0 for Monday the 1st.
    var week: Weekdays = [1, 2, 3, 4, 5]
    var day = 0, worked = 0
    for (pause, next_week) in changes {
      for _ in 0..pause {
        worked += Int(week.has(day % 7 + 1))
        day += 1
      }

      pass_days(pause)
      set_week(dig.leader, next_week)
      week = next_week
    }

    while worked < 30 {
      worked += Int(week.has(day % 7 + 1))
      day += 1
    }

    expect outlook_of(dig.leader, dig.skull).work?.last == later(march(1), day - 1)
  })
}

test "a week with no working day is refused" {
  play(() => {
    tab = small_dig().leader.open_tab("/settings")
    for day in ["Monday", "Tuesday", "Wednesday", "Thursday", "Friday"] { tab.click(day) }
    tab.click("Save the week")
    expect tab.has_text(css("body"), "Choose at least one day.")
  })
}

test "days off that can't be meant are refused" {
  play(() => {
    leader = small_dig().leader
    far_off = Date.of(9999, 1, 1) else never
    (first, last, field) =
      each((march(5), march(4), "last"), (march(5), far_off, "last"), (far_off, far_off, "first"))
    expect leader.send(Server.site_settings.add_days_off(first, last, "Rest")) fails e
      and e.field == field
  })
}

test "today is the site's, and not the server's or the reader's" {
  play(() => {
    dig = small_dig()
    expect set_time_zone(dig.manager, "Mars/Olympus") fails e and e.field == "time_zone"
    tab = dig.manager.open_tab("/settings")
    tab.type("Site's name", "Cliff Road")
    tab.type("Time zone", "Pacific/Auckland")
    tab.click("Save the site")
    tab.close()

    // At 11:00 UTC it's midnight in Auckland.
    wait(2h)
    plan = dig.leader.open_tab("/")
    expect plan.is_visible("Cliff Road") and plan.has_text(css("hgroup"), "Tuesday, March 2, 2027")
    expect shown_dates(plan) == ["", "Mar 2 – Mar 3", "", "Mar 4 – Mar 8"]
    expect add_zone(dig.manager, "Yard", 1) fails e and e.message == "That date has already passed."
  })
}

test "each sees the other's settings, with no form to change them" {
  play(() => {
    dig = small_dig()
    (leader, manager) = (dig.leader.open_tab("/settings"), dig.manager.open_tab("/settings"))
    expect leader.is_visible("Days begin at midnight in UTC.")
      and not leader.is_visible("Save the site")
    expect manager.is_visible("The crew works on Monday, Tuesday, Wednesday, Thursday, and Friday.")
    expect not manager.is_visible("Save the week") and not manager.is_visible("Add days off")
    expect set_time_zone(dig.leader, "Asia/Tokyo") fails e and e.kind is :forbidden
    expect dig.manager.send(Server.site_settings.remove_day_off(march(2))) fails e
      and e.kind is :forbidden
  })
}
