// When a press on a work form is stopped, and what the form keeps meanwhile.
import test_tabs { BrowserTab, css }
import server/scenarios { TestClient, wait }
import ./activity
import ./finds
import ./main { play }
import ./plan
import ./state { Dates, Stage }
import ./testing/accounts { as_role }
import ./testing/days { march, pass_days, pass_time }
import ./testing/screens { shown_tally }
import ./testing/sites { Cutting, add_finds, on_march_10, small_dig }
import ./testing/steps {
  add_find, change_find, finish_find, move_date, order_of, outlook_of, progress, record_days,
  set_time_zone, start_find, today_for,
}
import ./work

with scenarios, test_tabs

// Every form that records work, with the button that opens it and the one that sends it.
table Form | opener: Str        | sender: Str {
  start    | "Start work"       | "Start"
  finish   | "Mark as lifted"   | "Save"
  stop     | "Stop work"        | "Put it back"
  reopen   | "Reopen"           | "Put it back"
  record   | "Record a lift"    | "Save"
  correct  | "Correct its days" | "Save"
}

// Records a find in the ramp, brings it to the stage that the form is for, and gives its id.
fn find_for(site: Cutting, form: Form) -> Text {
  skull = add_find(site.leader, "Skull", site.ramp, 5)
  if form is not :start | :record { start_find(site.leader, skull, 8) }
  if form is :reopen | :correct { finish_find(site.leader, skull, 9) }
  skull
}

fn screen_for(site: Cutting, form: Form) -> BrowserTab {
  site.leader.open_tab("/finds/{find_for(site, form)}")
}

fn open_form(tab: BrowserTab, form: Form) {
  tab.click(form.opener)
  if form is :record {
    tab.type("First day of work", "2027-03-08")
    tab.type("Last day of work", "2027-03-09")
  }
}

// What the phone's signal does around a change.
type Signal =
  | good
  | back_before_the_press
  | back_just_after_the_press
  | gone_for_an_earlier_press
  | loses_an_earlier_press  // The change reaches the screen while that's still being tried.

// Makes a change behind an open form, and then presses its button.
fn press_after(tab: BrowserTab, form: Form, signal: Signal, change: fn()) {
  match signal {
    :good => {}
    :loses_an_earlier_press => tab.set_network(:lost_request(1_000))
    else => tab.set_network(:offline)
  }

  has_failed = signal is :gone_for_an_earlier_press | :loses_an_earlier_press
  if has_failed { tab.click(form.sender) }
  if signal is :gone_for_an_earlier_press { wait(1m) }
  change()
  wait(2m)
  expect (tab.count(css(".form-error")) > 0) == has_failed
  if signal is not :back_just_after_the_press {
    tab.set_network(:ok)
    wait(1m)
  }

  tab.click(form.sender)
  tab.set_network(:ok)
  wait(1m)
}

fn log_size(member: TestClient) -> Int { member.send(Server.activity.list(none)).entries.size }

// ## Figures that change behind a form

test "each step of the work is refused just if the find's days or zone have changed unseen" {
  play(() => {
    (site, form) = (on_march_10(20, 30), each(Form.all))
    skull = find_for(site, form)
    (seen, today) = (progress(site.leader, skull), today_for(site.leader))
    is_waiting = form is :start | :record
    part = if is_waiting { each("days", "zone", "notes") } else { each("days", "notes") }
    change_find(site.leader, skull, find => {
      match part {
        "days" => find.days = 20
        "zone" => find.zone_id = site.cut
        else => find.notes = "By the oak"
      }
    })

    reply = match form {
      :start => site.leader.post_call(Server.work.start(seen, today, march(10)))
      :finish => site.leader.post_call(Server.work.finish(seen, today, march(10)))
      :stop | :reopen => site.leader.post_call(Server.work.put_back(seen, today, 3))
      :record | :correct =>
        site.leader.post_call(Server.work.record_lift(seen, today, march(10), march(10)))
    }

    expect if part == "notes" { reply.status() == 200 } else { reply.contains("changed_elsewhere") }
  })
}

test "stopping work doesn't overwrite an estimate that has just been corrected" {
  play(() => {
    dig = small_dig()
    start_find(dig.leader, dig.skull, 1)
    tab = dig.leader.open_tab("/")
    tab.click("Stop work")
    tab.type("Working days still needed", "3")
    change_find(as_role(:paleontologist), dig.skull, find => { find.days = 20 })
    wait(5s)
    tab.click("Put it back")
    expect outlook_of(dig.leader, dig.skull).days == 20
    expect tab.has_text(css("dialog"), "has changed since")
    expect tab.is_visible("Its whole estimate is 20 days.")

    tab.type("Working days still needed", "19")
    tab.click("Put it back")
    expect outlook_of(dig.leader, dig.skull).days == 19
  })
}

test "a start is stopped once if its zone's date has been brought forward, and not for another's" {
  play(() => {
    site = on_march_10(20, 30)
    skull = add_find(site.leader, "Skull", site.ramp, 5)
    rib = add_find(site.leader, "Rib", site.cut, 18)
    tab = site.leader.open_tab("/finds/{skull}")
    expect tab.is_visible("5 days to spare")
    tab.click("Start work")
    is_own = each(true, false)
    if is_own {
      move_date(site.manager, site.ramp, 12)
    } else {
      move_date(site.manager, site.cut, 31)
    }

    wait(5s)
    tab.click("Start")
    if is_own {
      expect outlook_of(site.leader, skull).stage is :waiting
      expect outlook_of(site.leader, rib).verdict is :in_time
      expect tab.has_text(css("dialog"), "has changed since")
      tab.click("Start")
    }

    expect outlook_of(site.leader, skull).stage == :started(march(10))
    expect tab.is_visible(if is_own { "3 days too late" } else { "5 days to spare" })
  })
}

test "a stop is stopped once if a later date has just put the find on course" {
  play(() => {
    site = on_march_10(12, 30)
    _ = add_find(site.leader, "Rib", site.cut, 10)
    skull = add_find(site.leader, "Skull", site.ramp, 5)
    start_find(site.leader, skull, 10)
    tab = site.leader.open_tab("/")
    tab.click("Stop work")
    move_date(site.manager, site.ramp, 20)
    wait(5s)
    tab.click("Put it back")
    expect outlook_of(site.leader, skull).stage == :started(march(10))
    expect tab.has_text(css("dialog"), "has changed since") and shown_tally(tab) == "0 2 0 0"

    tab.click("Put it back")
    expect order_of(site.leader) == ["Rib", "Skull"]
  })
}

test "every form is stopped once for its own zone's date and no other, whatever the signal" {
  set_time_limit(120s)
  play(() => {
    (site, form) = (on_march_10(20, 30), each(Form.all))
    tab = screen_for(site, form)
    open_form(tab, form)
    (zone, day) = each((site.ramp, 12), (site.ramp, 25), (site.cut, 12))
    logged = log_size(site.leader) + 1
    press_after(tab, form, each(Signal.all), () => move_date(site.manager, zone, day))
    if zone == site.ramp {
      expect log_size(site.leader) == logged and tab.has_text(css("dialog"), "has changed since")
      tab.click(form.sender)
    }

    expect log_size(site.leader) == logged + 1 and tab.count(css("dialog")) == 0
  })
}

fn days_in(tab: BrowserTab, form: Form) -> List<Text> {
  match form {
    :start => [tab.value("First day of work")]
    :finish => [tab.value("Last day of work")]
    :stop | :reopen => []
    :record | :correct => [tab.value("First day of work"), tab.value("Last day of work")]
  }
}

test "a lift's days stay in an open form when someone else corrects them" {
  play(() => {
    site = on_march_10(20, 30)
    tab = screen_for(site, :correct)
    open_form(tab, :correct)
    record_days(site.leader, site.leader.send(Server.finds.list()).finds[0].id, 6, 7)
    wait(5s)
    expect tab.has_text(css("dialog"), "It's recorded as Mar 6 – Mar 7.")
    expect days_in(tab, :correct) == ["2027-03-08", "2027-03-09"]
  })
}

// ## A day that changes behind a form

fn press_with_no_signal(tab: BrowserTab, opener: Str, sender: Str) {
  tab.set_network(:offline)
  tab.click(opener)
  tab.click(sender)
  wait(1m)
  expect tab.has_text(css("dialog"), "try again")
}

fn put_away(tab: BrowserTab, days: Int) {
  tab.hide()
  pass_days(days)
  tab.show()
}

fn wake_next_day(tab: BrowserTab) {
  put_away(tab, 1)
  tab.set_network(:ok)
  wait(1m)
}

test "a lift that's tried again the next day keeps its day, and is stopped once" {
  play(() => {
    site = on_march_10(12, 30)
    skull = add_find(site.leader, "Skull", site.ramp, 2)
    start_find(site.leader, skull, 10)
    pass_days(1)
    tab = as_role(:paleontologist).open_tab(each("/", "/finds/{skull}"))
    press_with_no_signal(tab, "Mark as lifted", "Save")
    wake_next_day(tab)
    expect tab.value("Last day of work") == "2027-03-11"
    tab.click("Save")
    expect outlook_of(site.leader, skull).stage == :started(march(10))
    expect tab.has_text(css("dialog"), "Today is Fri, Mar 12.")

    tab.click("Save")
    lifted = outlook_of(site.leader, skull)
    expect lifted.work == Dates { first: march(10), last: march(11) } and lifted.verdict is :saved
  })
}

test "a start that's tried again the next day keeps its day, and is stopped once" {
  play(() => {
    site = on_march_10(13, 30)
    skull = add_find(site.leader, "Skull", site.ramp, 3)

    // By the next day the skull is too late, so the plan names the rib as next, or else nothing.
    if each(false, true) { _ = add_find(site.leader, "Rib", site.cut, 2) }
    tab = site.leader.open_tab(each("/finds/{skull}", "/"))
    press_with_no_signal(tab, "Start work", "Start")
    wake_next_day(tab)
    expect tab.value("First day of work") == "2027-03-10"
    tab.click("Start")
    expect outlook_of(site.leader, skull).stage is :waiting
    expect tab.has_text(css("dialog"), "Today is Thu, Mar 11.")

    tab.click("Start")
    started = outlook_of(site.leader, skull)
    expect started.stage == :started(march(10)) and started.verdict is :in_time
  })
}

test "a phone that's two days behind doesn't record a lift for the day that it offers" {
  play(() => {
    site = on_march_10(12, 30)
    skull = add_find(site.leader, "Skull", site.ramp, 2)
    start_find(site.leader, skull, 10)
    tab = as_role(:paleontologist).open_tab("/")
    tab.set_network(:offline)
    put_away(tab, 2)
    logged = log_size(site.leader)
    tab.click("Mark as lifted")
    expect tab.value("Last day of work") == "2027-03-10"
    tab.click("Save")
    tab.set_network(:ok)
    wait(1m)
    expect outlook_of(site.leader, skull).stage == :started(march(10))
    expect log_size(site.leader) == logged
    expect tab.has_text(css("dialog"), "Today is Fri, Mar 12.")

    tab.type("Last day of work", "2027-03-12")
    tab.click("Save")
    expect outlook_of(site.leader, skull).verdict is :lifted_late
  })
}

// What each form saves if it's opened on the 10th.
fn stage_after(form: Form) -> Stage {
  match form {
    :start => :started(march(10))
    :finish => :lifted(Dates { first: march(8), last: march(10) })
    :stop | :reopen => :waiting
    :record | :correct => :lifted(Dates { first: march(8), last: march(9) })
  }
}

test "every form keeps its days and is stopped once by a new day, whatever the signal" {
  set_time_limit(120s)
  play(() => {
    (site, form) = (on_march_10(20, 30), each(Form.all))
    pass_time(14h + 55m)  // Five minutes to midnight.
    tab = screen_for(site, form)
    open_form(tab, form)
    (offered, is_date_moved) = (days_in(tab, form), each(false, true))
    logged = log_size(site.leader) + Int(is_date_moved)
    press_after(tab, form, each(Signal.all), () => {
      if is_date_moved { move_date(site.manager, site.ramp, 12) }
      wait(6m)
    })

    expect log_size(site.leader) == logged and days_in(tab, form) == offered
    expect tab.has_text(css("dialog"), "Today is Thu, Mar 11.")
    tab.click(form.sender)
    expect log_size(site.leader) == logged + 1
    expect site.leader.send(Server.finds.list()).finds[0].stage == stage_after(form)
  })
}

test "a press that was lost a day ago hides neither the new day nor a moved date" {
  play(() => {
    site = on_march_10(20, 30)
    tab = screen_for(site, :start)
    open_form(tab, :start)
    is_date_moved = each(false, true)
    logged = log_size(site.leader) + Int(is_date_moved)
    press_after(tab, :start, :loses_an_earlier_press, () => {
      if is_date_moved { move_date(site.manager, site.ramp, 12) }
      put_away(tab, 1)
    })

    // After 23 hours, Stet stops a press by itself if the last one got no answer.
    expect tab.has_text(css("dialog"), "Today is Thu, Mar 11. Your earlier try may have been saved")
    if is_date_moved {
      tab.click("Start")
      expect tab.has_text(css("dialog"), "has changed since")
    }

    expect log_size(site.leader) == logged
    tab.click("Start")
    expect site.leader.send(Server.finds.list()).finds[0].stage == :started(march(10))
  })
}

test "a form is stopped for each new day since it opened, and for none before" {
  set_time_limit(120s)
  play(() => {
    (site, form) = (on_march_10(20, 30), each(Form.all))
    pass_time(14h + 55m)
    tab = screen_for(site, form)
    wait(10m)
    open_form(tab, form)

    // It's now just after midnight on the 11th. Time zones change the day faster than waiting does.
    changes: List<(Text, Int)> = [("Pacific/Honolulu", 10), ("Asia/Tokyo", 11)]
    for (time_zone, day) in changes[..each(0, 2)] {
      set_time_zone(site.manager, time_zone)
      wait(5s)
      was = log_size(site.leader)
      tab.click(form.sender)
      expect log_size(site.leader) == was and tab.has_text(css("dialog"), "Mar {day}.")
    }

    logged = log_size(site.leader)
    tab.click(form.sender)
    expect log_size(site.leader) == logged + 1
  })
}

test "a time zone that puts the date back stops a form too, whose day then hasn't come" {
  play(() => {
    (site, form) = (on_march_10(20, 30), each(Form.start, Form.finish))
    tab = screen_for(site, form)
    open_form(tab, form)
    press_after(tab, form, each(Signal.all), () => set_time_zone(site.manager, "Pacific/Honolulu"))
    expect tab.has_text(css("dialog"), "Today is Tue, Mar 9.")
    expect days_in(tab, form) == ["2027-03-10"]
    tab.click(form.sender)
    expect tab.is_visible("That day hasn't come yet.")
  })
}

// ## A form on the plan, when its find is no longer next

// The skull only ends in time if it's started today. Gives the plan, with its Start form open.
fn starting_skull(site: Cutting) -> BrowserTab {
  _ = add_find(site.leader, "Skull", site.ramp, 3)
  _ = add_find(site.leader, "Rib", site.cut, 2)
  tab = site.leader.open_tab("/")
  open_form(tab, :start)
  tab
}

test "a form stays open when a new day makes its find too late, until it's canceled" {
  play(() => {
    tab = starting_skull(on_march_10(13, 30))
    wake_next_day(tab)
    expect days_in(tab, :start) == ["2027-03-10"]
    expect tab.texts(css(".crew > h2")) == ["No longer next: Skull"]
    tab.click("Cancel")
    expect tab.texts(css(".crew > h2")) == ["Next for the crew: Rib"]
  })
}

test "a form closes when a moved date makes its find too late on the same day" {
  play(() => {
    site = on_march_10(13, 30)
    tab = starting_skull(site)
    move_date(site.manager, site.ramp, 12)
    wait(5s)
    expect tab.count(css("dialog")) == 0 and tab.is_visible("Next for the crew: Rib")
    expect order_of(site.leader) == ["Skull", "Rib"]
  })
}

test "a form that a new order has closed doesn't come back with a new day" {
  play(() => {
    site = on_march_10(20, 30)
    ids = add_finds(site, site.ramp, [("Skull", 2), ("Rib", 2)])
    tab = site.leader.open_tab("/")
    tab.click("Start work")
    site.leader.send(Server.plan.move(ids[0], none))
    wait(5s)
    wake_next_day(tab)
    expect tab.count(css("dialog")) == 0 and tab.is_visible("Next for the crew: Rib")
  })
}
