import calls { Edit }
import test_tabs
import server/access_test { Customer }
import server/scenarios { TestClient, anonymous, wait }
import server/two_worlds
import ./finds { FindDetails }
import ./main { play }
import ./must_save
import ./people
import ./requests
import ./site_settings
import ./testing/accounts { as_role, invited, joined, signed_in }
import ./testing/steps {
  add_find, add_zone, ask_for, change_find, details, first_open, grant_first, list_finds,
}

// Everyone works on the same plan, so this checks that each role is refused all that isn't listed
// for it below. It finds each export by itself, including any that's added later.
test "each role can use only its own routes" with scenarios {
  set_time_limit(5m)
  access_test.run(play, set_up_users, [:shared("/*")])
}

// This plays a scene twice, changing only a secret, and fails if any route then sends an outsider
// something different.
test "only an admin can tell what a member's email address is" with scenarios {
  set_time_limit(5m)
  two_worlds.run(play, worlds => {
    (admin, manager) = (signed_in("admin"), as_role(:manager))
    _ = worlds.secretly_either(
      owner: admin,
      outsiders: [copy manager, anonymous()],
      () => admin.post_call(Server.people.invite("Ann", "ann@example.com", :builder)),
      () => admin.post_call(Server.people.invite("Ann", "amy@example.com", :builder)),
    )

    make_matching_calls(manager, add_zone(manager, "Pit", 10))
  })
}

test "only the crew can tell what a find's field notes say" with scenarios {
  set_time_limit(5m)
  two_worlds.run(play, worlds => {
    (manager, ann) = (as_role(:manager), as_role(:paleontologist))
    skull = details("Skull", add_zone(manager, "Pit", 10), 3)
    _ = worlds.secretly_either(
      owner: ann,
      outsiders: [copy manager, as_role(:builder), signed_in("admin"), joined("mal"), anonymous()],
      () => ann.post_call(Server.finds.add(FindDetails { ..skull, notes: "North wall" })),
      () => ann.post_call(Server.finds.add(FindDetails { ..skull, notes: "Under the old oak" })),
    )

    make_matching_calls(manager, skull.zone_id)
  })
}

test "someone who leaves the crew is sent no more notes, even on a screen that's open"
    with scenarios, test_tabs {
  play(() => {
    (admin, leader) = (signed_in("admin"), as_role(:leader))
    (ann, ann_id) = invited("ann", :paleontologist)
    skull = add_find(ann, "Skull", add_zone(as_role(:manager), "Pit", 10), 3)
    tab = ann.open_tab("/finds/{skull}")
    change_find(leader, skull, find => { find.notes = "North wall" })
    wait(5s)
    expect tab.is_visible("North wall") and tab.received_text().contains("North wall")

    if each(true, false) {
      admin.send(Server.people.set_disabled(ann_id, true))
    } else {
      admin.send(Server.people.set_role(ann_id, :builder))
    }

    change_find(leader, skull, find => { find.notes = "Under the oak" })
    wait(1m)
    expect not tab.received_text().contains("Under the oak") and not tab.is_visible("North wall")
    expect not ann.post_call(Server.finds.one(skull)).contains("Under the oak")
  })
}

// `two_worlds` can't make up these calls, which have to match what's saved.
fn make_matching_calls(manager: TestClient, zone_id: Str) {
  leader = as_role(:leader)
  ask_for(leader, zone_id, 2)
  manager.send(Server.requests.decline(first_open(manager), ""))
  ask_for(leader, zone_id, 2)
  grant_first(manager, 2)
  week = leader.send(Server.site_settings.current()).workweek
  _ = leader.send(Server.site_settings.update_workweek(Edit.of(week, week)))
}

const for_anyone = "/_calls/account/* /_calls/reset/* /_calls/session /_calls/sign_out"

const for_builders = """
  {for_anyone} /_calls/plan/current /_calls/zones/list /_calls/finds/list /_calls/finds/one
  /_calls/delays/explore /_calls/delays/tips /_calls/requests/list /_calls/site_settings/current
  /_calls/activity/list /_calls/spreadsheet/of_finds
  """

const for_managers = """
  {for_builders} /_calls/zones/* /_calls/delays/impact /_calls/delays/preview
  /_calls/requests/grant /_calls/requests/decline
  /_calls/site_settings/time_zones /_calls/site_settings/update_site
  """

const for_paleontologists = "{for_builders} /_calls/finds/* /_calls/work/finish"

const for_leaders = """
  {for_paleontologists} /_calls/plan/* /_calls/work/* /_calls/requests/ask /_calls/requests/withdraw
  /_calls/must_save/* /_calls/site_settings/update_workweek
  /_calls/site_settings/add_days_off /_calls/site_settings/remove_day_off
  """

// This is called for each of two teams, on one server.
fn set_up_users(name: Str) -> Customer {
  (admin, newcomer, signed_out) = (signed_in("admin"), joined(name), joined("old-{name}"))
  expect signed_out.post("/_calls/sign_out", "").status() == 204
  (manager, _) = invited("manager-{name}", :manager)
  (builder, _) = invited("builder-{name}", :builder)
  (paleontologist, _) = invited("paleontologist-{name}", :paleontologist)
  (leader, _) = invited("leader-{name}", :leader)
  (leaver, leaver_id) = invited("left-{name}", :manager)
  (disabled, disabled_id) = invited("disabled-{name}", :leader)
  admin.send(Server.people.set_disabled(disabled_id, true))
  zone_id = add_zone(manager, "Pit of {name}", 10)
  _ = add_find(paleontologist, "Skull of {name}", zone_id, 3)
  (jaw, rib) =
    (add_find(leader, "Jaw of {name}", zone_id, 1), add_find(leader, "Rib of {name}", zone_id, 1))
  list_finds(leader, [jaw, rib])
  leader.send(Server.must_save.move(rib, jaw))
  Customer {
    people: [copy manager, copy leader, copy paleontologist, copy builder],
    staff: [copy admin],
    staff_only: ["/_calls/people/*"],
    refused: [
      (signed_out, "/_calls/account/me"),
      (disabled, "/_calls/* except {for_anyone}"),
      (newcomer, "/_calls/* except {for_anyone}"),
      (builder, "/_calls/* except {for_builders}"),
      (manager, "/_calls/* except {for_managers}"),
      (paleontologist, "/_calls/* except {for_paleontologists}"),
      (leader, "/_calls/* except {for_leaders}"),
      (copy admin, "/_calls/* except {for_builders} /_calls/people/*"),
    ],
    leavers: [(leaver, admin.new_call(Server.people.set_disabled(leaver_id, true)))],
  }
}
