import test_tabs { BrowserTab, css }
import server/scenarios { TestClient }
import ../share/differences { Mention }
import ./finds
import ./main { play }
import ./plan
import ./requests
import ./testing/accounts { as_role }
import ./testing/days { march, pass_days }
import ./testing/screens { is_hopeless, is_kept, named_on, shown_list, standings }
import ./testing/sites { Cutting, add_finds, on_march_10, skeleton_a_day_short, small_dig }
import ./testing/steps {
  add_find, add_zone, ask_for, change_find, finish_find, first_open, list_finds, move_date,
  offer_for, outlook_of, start_find, stop_find, zone_as_seen,
}

with scenarios, test_tabs

// The small dig's best order saves all but the skull. Saving all four takes 11 working days, which
// end on the 15th, so the pit has to wait until the 16th. No delay of the ramp alone helps.
test "a zone's screen shows what each delay would save, beyond what reordering would" {
  play(() => {
    dig = small_dig()
    tab = as_role(:builder).open_tab("/")
    expect tab.texts(css(".tips li")) == ["Pit, 11 days later +1 find"]
    tab.click(css(".tips a"))
    expect tab.texts(css(".gains .gain"))
      == List<Text>.filled(10, "0") + List<Text>.filled(11, "+1")
    expect tab.attribute(css(".gains button:nth-child(10) .column"), "style") == "--share: 0;"
    expect tab.attribute(css(".gains button:nth-child(11) .column"), "style") == "--share: 1;"
    expect tab.is_visible("11 more days would save 1 more find")
    expect tab.is_visible("The machines would come on Tue, Mar 16, in place of Fri, Mar 5.")
    expect tab.texts(css(".gained dd")) == ["Skull (Pit)"] and tab.count(css(".given-up")) == 0
    expect tab.texts(css(".zone-finds .find-name")) == ["Skull", "Fern", "Jaw"]

    tab.click("10 more days: no more finds")
    expect tab.is_visible("10 more days would save no more finds")
    expect tab.count(css(".gained")) == 0
    expect tab.has_text(
      css(".as-ordered"),
      "present order, the delay would rescue Fern and Jaw and give up Fish.",
    )

    tab.visit("/zones/{dig.ramp}")
    expect tab.is_visible("No delay of up to 21 days would save more finds.")
  })
}

test "a zone's screen explains how a delay rescues a find that it shows as on course" {
  play(() => {
    dig = small_dig()
    tab = dig.leader.open_tab("/zones/{dig.pit}")
    expect tab.texts(css(".already-on-course")) == [
      "Skull is on course in the present order, but without this delay the best order would give it up.",
    ]

    tab.click("10 more days: no more finds")
    expect tab.count(css(".already-on-course")) == 0

    // In the best order the skull is too late, so its rescue needs no explaining.
    dig.leader.send(Server.plan.adopt(offer_for(dig.leader, :best)))
    tab.visit("/zones/{dig.pit}")
    expect tab.texts(css(".gained dd")) == ["Skull (Pit)"]
      and tab.count(css(".already-on-course")) == 0
  })
}

test "the shortest delay that helps is offered first" {
  play(() => {
    dig = small_dig()

    // After the fern and the jaw, the fish now ends on the 10th. Or the jaw does, after the fish.
    change_find(dig.leader, dig.fish, find => { find.days = 4 })
    expect dig.leader.open_tab("/").texts(css(".tips li"))
      == ["Ramp, 1 day later +1 find", "Pit, 6 days later +1 find"]
  })
}

test "the plan shows the first four tips, and the zones have them all" {
  play(() => {
    site = on_march_10(11, 11)
    others = ["Pit", "Yard", "Bank"].map(name => add_zone(site.manager, name, 11))
    for i, zone_id in [copy site.ramp, copy site.cut] + others {
      _ = add_find(site.leader, "Find {i}", zone_id, 6 - i)
    }

    tab = site.leader.open_tab("/")
    expect tab.texts(css(".tips li")) == [
      "Bank, 1 day later +1 find",
      "Yard, 2 days later +1 find",
      "Pit, 3 days later +1 find",
      "Cut, 4 days later +1 find",
    ]

    tab.click("Zones")
    expect tab.texts(css(".zone h2")) == ["Ramp", "Cut", "Pit", "Yard", "Bank"]
    expect tab.texts(css(".zone .tip")) == [
      "5 more days would save 1 more find",
      "4 more days would save 1 more find",
      "3 more days would save 1 more find",
      "2 more days would save 1 more find",
      "1 more day would save 1 more find",
    ]
  })
}

test "a delay can rescue the find that the crew is on" {
  play(() => {
    dig = small_dig()
    move_date(dig.manager, dig.pit, 4)
    start_find(dig.leader, dig.skull, 1)
    delay = dig.leader.send(Server.delays.explore(dig.pit, none)).delay else panic("it's ahead")
    expect delay.days == 1 and delay.impact.at_best.gained.map(it => it.name) == ["Skull"]

    // The fish takes until the 9th, and the other two until the 15th.
    longer = dig.leader.send(Server.delays.explore(dig.pit, 12)).delay else panic("it's ahead")
    expect longer.impact.at_best.gained.map(it => it.name).sorted() == ["Fern", "Jaw", "Skull"]
  })
}

test "what a delay does in the present order is only given if that differs" {
  play(() => {
    dig = small_dig()
    move_date(dig.manager, dig.pit, 4)
    start_find(dig.leader, dig.skull, 1)
    same = dig.leader.send(Server.delays.explore(dig.pit, 1)).delay else panic("it's ahead")
    expect same.impact.at_best.gain() == 1 and same.impact.as_ordered is none

    // There's now time for everything, but in the present order the fish's turn comes too late.
    other = dig.leader.send(Server.delays.explore(dig.pit, 12)).delay else panic("it's ahead")
    expect other.impact.at_best.gain() == 3
    expect other.impact.as_ordered?.gained.map(it => it.name) == ["Fern", "Jaw", "Skull"]
    expect other.impact.as_ordered?.given_up.map(it => it.name) == ["Fish"]

    // With five days it saves the fern in the fish's place, and no order does better.
    traded = dig.leader.send(Server.delays.explore(dig.pit, 5)).delay else panic("it's ahead")
    expect traded.impact.at_best.gain() == 1 and traded.impact.as_ordered is none
    expect traded.impact.at_best.gained.map(it => it.name) == ["Fern", "Skull"]
  })
}

test "days can be explored on the morning that the machines are due, but not after" {
  play(() => {
    dig = small_dig()
    pass_days(4)

    // The fern and the jaw would end on the 10th, and be worth giving up the fish for.
    expect dig.leader.send(Server.delays.tips()).map(tip => (tip.zone, tip.days)) == [("Pit", 6)]
    pass_days(1)
    expect dig.leader.send(Server.delays.tips()).map(tip => tip.zone) == ["Ramp"]
    expect dig.leader.send(Server.delays.explore(dig.pit, 10)).delay is none
  })
}

test "a zone's screen lists the work that has begun, and then every waiting find in its place" {
  play(() => {
    site = on_march_10(15, 18)
    _ = add_find(site.leader, "Skeleton", site.ramp, 10)
    _ = add_find(site.leader, "Rib", site.ramp, 2)
    (skull, jaw) =
      (add_find(site.leader, "Skull", site.ramp, 3), add_find(site.leader, "Jaw", site.ramp, 1))
    start_find(site.leader, jaw, 7)
    finish_find(site.leader, jaw, 7)
    start_find(site.leader, skull, 8)
    tab = site.leader.open_tab("/zones/{site.ramp}")
    expect tab.texts(css(".zone-finds .find-name")) == ["Jaw", "Skull", "Skeleton", "Rib"]
    expect tab.texts(css(".zone-finds .verdict"))
      == ["Saved", "4 days to spare", "6 days too late", "2 days to spare"]
  })
}

test "each zone's card counts its own finds" {
  play(() => {
    dig = small_dig()
    tab = dig.manager.open_tab("/zones")
    expect tab.texts(css(".zone .counts")) == ["1 on course 2 too late", "1 on course"]
    expect tab.attribute(css(".zone:first-child .safe"), "style") == "flex-grow: 1;"
    expect tab.attribute(css(".zone:first-child .late"), "style") == "flex-grow: 2;"
    expect tab.texts(css(".zone .tip")) == ["11 more days would save 1 more find"]

    change_find(dig.leader, dig.fish, find => { find.days = 50 })
    tab.reload()
    expect tab.texts(css(".zone .counts")) == ["1 on course 2 too late", "1 too late"]
    expect tab.texts(css(".zone .tip")) == ["6 more days would save 1 more find", "Try a delay"]
  })
}

test "the manager sees what a new date would cost before saving it" {
  play(() => {
    tab = small_dig().manager.open_tab("/zones")
    tab.click("Edit Pit")
    tab.type("Machines arrive", "2027-03-03")
    expect tab.is_visible("At best, the crew could then save 1 fewer find.")
    expect named_on(tab, "dialog .at-best") == ([], ["Jaw (Pit)"])
    expect named_on(tab, "dialog .as-ordered") == (["Fern (Pit)"], ["Skull (Pit)"])
    tab.type("Machines arrive", "9999-03-03")
    expect tab.count(css("dialog .given-up")) == 0
  })
}

const as_many_at_best = "At best, the crew would save the same number of finds."

fn said_in_form(tab: BrowserTab) -> List<Text> { tab.texts(css("dialog [role=status]")) }

test "the date form says so if a new date would save as many, and nothing of the present date" {
  play(() => {
    site = on_march_10(16, 20)
    _ = add_find(site.leader, "Tooth", site.ramp, 1)
    tab = site.manager.open_tab("/zones")
    tab.click("Edit Ramp")
    expect said_in_form(tab).is_empty()
    tab.type("Machines arrive", "2027-03-20")
    expect said_in_form(tab) == [as_many_at_best]
    tab.type("Machines arrive", "2027-03-16")
    expect said_in_form(tab).is_empty()
  })
}

// ## Finds that are out of the ground

// The jaw is started on the 8th, and lifted today.
fn lift_jaw(site: Cutting) -> Text {
  jaw = add_find(site.leader, "Jaw", site.ramp, 2)
  start_find(site.leader, jaw, 8)
  finish_find(site.leader, jaw, 10)
  jaw
}

test "no delay rescues a find that was lifted late, though its verdict follows the date" {
  play(() => {
    site = on_march_10(10, 20)
    jaw = lift_jaw(site)
    expect site.leader.open_tab("/finds/{jaw}").is_visible("Lifted late")
    expect site.leader.send(Server.delays.tips()).is_empty()
    for days in 1..=21 {
      page = site.leader.send(Server.delays.explore(site.ramp, ExtraDays.of(days)))
      delay = page.delay else panic("it's ahead")
      expect page.gains[days - 1] == 0
      expect delay.impact.at_best.gained.is_empty() and delay.impact.as_ordered is none
    }

    tab = site.manager.open_tab("/zones")
    tab.click("Edit Ramp")
    tab.type("Machines arrive", "2027-03-11")
    expect said_in_form(tab) == [as_many_at_best] and not tab.has_text(css("dialog"), "Jaw")
    tab.click("Save")
    expect outlook_of(site.leader, jaw).verdict is :saved
  })
}

test "a delay is only for the finds that are still in the ground" {
  play(() => {
    site = on_march_10(10, 20)
    _ = lift_jaw(site)
    _ = add_find(site.leader, "Tooth", site.ramp, 2)
    tab = site.leader.open_tab("/")
    expect tab.texts(css(".tips li")) == ["Ramp, 3 days later +1 find"]
    tab.click(css(".tips a"))
    expect tab.texts(css(".gained dd")) == ["Tooth (Ramp)"]
  })
}

test "an earlier date isn't blamed for a find that has been lifted" {
  play(() => {
    site = on_march_10(15, 20)
    _ = lift_jaw(site)
    tab = site.manager.open_tab("/zones")
    tab.click("Edit Ramp")
    tab.type("Machines arrive", "2027-03-10")
    expect said_in_form(tab) == [as_many_at_best] and not tab.has_text(css("dialog"), "Jaw")
  })
}

test "an open request stops naming a find once it's lifted, and a settled one keeps the name" {
  play(() => {
    site = on_march_10(10, 20)
    jaw = add_find(site.leader, "Jaw", site.ramp, 2)
    start_find(site.leader, jaw, 8)
    ask_for(site.leader, site.ramp, 1)
    expect first_open(site.manager).value.delay.impact.at_best.gained.map(it => it.name) == ["Jaw"]

    finish_find(site.leader, jaw, 10)
    open = first_open(site.manager)
    expect open.value.delay.impact.at_best.gained.is_empty() and open.value.gains == [0]
    site.manager.send(Server.requests.decline(open, ""))
    expect site.manager.send(Server.requests.list()).settled[0].rescues == ["Jaw"]
  })
}

// ## What the manager's choice does in the present order

test "the date form warns of a find that only the present order would give up" {
  play(() => {
    site = on_march_10(20, 20)
    _ = add_find(site.leader, "Jaw", site.ramp, 4)
    _ = add_find(site.leader, "Rib", site.cut, 2)
    tab = site.manager.open_tab("/zones")
    tab.click("Edit Cut")
    tab.type("Machines arrive", "2027-03-15")
    expect tab.texts(css("dialog .as-ordered .given-up dd")) == ["Rib (Cut)"]
    expect tab.is_visible(as_many_at_best) and tab.count(css("dialog dd")) == 1

    tab.type("Machines arrive", "2027-03-16")
    expect said_in_form(tab) == [as_many_at_best] and tab.count(css("dialog .as-ordered")) == 0

    day = each(15, 16)
    tab.type("Machines arrive", "2027-03-{day}")
    tab.click("Save")
    expect zone_as_seen(site.manager, site.cut).details.arrival == march(day)
  })
}

test "granting fewer days warns of a trade in the present order" {
  play(() => {
    site = on_march_10(13, 16)
    _ = add_find(site.leader, "Skeleton", site.ramp, 6)
    _ = add_find(site.leader, "Rib", site.cut, 2)
    ask_for(site.leader, site.ramp, 5)
    tab = site.manager.open_tab("/requests")
    expect tab.texts(css(".gained dd")) == ["Skeleton (Ramp)"]

    tab.click("Grant…")
    tab.type("Days to give", "3")
    expect tab.texts(css("dialog .as-ordered .gained dd")) == ["Skeleton (Ramp)"]
    expect tab.texts(css("dialog .as-ordered .given-up dd")) == ["Rib (Cut)"]
    expect tab.is_visible(as_many_at_best) and tab.count(css("dialog dd")) == 2

    tab.type("Days to give", "2")
    expect tab.count(css("dialog .as-ordered")) == 0 and tab.count(css("dialog dd")) == 0
    expect said_in_form(tab) == [as_many_at_best]

    tab.type("Days to give", "3")
    tab.click("Move the date")
    expect zone_as_seen(site.manager, site.ramp).details.arrival == march(16)
  })
}

test "a date that only helps in another order says that it does nothing in this one" {
  play(() => {
    site = on_march_10(11, 20)
    _ = add_find(site.leader, "Jaw", site.cut, 4)
    _ = add_find(site.leader, "Rib", site.ramp, 2)
    ask_for(site.leader, site.ramp, 5)

    // The days can still be granted once the zone's date has passed.
    pass_days(each(0, 2))
    tab = site.manager.open_tab("/requests")
    tab.click("Grant…")
    tab.type("Days to give", "3")
    expect named_on(tab, "dialog .at-best") == (["Rib (Ramp)"], [])
    expect tab.is_visible("In the crew's present order, it rescues nothing and gives up nothing.")
  })
}

test "the same finds are no cause for a warning, in whatever order they're listed" {
  jaw = Mention { id: "1", name: "Jaw", zone: "Ramp", is_listed: false }
  rib = Mention { id: "2", name: "Rib", zone: "Cut", is_listed: false }
  loss = Difference { gained: [], given_up: [jaw, rib] }
  expect loss.names_same_finds(Difference { gained: [], given_up: [rib, jaw] })
  expect not loss.names_same_finds(Difference { gained: [], given_up: [rib] })
  expect not loss.names_same_finds(Difference { gained: [jaw, rib], given_up: [] })
}

type DayOfMarch = Int where 10 <= it <= 20
type Effort = Int where 1 <= it <= 5
type FewFinds = List<(Bool, Effort)> where 2 <= it.size <= 4

// This includes a find that has been started.
fn on_course_with_zones(member: TestClient) -> List<Text> {
  finds = member.send(Server.finds.list()).finds.filter(find => find.verdict is :in_time)
  finds.map(find => "{find.name} ({find.zone})").sorted()
}

fn in_any_order(named: (List<Text>, List<Text>)) -> (List<Text>, List<Text>) {
  (named.0.sorted(), named.1.sorted())
}

test "whichever way the manager moves a date, the form has named just the finds that it changes" (
  dates: (DayOfMarch, DayOfMarch),
  finds: FewFinds,
  chosen: DayOfMarch,
) {
  set_time_limit(120s)
  play(() => {
    site = on_march_10(dates.0, dates.1)
    for i, (is_in_ramp, days) in finds {
      _ = add_find(site.leader, "Find {i}", if is_in_ramp { site.ramp } else { site.cut }, days)
    }

    is_grant = chosen > dates.0 and each(true, false)
    if is_grant { ask_for(site.leader, site.ramp, 12) }
    tab = site.manager.open_tab(if is_grant { "/requests" } else { "/zones" })
    if is_grant {
      tab.click("Grant…")
      tab.type("Days to give", "{chosen - dates.0}")
    } else {
      tab.click("Edit Ramp")
      tab.type("Machines arrive", "{march(chosen)}")
    }

    is_warned = tab.count(css("dialog .as-ordered")) > 0
    said = in_any_order(named_on(tab, if is_warned { "dialog .as-ordered" } else { "dialog" }))
    expect not is_warned or said != in_any_order(named_on(tab, "dialog .at-best"))

    before = on_course_with_zones(site.manager)
    tab.click(if is_grant { "Move the date" } else { "Save" })
    after = on_course_with_zones(site.manager)
    expect zone_as_seen(site.manager, site.ramp).details.arrival == march(chosen)
    expect said == (after.filter(it => not before.has(it)), before.filter(it => not after.has(it)))
  })
}

// ## Listed finds

fn tips_for(member: TestClient) -> List<Text> {
  member.send(Server.delays.tips()).map(tip => "{tip.zone} {tip.days}")
}

test "the tip is for the shortest delay that rescues a listed find, though the total falls" {
  play(() => {
    (site, skeleton) = skeleton_a_day_short()
    expect tips_for(site.leader) == ["Ramp 5"]
    list_finds(site.leader, [skeleton])
    tab = site.leader.open_tab("/")
    expect standings(tab) == [is_hopeless]
    expect tab.texts(css(".tips a")) == ["Ramp, 1 day later"] and tab.is_visible("-1 find")
    expect named_on(tab, ".tips") == (["Skeleton (Ramp) Must-save"], ["Rib (Ramp)", "Jaw (Ramp)"])

    one_day = "1 more day would rescue Skeleton, a must-save find, and save 1 fewer find overall"
    tab.visit("/zones")
    expect tab.texts(css(".zone .tip")) == [one_day]
    tab.click(css(".zone .tip"))
    expect tab.texts(css(".gains .gain"))[..5] == ["-1", "-1", "0", "0", "+1"]
    expect tab.count(css(".gains .rescuing")) == 21 and tab.count(css(".gains .falling")) == 2
    expect tab.is_visible(one_day)
    expect named_on(tab, ".delay") == (["Skeleton (Ramp) Must-save"], ["Rib (Ramp)", "Jaw (Ramp)"])

    tab.click("3 more days: rescues a must-save find, same total")
    expect named_on(tab, ".delay") == (["Skeleton (Ramp) Must-save"], ["Jaw (Ramp)"])
  })
}

test "a tip that rescues a listed find comes first, and passes over shorter delays that save more" {
  play(() => {
    site = on_march_10(11, 12)
    _ = add_finds(site, site.ramp, [("Tooth", 1), ("Scale", 1), ("Claw", 1)])
    ids = add_finds(site, site.cut, [("Shell", 1), ("Fern", 1), ("Skeleton", 9)])
    expect tips_for(site.leader) == ["Cut 1", "Ramp 2"]
    list_finds(site.leader, [ids[2]])
    expect tips_for(site.leader) == ["Cut 7", "Ramp 2"]

    tab = site.leader.open_tab("/zones/{site.cut}")
    expect tab.is_visible("Ask for 7 more days")
    expect tab.texts(css(".gains button:not(:has(.rescuing)) .day")).join(" ") == "1 2 3 4 5 6"
  })
}

test "a delay that trades a lower listed find for a higher one names both" {
  play(() => {
    site = on_march_10(14, 20)
    list_finds(site.leader, add_finds(site, site.ramp, [("Skeleton", 5), ("Skull", 4)]))
    tab = site.leader.open_tab("/")
    expect tab.is_visible("Same total")
    tab.click(css(".tips a"))
    expect tab.texts(css(".delay h3")) == [
      "1 more day would rescue Skeleton and give up Skull, which are must-save finds, and save as many finds overall",
    ]
  })
}

test "a listed find doesn't interrupt the started one, until the leader stops that" {
  play(() => {
    site = on_march_10(15, 20)
    log = add_find(site.leader, "Log", site.cut, 4)
    list_finds(site.leader, add_finds(site, site.ramp, [("Skull", 3)]))
    start_find(site.leader, log, 10)
    tab = site.leader.open_tab("/")
    expect standings(tab) == [is_hopeless] and tab.count(css(".suggestion, .second-choice")) == 0
    expect tips_for(site.leader) == ["Ramp 2"]
    expect named_on(tab, ".tips") == (["Skull (Ramp) Must-save"], [])

    stop_find(site.leader, log, 4)
    tab.reload()
    expect standings(tab) == [is_kept] and tips_for(site.leader).is_empty()
    tab.click("Use this order")
    expect on_course_with_zones(site.leader) == ["Log (Cut)", "Skull (Ramp)"]
  })
}

test "the date form says first that a listed find is given up, though the total is the same" {
  play(() => {
    site = on_march_10(16, 20)
    ids = add_finds(site, site.ramp, [("Tooth", 1), ("Skeleton", 5), ("Rib", 2), ("Jaw", 2)])
    list_finds(site.leader, [ids[1]])
    tab = site.manager.open_tab("/zones")
    tab.click("Edit Ramp")
    tab.type("Machines arrive", "2027-03-14")
    expect tab.texts(css("dialog .at-best p")) == [
      "At best, this would give up Skeleton, a must-save find. The crew could then save as many finds overall.",
    ]
    expect named_on(tab, "dialog") == (["Rib (Ramp)"], ["Skeleton (Ramp) Must-save"])

    tab.type("Machines arrive", "2027-03-15")
    expect named_on(tab, "dialog .at-best") == ([], ["Tooth (Ramp)"])
    expect named_on(tab, "dialog .as-ordered")
      == (["Rib (Ramp)", "Jaw (Ramp)"], ["Skeleton (Ramp) Must-save"])

    day = each(14, 15)
    tab.type("Machines arrive", "2027-03-{day}")
    tab.click("Save")
    expect zone_as_seen(site.manager, site.ramp).details.arrival == march(day)
  })
}

test "no delay is marked for a listed find that has been lifted" {
  play(() => {
    site = on_march_10(10, 20)
    list_finds(site.leader, [lift_jaw(site)])
    tab = site.leader.open_tab("/")
    expect shown_list(tab) == ["Jaw"] and tab.texts(css(".must-save .verdict")) == ["Lifted late"]
    expect tips_for(site.leader).is_empty()
    for days in 1..=21 {
      page = site.leader.send(Server.delays.explore(site.ramp, ExtraDays.of(days)))
      delay = page.delay else panic("it's ahead")
      expect page.rescuing.is_empty()
        and delay.impact.at_best.gained.is_empty()
        and delay.impact.as_ordered is none
    }
  })
}

test "a tip can rescue a listed find that the crew is on" {
  play(() => {
    site = on_march_10(12, 20)
    skull = add_find(site.leader, "Skull", site.ramp, 4)
    list_finds(site.leader, [skull])
    start_find(site.leader, skull, 10)
    expect tips_for(site.leader) == ["Ramp 2"]
    expect named_on(site.leader.open_tab("/"), ".tips") == (["Skull (Ramp) Must-save"], [])
  })
}
