// Follows the example in README.md, in one tab, on each day of the week.
import test_tabs { BrowserTab, css, open_tab }
import server/scenarios { checkpoint }
import ./main { play }
import ./testing/accounts { mailed_code, sign_in_by_form }
import ./testing/days { march, pass_days }
import ./testing/screens { named_on, shown_order, shown_tally, shown_verdicts }

fn switch_to(tab: BrowserTab, name: Str) {
  tab.click("Your account")
  tab.click("Sign out")
  sign_in_by_form(tab, name, "a-password")
}

// Gives the link that's mailed to them.
fn invite(tab: BrowserTab, name: Str, role: Str) -> Text {
  since = checkpoint()
  tab.click("Invite someone")
  tab.type("Their name", name)
  tab.type("Their email", "{name.lower_ascii()}@example.com")
  tab.type("Their role", role)
  tab.click("Invite")
  "/reset#{mailed_code(name, since)}"
}

test "the example in README.md goes as it says, whatever the day" with scenarios, test_tabs {
  set_time_limit(120s)
  play(() => {
    today = each(1..=7)
    pass_days(today - 1)

    tab = open_tab("/")
    sign_in_by_form(tab, "admin", "a-password")
    expect tab.is_visible("Begin with the zones")
    tab.click("Invite the manager and the crew")
    for link in [
      invite(tab, "Marta", "Construction manager"),
      invite(tab, "Idris", "Crew leader"),
    ] {
      tab.visit(link)
      tab.type("Password", "a-password")
      tab.click("Set password")
      tab.click("Sign in with it")
    }

    sign_in_by_form(tab, "marta", "a-password")
    tab.click("Zones")
    tab.click("Add a zone")
    tab.type("Name", "Pit")
    tab.type("Machines arrive", "{march(today + 4)}")
    tab.click("Add")
    expect tab.is_visible("In 4 days")

    switch_to(tab, "idris")
    tab.click("Your account")
    tab.click(css("[role=menuitem]", text: "Site and calendar"))
    tab.click("Saturday")
    tab.click("Sunday")
    tab.click("Save the week")
    tab.click("Finds")
    for (name, days) in [("Skull", 3), ("Fern", 2), ("Jaw", 2)] {
      tab.click("Record a find")
      tab.type("Name", name)
      tab.type("Zone", "Pit")
      tab.type("Working days to lift", "{days}")
      tab.click("Record")
    }

    tab.click("Plan")
    expect shown_tally(tab) == "0 1 2 0" and shown_order(tab) == ["Skull", "Fern", "Jaw"]
    expect shown_verdicts(tab) == ["1 day to spare", "1 day too late", "1 day too late"]
    expect tab.is_visible("Another order saves 1 more find")
    expect named_on(tab, ".suggestion") == (["Fern (Pit)", "Jaw (Pit)"], ["Skull (Pit)"])
    tab.click("Use this order")
    expect shown_tally(tab) == "0 2 1 0" and shown_order(tab) == ["Fern", "Jaw", "Skull"]
    expect shown_verdicts(tab)[2] == "Too late to start"

    expect tab.is_visible("A delay would save more")
    tab.click("Pit, 3 days later")
    expect tab.is_visible("3 more days would save 1 more find")
    expect named_on(tab, ".delay") == (["Skull (Pit)"], [])
    tab.click("Ask for 3 more days")
    expect tab.address() == "/requests"

    switch_to(tab, "marta")
    tab.click("The crew leader is waiting for your answer.")
    tab.click("Grant…")
    tab.click("Move the date")
    expect tab.is_visible("Granted 3 days, to Mar {today + 7}")
    tab.click("Plan")
    expect shown_tally(tab) == "0 3 0 0" and shown_verdicts(tab)[2] == "No days to spare"
    expect tab.is_visible("Next for the crew: Fern")
  })
}
