// Scenes run the real main on a simulated network, disk and clock. Each feature has its own.
import test_tabs { css }
import server/scenarios
import ./testing/sites { busy_site }

// Starts the server and runs a scene. Put any settings that the server needs here, as in "LIMIT=5".
pub fn play(scene: fn()) {
  settings: [Str] = [
    "ADMIN_EMAIL=admin@example.com",
    "ADMIN_PASSWORD=a-password",
    "SMTP={scenarios.mail_relay_address("smtp")}",
    "MAIL_FROM=app@example.com",
    "SITE_URL=https://app.example",
  ]

  scenarios.run(main, settings: settings, scene)
}

// The links to follow, in turn, to see each screen of the busy site.
const screens: [Str] = [
  "Finds", "Ichthyosaur skull", "Zones", "Car park", "Requests", "Activity", "Plan",
]

test "every screen of a busy site fits a phone and a tablet" with scenarios, test_tabs {
  set_time_limit(120s)
  play(() => {
    tab = busy_site().leader.open_tab("/")
    tab.resize(each(390, 820), 800)
    for screen in screens {
      tab.click(screen)
      expect not tab.overflows_horizontally(css("html"))
    }
  })
}

// The chart's mark for the machines is let off, since its row links to a screen with that date.
test "no screen has anything that only shows on hover" with scenarios, test_tabs {
  play(() => {
    tab = busy_site().leader.open_tab("/")
    for screen in screens {
      tab.click(screen)
      expect tab.texts(css("main [title]")).size == tab.texts(css(".machines [title]")).size
    }
  })
}

test "no screen breaks, whatever is pressed or typed" with scenarios, test_tabs {
  set_time_limit(120s)
  play(() => {
    team = busy_site()
    member = if each(true, false) { team.leader } else { team.manager }
    member.open_tab(each("/", "/zones")).run_random_steps(60)
  })
}
