// Scenes run the real main on a simulated network, disk and clock. Each feature has its own.
import test_tabs { css }
import server/scenarios { TestClient }
import ../share/labels { Kind }
import ./finds { FindDetails }
import ./must_save { list_finds }
import ./state { Name, WorkDays }
import ./testing/accounts { invited }
import ./testing/days { pass_days }
import ./work { finish_find, start_find }
import ./zones { add_zone }

// Starts the server and runs a scene. Put any settings that the server needs here, as in "LIMIT=5".
pub fn play(scene: fn()) {
  settings: [Str] = [
    "ADMIN_EMAIL=admin@example.com",
    "ADMIN_PASSWORD=a-password",
    "SMTP={scenarios.mail_relay_address("smtp")}",
    "MAIL_FROM=app@example.com",
    "SITE_URL=https://app.example",
  ]

  scenarios.run(main, settings: settings, scene)
}

pub data Team { manager: TestClient, leader: TestClient, paleontologist: TestClient }

// Each has the place of its zone in `busy_site`'s list.
const busy_finds: List<(Name, Kind, Int, WorkDays)> = [
  ("Ammonite bed", :shell, 0, 2),
  ("Crinoid slab", :other, 0, 3),
  ("Ichthyosaur skull", :skull, 1, 4),
  ("Plesiosaur paddle and shoulder girdle", :bone, 2, 6),
  ("Dapedium", :fish, 1, 2),
  ("Cycad fronds", :plant, 2, 2),
  ("Dragonfly wing", :insect, 1, 1),
  ("Theropod trackway", :track, 3, 5),
  ("Belemnite cluster", :shell, 2, 1),
  ("Pliosaur vertebrae", :bone, 4, 4),
  ("Driftwood log", :plant, 3, 3),
]

// A site on its fourth day, with one find saved, one lost, one under way and four listed. It suits
// screenshots.
pub fn busy_site() -> Team {
  (manager, _) = invited("Marta", :manager)
  ((leader, _), (paleontologist, _)) = (invited("Idris", :leader), invited("Noor", :paleontologist))
  zones = [
    add_zone(manager, "Haul road", 4),
    add_zone(manager, "East footings", 11),
    add_zone(manager, "Culvert trench", 19),
    add_zone(manager, "Car park", 25),
    add_zone(manager, "Balancing pond", 31),
  ]

  notes = "Grid E14, 1.2 m down in the blue clay. Needs a plaster jacket before it dries out."
  ids = busy_finds.map(((name, kind, zone, days)) => {
    paleontologist.send(Server.finds.add(FindDetails {
      name,
      kind,
      zone_id: zones[zone],
      days,
      notes,
    }))
  })

  pass_days(3)
  start_find(leader, ids[0], 1)
  finish_find(paleontologist, ids[0], 2)
  start_find(leader, ids[2], 3)
  list_finds(leader, [ids[3], ids[2], ids[7], ids[1]])
  Team { manager, leader, paleontologist }
}

// The links to follow, in turn, to see each screen of the busy site.
const screens: [Str] = [
  "Finds", "Ichthyosaur skull", "Zones", "Car park", "Requests", "Activity", "Plan",
]

test "every screen of a busy site fits a phone and a tablet" with scenarios, test_tabs {
  set_time_limit(120s)
  play(() => {
    tab = busy_site().leader.open_tab("/")
    tab.resize(each(390, 820), 800)
    for screen in screens {
      tab.click(screen)
      expect not tab.overflows_horizontally(css("html"))
    }
  })
}

// The chart's mark for the machines is let off, since its row links to a screen with that date.
test "no screen has anything that only shows on hover" with scenarios, test_tabs {
  play(() => {
    tab = busy_site().leader.open_tab("/")
    for screen in screens {
      tab.click(screen)
      expect tab.texts(css("main [title]")).size == tab.texts(css(".machines [title]")).size
    }
  })
}

test "no screen breaks, whatever is pressed or typed" with scenarios, test_tabs {
  set_time_limit(120s)
  play(() => {
    team = busy_site()
    member = if each(true, false) { team.leader } else { team.manager }
    member.open_tab(each("/", "/zones")).run_random_steps(60)
  })
}
