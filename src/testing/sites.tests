// The sites that scenes begin with.
import server/scenarios { TestClient }
import ../../share/labels { Kind }
import ../finds { FindDetails }
import ../state { Name, WorkDays }
import ./accounts { as_role, invited }
import ./days { pass_days }
import ./steps { add_find, add_zone, finish_find, list_finds, set_week, start_find }

// Today is Monday the 1st. The pit has 4 working days left, and the ramp has 7.
//
//     Skull  pit   4 days  1st to 4th    in time, with none to spare
//     Fern   pit   2 days                too late to start
//     Jaw    pit   2 days                too late to start
//     Fish   ramp  3 days  5th to 9th    in time, with none to spare
//
// The best order gives up the skull for the other three.
pub data Dig {
  manager: TestClient,
  leader: TestClient,
  pit: Text,
  ramp: Text,
  skull: Text,
  fern: Text,
  jaw: Text,
  fish: Text,
}

pub fn small_dig() -> Dig {
  (manager, leader) = (as_role(:manager), as_role(:leader))
  (pit, ramp) = (add_zone(manager, "Pit", 5), add_zone(manager, "Ramp", 10))
  (skull, fern) = (add_find(leader, "Skull", pit, 4), add_find(leader, "Fern", pit, 2))
  (jaw, fish) = (add_find(leader, "Jaw", pit, 2), add_find(leader, "Fish", ramp, 3))
  Dig { manager, leader, pit, ramp, skull, fern, jaw, fish }
}

// A site with two zones and no finds yet, whose crew has always worked seven days a week.
pub data Cutting { manager: TestClient, leader: TestClient, ramp: Text, cut: Text }

// Takes each zone's date, as a day of March.
pub fn on_march_10(ramp: Int, cut: Int) -> Cutting {
  (manager, leader) = (as_role(:manager), as_role(:leader))
  set_week(leader, [1, 2, 3, 4, 5, 6, 7])
  (ramp_id, cut_id) = (add_zone(manager, "Ramp", ramp), add_zone(manager, "Cut", cut))
  pass_days(9)
  Cutting { manager, leader, ramp: ramp_id, cut: cut_id }
}

// Records finds in one zone, in this order, and gives their ids.
pub fn add_finds(site: Cutting, zone_id: Str, finds: [(Name, WorkDays)]) -> List<Text> {
  finds.map(((name, days)) => add_find(site.leader, name, zone_id, days))
}

// The ramp has four days left, so no order can save the skeleton, whose id is given too.
pub fn skeleton_a_day_short() -> (Cutting, Text) {
  site = on_march_10(14, 20)
  ids = add_finds(site, site.ramp, [("Rib", 2), ("Jaw", 2), ("Skeleton", 5)])
  (site, ids[2])
}

pub data Team { manager: TestClient, leader: TestClient, paleontologist: TestClient }

// Each has the place of its zone in `busy_site`'s list.
const busy_finds: List<(Name, Kind, Int, WorkDays)> = [
  ("Ammonite bed", :shell, 0, 2),
  ("Crinoid slab", :other, 0, 3),
  ("Ichthyosaur skull", :skull, 1, 4),
  ("Plesiosaur paddle and shoulder girdle", :bone, 2, 6),
  ("Dapedium", :fish, 1, 2),
  ("Cycad fronds", :plant, 2, 2),
  ("Dragonfly wing", :insect, 1, 1),
  ("Theropod trackway", :track, 3, 5),
  ("Belemnite cluster", :shell, 2, 1),
  ("Pliosaur vertebrae", :bone, 4, 4),
  ("Driftwood log", :plant, 3, 3),
]

// A site on its fourth day, with one find saved, one lost, one under way and four listed. It suits
// screenshots.
pub fn busy_site() -> Team {
  (manager, _) = invited("Marta", :manager)
  ((leader, _), (paleontologist, _)) = (invited("Idris", :leader), invited("Noor", :paleontologist))
  zones = [
    add_zone(manager, "Haul road", 4),
    add_zone(manager, "East footings", 11),
    add_zone(manager, "Culvert trench", 19),
    add_zone(manager, "Car park", 25),
    add_zone(manager, "Balancing pond", 31),
  ]

  notes = "Grid E14, 1.2 m down in the blue clay. Needs a plaster jacket before it dries out."
  ids = busy_finds.map(((name, kind, zone, days)) => {
    paleontologist.send(Server.finds.add(FindDetails {
      name,
      kind,
      zone_id: zones[zone],
      days,
      notes,
    }))
  })

  pass_days(3)
  start_find(leader, ids[0], 1)
  finish_find(paleontologist, ids[0], 2)
  start_find(leader, ids[2], 3)
  list_finds(leader, [ids[3], ids[2], ids[7], ids[1]])
  Team { manager, leader, paleontologist }
}
