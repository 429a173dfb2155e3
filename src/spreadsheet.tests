import tasks
import test_tabs { BrowserTab, css }
import server/scenarios { TestClient, anonymous }
import ../share/labels { Kind }
import ./finds { FindDetails }
import ./main { play }
import ./state { FieldNotes, Name, WorkDays }
import ./testing/accounts { as_role, invited, joined, signed_in }
import ./testing/sites { Cutting, on_march_10 }
import ./testing/steps {
  add_find, change_find, finish_find, list_finds, move_date, set_time_zone, start_find,
}

with scenarios, test_tabs

const headings = "Find,Kind,Zone,Machines arrive,Days,Stage,First day,Last day,Outlook,Must-save rank,Recorded by,Field notes"

fn download(member: TestClient) -> Text { member.send(Server.spreadsheet.of_finds()).text }

fn cells_in(file: Str) -> List<List<Text>> { csv.rows(file, ',') }

// Each row's cells, with commas between them and no quotes.
fn lines_in(file: Str) -> List<Text> { cells_in(file).map(cells => cells.join(",")) }

fn record(
  noor: TestClient,
  name: Name,
  kind: Kind,
  zone_id: Str,
  days: WorkDays,
  notes: FieldNotes,
) -> Text {
  noor.send(Server.finds.add(FindDetails { name, kind, zone_id, days, notes }))
}

data FiveFinds { site: Cutting, noor: TestClient, skeleton: Text, fern: Text }

fn five_finds() -> FiveFinds {
  (site, (noor, _)) = (on_march_10(16, 10), invited("Noor", :paleontologist))
  rib = record(noor, "Rib", :bone, site.ramp, 2, "Grid E14")
  skull = record(noor, "Skull", :skull, site.ramp, 3, "Needs a jacket")
  skeleton = record(noor, "Skeleton", :bone, site.ramp, 5, "")
  fern = record(noor, "Fern", :plant, site.ramp, 2, "")
  _ = record(noor, "Clam", :shell, site.cut, 1, "")
  start_find(site.leader, rib, 7)
  finish_find(site.leader, rib, 8)
  start_find(site.leader, skull, 9)
  list_finds(site.leader, [skeleton, rib])
  FiveFinds { site, noor, skeleton, fern }
}

test "the file has a row for each find, in the order that they were recorded" {
  play(() => {
    file = five_finds().noor.send(Server.spreadsheet.of_finds())
    expect file.file_name == "finds-2027-03-10.csv"
    expect lines_in(file.text) == [
      headings,
      "Rib,Bones,Ramp,2027-03-16,2,Lifted,2027-03-07,2027-03-08,Saved,2,Noor,Grid E14",
      "Skull,Skull or teeth,Ramp,2027-03-16,3,Started,2027-03-09,2027-03-11,On course,,Noor,Needs a jacket",
      "Skeleton,Bones,Ramp,2027-03-16,5,Waiting,,,Too late,1,Noor,",
      "Fern,Plants,Ramp,2027-03-16,2,Waiting,2027-03-12,2027-03-13,On course,,Noor,",
      "Clam,Shells,Cut,2027-03-10,1,Waiting,,,Lost,,Noor,",
    ]
  })
}

test "work that has begun keeps its days, however late it ends" {
  play(() => {
    site = on_march_10(10, 20)
    jaw = add_find(site.leader, "Jaw", site.ramp, 5)
    start_find(site.leader, jaw, 8)
    expect lines_in(download(site.leader))[1]
      == "Jaw,Bones,Ramp,2027-03-10,5,Started,2027-03-08,2027-03-12,Too late,,leader,"

    finish_find(site.leader, jaw, 10)
    expect lines_in(download(site.leader))[1]
      == "Jaw,Bones,Ramp,2027-03-10,5,Lifted,2027-03-08,2027-03-10,Lifted late,,leader,"
  })
}

test "commas, quotes, line breaks and accents are intact, and formulas are made harmless" {
  play(() => {
    (site, (noor, _)) = (on_march_10(16, 20), invited("Noor", :paleontologist))
    _ = record(noor, `Jaw, "big"`, :bone, site.ramp, 1, "Ø 30 cm\nprès du fossé")
    _ = record(noor, "=1+1", :bone, site.ramp, 1, "@SUM(A1)")
    _ = record(noor, "007", :bone, site.ramp, 1, "Layers:\n- clay")
    file = download(noor)
    expect file.starts_with("\u{feff}Find,")
    expect cells_in(file).map(cells => cells.size) == [12, 12, 12, 12]
    expect cells_in(file)[1..].map(cells => (cells[0], cells[11])) == [
      (`Jaw, "big"`, "Ø 30 cm\nprès du fossé"),
      ("'=1+1", "'@SUM(A1)"),
      ("'007", "Layers:\n'- clay"),
    ]
  })
}

test "everyone with a role gets the file, and only the crew's has the field notes" {
  play(() => {
    (site, (noor, _)) = (on_march_10(16, 20), invited("Noor", :paleontologist))
    expect lines_in(download(noor)) == [headings]

    tooth = record(noor, "Tooth", :skull, site.ramp, 1, "")
    row = "Tooth,Skull or teeth,Ramp,2027-03-16,1,Waiting,2027-03-10,2027-03-10,On course,,Noor,"
    outsiders = [copy site.manager, as_role(:builder), signed_in("admin")]
    for member in outsiders { expect lines_in(download(member)) == [headings, row] }
    expect download(anonymous()) fails e and e.kind is :signed_out
    expect download(joined("mal")) fails e and e.kind is :forbidden

    change_find(noor, tooth, find => { find.notes = "Under the oak" })
    for member in outsiders { expect lines_in(download(member)) == [headings, row] }
    for member in [noor, site.leader] {
      expect lines_in(download(member)) == [headings, "{row}Under the oak"]
    }
  })
}

test "a download that meets a change of order has the plan from before it or from after it" {
  play(() => {
    FiveFinds { site, noor, skeleton, fern } = five_finds()
    move_date(site.manager, site.ramp, 17)
    before = download(noor)
    files = tasks.map_index(4, i => {
      if i == 1 { site.leader.send(Server.plan.move(fern, skeleton)) }
      download(noor)
    })

    after = download(noor)
    expect after != before and files[1] == after
    expect files.all(file => file == before or file == after)
  })
}

// ## Through the page

// Presses the button, and gives the name and the text of the one file that this saves.
fn press_download(tab: BrowserTab) -> (Text, Text) {
  earlier = tab.downloads().size
  tab.click("Download")
  [file] = tab.downloads()[earlier..] else panic("a press saves one file")
  (file.name, file.text())
}

test "the button saves the server's file, for each role and even if there are no finds" {
  play(() => {
    site = on_march_10(16, 20)
    if each(false, true) {
      _ = record(site.leader, `Jaw, "big"`, :bone, site.ramp, 1, "Ø\nprès")
    }

    members = [
      site.leader,
      site.manager,
      as_role(:paleontologist),
      as_role(:builder),
      signed_in("admin"),
    ]
    for i, member in members {
      tab = member.open_tab("/finds", browser: "computer {i}")
      expect press_download(tab) == ("finds-2027-03-10.csv", download(member))
    }
  })
}

// Each find's name, its first and last day, and its outlook.
fn plan_in(file: Str) -> List<Text> {
  cells_in(file)[1..].map(cells => "{cells[0]},{cells[6..9].join(",")}")
}

test "each download follows the plan and not the table, and leaves nothing in the log" {
  play(() => {
    FiveFinds { site, skeleton, fern, .. } = five_finds()
    log = site.leader.open_tab("/activity")
    earlier = log.texts(css(".sentence"))
    move_date(site.manager, site.ramp, 17)
    tab = site.leader.open_tab("/finds")
    tab.click("Filter by Zone")
    tab.click("Cut")
    tab.press("escape")
    expect tab.texts(css("tbody .row-link")) == ["Clam"]
    expect plan_in(press_download(tab).1) == [
      "Rib,2027-03-07,2027-03-08,Saved",
      "Skull,2027-03-09,2027-03-11,On course",
      "Skeleton,2027-03-12,2027-03-16,On course",
      "Fern,,,Too late",
      "Clam,,,Lost",
    ]

    site.leader.send(Server.plan.move(fern, skeleton))
    expect plan_in(press_download(tab).1) == [
      "Rib,2027-03-07,2027-03-08,Saved",
      "Skull,2027-03-09,2027-03-11,On course",
      "Skeleton,,,Too late",
      "Fern,2027-03-12,2027-03-13,On course",
      "Clam,,,Lost",
    ]

    log.reload()
    expect log.texts(css(".sentence"))[2..] == earlier
    expect log.texts(css(".sentence"))[..2] == [
      "leader moved Fern to place 1 in the order.",
      "manager moved the date for Ramp from Mar 16 to Mar 17.",
    ]
  })
}

test "the file is named for the site's date, and not for the server's" {
  play(() => {
    site = on_march_10(16, 20)
    set_time_zone(site.manager, "Pacific/Honolulu")  // It's not yet midnight there.
    expect press_download(site.leader.open_tab("/finds")).0 == "finds-2027-03-09.csv"
  })
}
