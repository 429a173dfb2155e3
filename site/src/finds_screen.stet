// Every find, in a table to search, filter and sort.
import browser
import fields
import icons { Icon }
import time { Date }
import extra/data_table { DataTable, FilterOption }
import ../../share/labels { Verdict }
import ../../src/account
import ../../src/finds
import ../../src/outlook { Outlook }
import ../../src/spreadsheet
import ./find_forms { NewFindDialog }
import ./find_parts { KindIcon, MustSaveMark, VerdictBadge }
import ./layout { Shell }
import ./words

data FindRow {
  id: Text,
  name: Text,
  zone: Text,
  days: Int,
  ends: Date?,
  arrival: Date,
  verdict: Verdict,
}

FindRow is fields.Fields

fn FindRow.new(find: Outlook) -> FindRow {
  Outlook { id, name, zone, days, arrival, verdict, .. } = find
  FindRow { id, name, zone, days, ends: find.work?.last, arrival, verdict }
}

view FindsScreen() at "/finds" in Shell {
  live me = await Server.account.me()
  live list = await Server.finds.list()
  var is_adding = false

  <title>"Finds"</title>
  <header>
    <hgroup><h1>"Finds"</h1><p>"Everything that has been found on the site."</p></hgroup>
    <div class="row">
      <button on.click={await download()}><Icon name={icons.download}/>"Download"</button>
      if @me.allowed.has(:record_finds) and not @list.zones.is_empty() {
        <button class="primary" on.click={@is_adding = true}>
          <Icon name={icons.plus}/>
          "Record a find"
        </button>
      }
    </div>
  </header>
  if @list.finds.is_empty() {
    <div class="empty">
      <Icon name={icons.bone}/>
      <h2>"No finds yet"</h2>
      <p>"Once the site has zones, the paleontologists record what they find in each."</p>
    </div>
  } else {
    <FindsTable all={@list.finds} today={@list.today}/>
  }
  if @is_adding {
    <NewFindDialog zones={@list.zones} on.close={@is_adding = false}/>
  }
}

fn download() {
  sheet = await Server.spreadsheet.of_finds()
  Files.download(File([sheet.text], sheet.file_name))
}

view FindsTable(all: List<Outlook>, today: Date) {
  live verdicts = Verdict.all.map(it => FilterOption { value: it.name, label: it.label() })
  live columns = [
    data_table.column("name", "Find", cell_class: "wrap"),
    data_table.column("zone", "Zone", filter: true, cell_class: "wrap"),
    data_table.column("days", "Days"),
    data_table.column("ends", "Work ends"),
    data_table.column("arrival", "Machines arrive"),
    data_table.column("verdict", "Outlook", options: @verdicts, cell_class: "card-top"),
  ]
  live table =
    data_table.table(all.map(it => FindRow(it)), row => row.id, @columns, default_sort: "ends")
  live by_id = Map.of(all, find => (find.id, find))

  <DataTable table={@table} label="Finds">
    view cell(row, field) {
      find = @by_id.get(row.id) else return
      match field {
        "name" => <span class="named">
          <KindIcon kind={find.kind}/>
          <a class="row-link" href="/finds/{row.id}">{row.name}</a>
          if find.is_listed { <MustSaveMark/> }
        </span>
        "ends" => if row.ends is some(day) { {words.date(day, today)} } else { "—" }
        "arrival" => "{words.date(row.arrival, today)}"
        "verdict" => <VerdictBadge find={find}/>
        else => "{@table.cell_text(row, field)}"
      }
    }
  </DataTable>
}
