// Every find, in a file for a spreadsheet program.
import csv
import server/backend { Now, User }
import ./access
import ./account
import ./outlook { Outlook, outlooks }
import ./state { Stage, State }
import ./survey { Survey }

pub data Spreadsheet { file_name: Text, text: Text }

// A spreadsheet program would change a name such as 007, so what people type is in `:words`.
table Column  | heading: Str      | format: csv.ColumnFormat {
  name        | "Find"            | :words
  kind        | "Kind"            | :general
  zone        | "Zone"            | :words
  arrival     | "Machines arrive" | :general
  days        | "Days"            | :general
  stage       | "Stage"           | :general
  first_day   | "First day"       | :general
  last_day    | "Last day"        | :general
  outlook     | "Outlook"         | :general
  rank        | "Must-save rank"  | :general
  recorded_by | "Recorded by"     | :words
  notes       | "Field notes"     | :words
}

// `notes` is empty for anyone who may not read them.
data Row { find: Outlook, rank: Int?, recorded_by: Text, notes: Text }

// Without this, Excel shows accents wrongly.
const byte_order_mark = "\u{feff}"

export query of_finds(user: User, db: State, now: Now) -> Spreadsheet {
  site = Survey(db, user, now)
  var sheet = csv.Writer.for_people(',', Column.all.map(column => column.format))
  sheet.write_row(Column.all.map(column => Text(column.heading)))
  for row in rows(site, db, user) { sheet.write_row(Column.all.map(column => cell(row, column))) }
  Spreadsheet { file_name: "finds-{site.today}.csv", text: byte_order_mark + sheet.take_text() }
}

// In the order that the finds were recorded.
fn rows(site: Survey, db: State, user: User) -> List<Row> {
  planned = Map.of(outlooks(site, site.queue()), find => (find.id, find))
  site.finds.map((id, saved) => Row {
    find: planned.get(id) else panic("every find has an outlook"),
    rank: site.must_save.find(id).map(place => place + 1),
    recorded_by: account.name_of(db, saved.recorded_by),
    notes: access.field_notes(db, user, id) else "",
  })
}

fn cell(row: Row, column: Column) -> Text {
  find = row.find
  match column {
    :name => find.name
    :kind => find.kind.label()
    :zone => find.zone
    :arrival => "{find.arrival}"
    :days => "{find.days}"
    :stage => stage_label(find.stage)
    :first_day => if find.work is some(work) { "{work.first}" } else { "" }
    :last_day => if find.work is some(work) { "{work.last}" } else { "" }
    :outlook => find.verdict.label()
    :rank => if row.rank is some(rank) { "{rank}" } else { "" }
    :recorded_by => row.recorded_by
    :notes => row.notes
  }
}

table stage_label(stage: Stage) -> Str {
  :waiting    => "Waiting"
  :started(_) => "Started"
  :lifted(_)  => "Lifted"
}
