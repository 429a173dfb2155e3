// Every find, in a file for a spreadsheet program.
import csv
import server/backend { Now, User }
import ./access
import ./outlook { Outlook, is_true_to, outlooks }
import ./plan { Plan }
import ./site_settings { Site }
import ./state { Stage, State, UserName }
import ./survey { Survey }

pub data Spreadsheet { file_name: Text, text: Text }

// A spreadsheet program would change a name such as 007, so what people type is in `:words`.
table Column  | heading: Str      | format: csv.ColumnFormat {
  name        | "Find"            | :words
  kind        | "Kind"            | :general
  zone        | "Zone"            | :words
  arrival     | "Machines arrive" | :general
  days        | "Days"            | :general
  stage       | "Stage"           | :general
  first_day   | "First day"       | :general
  last_day    | "Last day"        | :general
  outlook     | "Outlook"         | :general
  rank        | "Must-save rank"  | :general
  recorded_by | "Recorded by"     | :words
  notes       | "Field notes"     | :words
}

// `notes` is empty for anyone who may not read them.
data Row { find: Outlook, rank: Int?, recorded_by: Text, notes: Text }

// Without this, Excel shows accents wrongly.
const byte_order_mark = "\u{feff}"

export query of_finds(user: User, db: State, now: Now) -> Spreadsheet {
  claim if succeeds { csv.is_formula_free(result.text[byte_order_mark.size..]) }
  claim if succeeds { result.text.starts_with(byte_order_mark) }

  site = Survey(db, user, now)
  names = db.names.all().to_map()
  notes = if access.allowed(user).has(:record_finds) { all_notes(site, db, user) } else { Map() }
  Spreadsheet { file_name: "finds-{site.today}.csv", text: file_text(site, names, notes) }
}

fn all_notes(site: Survey, db: State, user: User) -> Map<Text, Text> {
  Map.of(site.finds.keys(), id => (id, access.field_notes(db, user, id) else ""))
}

// `names` are by user id, and `notes` by the find's. This isn't given the saved data, so it can't
// show any other notes.
fn file_text(site: Survey, names: Map<Text, UserName>, notes: Map<Text, Text>) -> Text {
  var sheet = csv.Writer.for_people(',', Column.all.map(column => column.format))
  sheet.write_row(Column.all.map(column => Text(column.heading)))
  for find in in_recorded_order(site) {
    row = Row(find, site, names, notes)
    sheet.write_row(Column.all.map(column => cell(row, column)))
  }

  byte_order_mark + sheet.take_text()
}

// Every find once, with just the days and the verdict that the plan shows.
fn in_recorded_order(site: Survey) -> List<Outlook> {
  claim result.map(find => find.id) == site.finds.keys()
  claim every find in result { is_true_to(site, find) }
  claim every settings: Site {
    if Plan(site, settings) returns plan { has_all_that_plan_shows(result, plan) }
  }

  planned = outlooks(site, site.queue())
  by_id = Map.of(planned, find => (find.id, find))
  finds = site.finds.keys().map(id => by_id.get(id) else panic("every find has an outlook"))
  prove every find in planned { finds.has(find) }
  finds
}

spec fn has_all_that_plan_shows(finds: [Outlook], plan: Plan) -> Bool {
  (every find in plan.queue + plan.lost { finds.has(find) })
    and if plan.in_hand is some(find) { finds.has(find) }
}

fn Row.new(find: Outlook, site: Survey, names: Map<Text, UserName>, notes: Map<Text, Text>) -> Row {
  claim result.find == find and match result.rank {
    some(rank) => site.must_save.get(rank - 1) == find.id
    none => not site.must_save.has(find.id)
  }

  saved = site.finds.get(find.id) else panic("it came from this survey")
  Row {
    find,
    rank: site.must_save.find(find.id).map(place => place + 1),
    recorded_by: names.get(saved.recorded_by) else "",
    notes: notes.get(find.id) else "",
  }
}

fn cell(row: Row, column: Column) -> Text {
  find = row.find
  match column {
    :name => find.name
    :kind => find.kind.label()
    :zone => find.zone
    :arrival => "{find.arrival}"
    :days => "{find.days}"
    :stage => stage_label(find.stage)
    :first_day => if find.work is some(work) { "{work.first}" } else { "" }
    :last_day => if find.work is some(work) { "{work.last}" } else { "" }
    :outlook => find.verdict.label()
    :rank => if row.rank is some(rank) { "{rank}" } else { "" }
    :recorded_by => row.recorded_by
    :notes => row.notes
  }
}

table stage_label(stage: Stage) -> Str {
  :waiting    => "Waiting"
  :started(_) => "Started"
  :lifted(_)  => "Lifted"
}
