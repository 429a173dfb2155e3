// The crew's work from top to bottom, with the chart beside it.
import extra/sortable { Sortable }
import ../../src/offers { Offer }
import ../../src/outlook { Outlook }
import ../../src/plan { Plan }
import ./find_parts { FindTitle, VerdictBadge }
import ./timeline { Axis, Legend, Scale, Track }
import ./words

pub view OrderChart(plan: Plan, may_reorder: Bool, preview: Offer?) {
  live is_previewing = preview is not none
  live started: List<Outlook> = if plan.in_hand is some(find) { [find] } else { [] }
  live is_sortable = may_reorder and not @is_previewing
  live queue = preview?.queue else plan.queue
  live scale = Scale(plan.today, @started + @queue, plan.rest_days)

  <section class="chart" class.previewing={@is_previewing} class.with-handles={@is_sortable}>
    <header>
      <h2>
        match preview?.terms.choice {
          some(:best) => "Suggested order"
          some(:second) => "Second choice"
          none => "Order of work"
        }
      </h2>
      <Legend/>
    </header>
    <div class="heading">
      <small class="muted">
        if @is_previewing {
          "A preview. The crew isn't following this."
        } else if may_reorder {
          "Drag a find to change its place."
        }
      </small>
      <Axis scale={@scale}/>
    </div>
    for find in @started {
      <div class="in-hand">
        <WorkRow find={find} scale={@scale}/>
      </div>
    }
    if @is_sortable {
      <SortableQueue queue={plan.queue} scale={@scale}/>
    } else {
      <ol class="queue">
        for find in @queue {
          <li><WorkRow find={find} scale={@scale}/></li>
        }
      </ol>
    }
  </section>
}

view SortableQueue(queue: List<Outlook>, scale: Scale) {
  // A row stays where it was dropped, and gets its new dates when the server has replied.
  live rows = {
    var moved = copy queue
    for call in Server.plan.move.pending {
      place(edit moved, call.args.id, call.args.before, find => find.id)
    }

    moved
  }

  <Sortable
    class="queue"
    label="Order of work"
    items={@rows}
    id={find => find.id}
    name={find => find.name}
    on.move={Server.plan.move(value.id, value.before)}
  >
    view row(find) { <WorkRow find={find} scale={scale}/> }
  </Sortable>
}

pub fn place<T>(edit rows: List<T>, id: Str, before: Text?, id_of: fn(T) -> Text) {
  from = rows.find_where(row => id_of(row) == id) else return
  row = rows.remove(from)
  rows.insert(rows.find_where(other => id_of(other) == before) else rows.size, row)
}

view WorkRow(find: Outlook, scale: Scale) {
  <div class="work">
    <FindTitle find={find}/>
    <div class="when">
      <VerdictBadge find={find}/>
      <small class="dates">{words.dates(find.work, scale.today)}</small>
    </div>
    <Track find={find} scale={scale}/>
  </div>
}
