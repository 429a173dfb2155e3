// The finds that must be saved, which everyone sees and the leader keeps.
import icons { Icon }
import text_search
import extra/sortable { Sortable }
import widgets/combobox
import ../../share/limits { max_listed }
import ../../src/finds
import ../../src/must_save
import ../../src/outlook { Outlook }
import ../../src/plan { ListedFind, Plan }
import ./find_parts { FindTitle, VerdictBadge }
import ./layout { FormDialog }
import ./order_chart { place }
import ./words

pub view MustSaveList(plan: Plan, may_change: Bool) {
  var is_adding = false

  // A row stays where it was dropped, until the server has replied.
  live rows = {
    var moved = copy plan.must_save
    for call in Server.must_save.move.pending {
      place(edit moved, call.args.id, call.args.before, it => it.find.id)
    }

    moved
  }

  <section class="must-save">
    <header>
      <hgroup>
        <h2>"Must-save list"</h2>
        <p>
          if @rows.is_empty() {
            "No find is listed, so the best order counts each as one."
          } else {
            "The higher a find is, the greater its claim on the crew."
            if may_change { " Drag one up or down." }
          }
        </p>
      </hgroup>
      if may_change and @rows.size < max_listed {
        <button on.click={@is_adding = true}><Icon name={icons.star}/>"Add a find"</button>
      } else if may_change {
        <small class="muted">"The list is full, at {max_listed} finds."</small>
      }
    </header>
    if may_change and not @rows.is_empty() {
      <Sortable
        class="ranked"
        label="Must-save list"
        items={@rows}
        id={it => it.find.id}
        name={it => it.find.name}
        on.move={Server.must_save.move(value.id, value.before)}
      >
        view row(listed) { <ListedRow listed={listed} may_take_off={true}/> }
      </Sortable>
    } else if not @rows.is_empty() {
      <ol class="ranked">
        for listed in @rows key listed.find.id {
          <li><ListedRow listed={listed} may_take_off={false}/></li>
        }
      </ol>
    }
  </section>
  if @is_adding { <AddDialog on.close={@is_adding = false}/> }
}

view ListedRow(listed: ListedFind, may_take_off: Bool) {
  find = listed.find

  <div class="listed">
    <FindTitle find={find}/>
    <div class="outlook">
      <VerdictBadge find={find}/>
      match listed.standing {
        some(:kept) => <small class="muted standing">"The best order saves it"</small>
        some(:gives_way) => <small class="danger standing">"Gives way to finds above it"</small>
        some(:hopeless) => <small class="danger standing">"No order can save it"</small>
        none => {}
      }
    </div>
    if may_take_off {
      <button
        class="ghost icon small take-off"
        aria-label="Take {find.name} off the list"
        on.click={await Server.must_save.remove(find.id)}
      >
        <Icon name={icons.x}/>
      </button>
    }
  </div>
}

// Finds may share a name, so one is picked from the rows, and not by what's typed.
view AddDialog(on.close) {
  var search = ""
  live list = Server.finds.list()
  live options = matching(@list?.finds else [], @search)

  <FormDialog title="Add to the must-save list" on.close={on.close()}>
    <div class="stack picker">
      <p class="muted">"The find that you pick goes last. No work and no date is moved."</p>
      <combobox.Combobox
        aria-label="Find"
        placeholder="Search by name or zone"
        autofocus
        mode={:always_open}
        text={@search}
        options={@options}
        no_options={if @list is none { "Loading…" } else { "No unlisted find matches." }}
        on.input={@search = value}
        on.pick={
          await Server.must_save.add(value.id)
          await on.close()
        }
      >
        view row(find) {
          <span>
            "{find.name} "
            <small class="muted">
              "{find.zone} · {words.days(find.days)} · {find.verdict.label()}"
            </small>
          </span>
        }
      </combobox.Combobox>
      <footer class="row end"><button on.click={on.close()}>"Cancel"</button></footer>
    </div>
  </FormDialog>
}

// The search's words may be in a find's name or its zone's.
fn matching(finds: [Outlook], search: Str) -> List<Outlook> {
  finds.filter(
    find => not find.is_listed and text_search.contains("{find.name} {find.zone}", search)
  )
}
