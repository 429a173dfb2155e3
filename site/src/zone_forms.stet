// The manager's forms and buttons, which add a zone, change one and remove one.
import calls
import editing { Draft }
import icons { Icon }
import widgets/dialog
import ../../src/delays
import ../../src/zones { ShownZone }
import ./impact_parts { DateImpact }
import ./layout { Field, FormButtons, FormDialog }

pub view NewZoneDialog(on.close) {
  <FormDialog title="New zone" on.close={on.close()}>
    <form
      on.submit={
        _ = await Server.zones.add(form)
        on.close()
      }
    >
      <Field label="Name" name="name" required autofocus autocomplete="off"/>
      <Field label="Machines arrive" name="arrival" type="date" required/>
      <p class="muted">"Work on a find has to end by the day before."</p>
      <FormButtons submit="Add" on.cancel={on.close()}/>
    </form>
  </FormDialog>
}

pub view ZoneButtons(zone: ShownZone, may_remove: Bool) {
  live name = zone.details.name
  live decision = calls.deciding_on(zone)
  var is_editing = false

  <div class="row end">
    <button class="small" aria-label="Edit {@name}" on.click={@is_editing = true}>"Edit"</button>
    if may_remove {
      <button
        class="ghost icon small"
        aria-label="Remove {@name}"
        on.click={
          if await dialog.confirm("Remove {@name}?", accept: "Remove", is_destructive: true) {
            await Server.zones.remove(@decision.seen)
          }
        }
      >
        <Icon name={icons.trash}/>
      </button>
    }
  </div>
  if @is_editing { <ZoneEditor zone={zone} on.close={@is_editing = false}/> }
}

view ZoneEditor(zone: ShownZone, on.close) {
  var draft = Draft.of(zone.details)
  live impact = Server.delays.impact(zone.id, @draft.arrival.value())

  <FormDialog title="Edit zone" on.close={on.close()}>
    <form
      edits={edit @draft}
      key={zone.id}
      on.submit={
        await Server.zones.update(zone.id, form)
        on.close()
      }
    >
      <Field label="Name" value={edit @draft.name} required/>
      <Field label="Machines arrive" type="date" value={edit @draft.arrival} required autofocus/>
      if zone.has_request {
        <p class="alert warning">
          "A new date closes the leader's request for this zone, unanswered."
        </p>
      }
      if @impact is some(some(impact)) and @draft.arrival.value() != zone.details.arrival {
        <DateImpact impact={impact}/>
      }
      <FormButtons submit="Save" on.cancel={on.close()}/>
    </form>
  </FormDialog>
}
