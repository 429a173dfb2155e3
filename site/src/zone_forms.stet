// The manager's forms, which add a zone and change one.
import editing { Draft }
import ../../src/zones { ShownZone }
import ./layout { Field, FormButtons, FormDialog }

pub view NewZoneDialog(on.close) {
  <FormDialog title="New zone" on.close={on.close()}>
    <form
      on.submit={
        _ = await Server.zones.add(form)
        on.close()
      }
    >
      <Field label="Name" name="name" required autofocus autocomplete="off"/>
      <Field label="Machines arrive" name="arrival" type="date" required/>
      <p class="muted">"Work on a find has to end by the day before."</p>
      <FormButtons submit="Add" on.cancel={on.close()}/>
    </form>
  </FormDialog>
}

pub view ZoneEditor(zone: ShownZone, on.close) {
  var draft = Draft.of(zone.details)

  <FormDialog title="Edit zone" on.close={on.close()}>
    <form
      edits={edit @draft}
      key={zone.id}
      on.submit={
        await Server.zones.update(zone.id, form)
        on.close()
      }
    >
      <Field label="Name" value={edit @draft.name} required/>
      <Field label="Machines arrive" type="date" value={edit @draft.arrival} required autofocus/>
      <FormButtons submit="Save" on.cancel={on.close()}/>
    </form>
  </FormDialog>
}
