// The paleontologists' forms, which record a find and correct one.
import editing { Draft }
import widgets/toasts
import ../../share/labels { Kind }
import ../../src/finds { FindDetails, FindRecord, ZoneChoice }
import ./layout { Field, FormButtons, FormDialog }

pub view NewFindDialog(zones: List<ZoneChoice>, on.close) {
  var draft = Draft<FindDetails>.blank().preset((edit new) => new.kind.set(:bone))

  <FormDialog title="New find" on.close={on.close()}>
    <form
      edits={edit @draft}
      key="new"
      on.submit={
        _ = await Server.finds.add(form)
        toasts.show("The find has been recorded.", kind: :success)
        on.close()
      }
    >
      <FindFields draft={edit @draft} zones={zones}/>
      <FormButtons submit="Record" on.cancel={on.close()}/>
    </form>
  </FormDialog>
}

pub view FindEditor(record: FindRecord, zones: List<ZoneChoice>, is_started: Bool, on.close) {
  var draft = Draft.of(record.details)

  <FormDialog title="Edit find" on.close={on.close()}>
    <form
      edits={edit @draft}
      key={record.id}
      on.submit={
        await Server.finds.update(record.id, form)
        on.close()
      }
    >
      <FindFields draft={edit @draft} zones={zones}/>
      if is_started {
        <p class="muted">"Count all of its working days, including those already done."</p>
      }
      <FormButtons submit="Save" on.cancel={on.close()}/>
    </form>
  </FormDialog>
}

view FindFields(edit draft: Draft<FindDetails>, zones: List<ZoneChoice>) {
  <Field label="Name" value={edit @draft.name} required autofocus autocomplete="off"/>
  <div>
    <label>
      "Zone"
      <select value={edit @draft.zone_id} required>
        <option value="">"Choose a zone"</option>
        for zone in zones { <option value={zone.id}>{zone.name}</option> }
      </select>
    </label>
  </div>
  <div class="columns" style.--column-width="10rem">
    <div>
      <label>
        "Kind"
        <select value={edit @draft.kind}>
          for kind in Kind.all key kind { <option value={kind}>{kind.label()}</option> }
        </select>
      </label>
    </div>
    <Field label="Working days to lift" inputmode="numeric" value={edit @draft.days} required/>
  </div>
  <div>
    <label>
      "Field notes"
      <textarea
        rows="3"
        value={edit @draft.notes}
        placeholder="Where it lies, and what it will need"
      ></textarea>
    </label>
    <small class="muted">"Only the paleontologists and their leader can read these."</small>
  </div>
}
