// One find.
import calls
import icons { Icon }
import locale
import router
import time { Date }
import widgets/dialog
import ../../src/account
import ../../src/finds { FindRecord, ZoneChoice }
import ../../src/must_save
import ../../src/outlook { Outlook }
import ../../src/state { Stage }
import ./find_forms { FindEditor }
import ./find_parts { KindIcon, MustSaveMark, VerdictBadge }
import ./layout { Shell }
import ./words
import ./work_buttons { WorkButtons }

view FindScreen(id: Text) at "/finds/{id}" in Shell {
  live page = await Server.finds.one(id)
  live me = await Server.account.me()
  live find = @page.find

  <title>{@find.name}</title>
  <header>
    <hgroup>
      <h1 class="row">
        <KindIcon kind={@find.kind}/>{@find.name}
        if @find.is_listed { " " <MustSaveMark/> }
      </h1>
      <p>"Recorded by {@page.recorded_by} on {locale.moment_date(@page.recorded_at)}"</p>
    </hgroup>
    if @page.record is some(record) {
      <div class="row">
        <WorkButtons
          key={@find.id}
          find={@find}
          today={@page.today}
          me={@me}
          is_crew_free={@page.is_crew_free}
        />
        if @me.allowed.has(:lead_crew) { <ListButton find={@find}/> }
        <RecordButtons record={record} zones={@page.zones} stage={@find.stage}/>
      </div>
    }
  </header>
  <Facts find={@find} today={@page.today}/>
  if @page.record is some(record) {
    <section>
      <h2>"Field notes"</h2>
      <p class="notes">
        if record.details.notes.is_blank() { "There are none yet." } else { {record.details.notes} }
      </p>
      <small class="row muted"><Icon name={icons.lock}/>"Only the crew can read these."</small>
    </section>
  }
}

view Facts(find: Outlook, today: Date) {
  <dl class="stats">
    <div>
      <dt>"Outlook"</dt>
      <dd>{find.verdict.label()}</dd>
      if find.verdict is :in_time | :too_late { <dd><VerdictBadge find={find}/></dd> }
    </div>
    <div>
      <dt>
        match find.stage {
          :waiting => "Work, as planned"
          :started(_) => "Work, under way"
          :lifted(_) => "Work, as done"
        }
      </dt>
      <dd>
        if find.work is none { "None" } else { {words.dates(find.work, today)} }
      </dd>
      <dd>"Estimated at {words.days(find.days)}"</dd>
    </div>
    <div>
      <dt>"Machines reach {find.zone}"</dt>
      <dd>{words.weekday_and_date(find.arrival, today)}</dd>
      <dd>{words.countdown(find.arrival, today)}</dd>
    </div>
  </dl>
}

view ListButton(find: Outlook) {
  if find.is_listed {
    <button on.click={await Server.must_save.remove(find.id)}>"Take off the must-save list"</button>
  } else {
    <button on.click={await Server.must_save.add(find.id)}>
      <Icon name={icons.star}/>"Add to the must-save list"
    </button>
  }
}

view RecordButtons(record: FindRecord, zones: List<ZoneChoice>, stage: Stage) {
  live decision = calls.deciding_on(record)
  var is_editing = false

  fn remove() {
    question = "Remove {record.details.name}?"
    detail = "Its field notes go too. This can't be undone."
    if await dialog.confirm(question, detail, accept: "Remove it", is_destructive: true) {
      await Server.finds.remove(@decision.seen)
      router.replace("/finds")
    }
  }

  <button on.click={@is_editing = true}><Icon name={icons.pencil}/>"Edit"</button>
  if stage is :waiting {
    <button class="ghost" on.click={await remove()}>"Remove"</button>
  }
  if @is_editing {
    <FindEditor
      record={record}
      zones={zones}
      is_started={stage is :started(_)}
      on.close={@is_editing = false}
    />
  }
}
