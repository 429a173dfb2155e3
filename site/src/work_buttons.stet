// The buttons that start work on a find, finish it, put it back and enter its days, and what each
// asks. work_presses.stet says when a press is stopped.
import icons { Icon }
import time { Date }
import ../../src/account { Me }
import ../../src/outlook { Outlook }
import ../../src/state { WorkDays }
import ../../src/work
import ./layout { Field, FormButtons, FormDialog }
import ./words
import ./work_presses { DayField, presses, watched_figures }

table Step    | submit: Str {
  start       | "Start"
  finish      | "Save"
  put_back    | "Put it back"
  record_lift | "Save"
}

// `on.toggle` hears whether a form is now open.
pub view WorkButtons(find: Outlook, today: Date, me: Me, is_crew_free: Bool, on.toggle: Bool) {
  live figures = watched_figures(find)
  live is_leader = me.allowed.has(:lead_crew)
  var asking: Step? = none

  fn ask(step: Step?) {
    @asking = step
    on.toggle(step is not none)
  }

  match find.stage {
    :waiting => if @is_leader {
      if is_crew_free {
        <button on.click={ask(:start)}><Icon name={icons.pickaxe}/>"Start work"</button>
      }
      <button class="ghost" on.click={ask(:record_lift)}>"Record a lift"</button>
    }
    :started(_) => {
      if me.allowed.has(:record_finds) {
        <button on.click={ask(:finish)}><Icon name={icons.check}/>"Mark as lifted"</button>
      }
      if @is_leader {
        <button class="ghost" on.click={ask(:put_back)}>"Stop work"</button>
      }
    }
    :lifted(_) => if @is_leader {
      <button class="ghost" on.click={ask(:record_lift)}>"Correct its days"</button>
      <button class="ghost" on.click={ask(:put_back)}>"Reopen"</button>
    }
  }
  if @asking is some(step) {
    <WorkForm
      key={step}
      step={step}
      find={find}
      today={today}
      figures={@figures}
      on.close={ask(none)}
    />
  }
}

view WorkForm(step: Step, find: Outlook, today: Date, figures: watched_figures, on.close) {
  live press = presses(figures, today)

  fn start(day: Date) {
    await @press.send((seen, known) => await Server.work.start(seen, known, day))
  }

  fn finish(day: Date) {
    await @press.send((seen, known) => await Server.work.finish(seen, known, day))
  }

  fn put_back(days: WorkDays) {
    await @press.send((seen, known) => await Server.work.put_back(seen, known, days))
  }

  fn record_lift(first: Date, last: Date) {
    await @press.send((seen, known) => await Server.work.record_lift(seen, known, first, last))
  }

  <FormDialog title={title(step, words.find_name(find))} on.close={on.close()}>
    // allow(unchecked-edit): `presses` sends it with what was seen.
    <form
      on.submit={
        match step {
          :start => await start(form)
          :finish => await finish(form)
          :put_back => await put_back(form)
          :record_lift => await record_lift(form)
        }
        on.close()
      }
    >
      <Questions step={step} find={find} today={today}/>
      <FormButtons submit={step.submit} on.cancel={on.close()}/>
    </form>
  </FormDialog>
}

fn title(step: Step, name: Str) -> Text {
  match step {
    :start => "Start on {name}"
    :finish => "{name} is lifted"
    :put_back => "Put {name} back in the order"
    :record_lift => "When {name} was lifted"
  }
}

view Questions(step: Step, find: Outlook, today: Date) {
  match step {
    :start => {
      <DayField label="First day of work" name="day" opens_with={today}/>
      <p class="muted">
        "From then on it stays at the top of every order, until it's lifted or you stop it."
      </p>
    }
    :finish => {
      <DayField label="Last day of work" name="day" opens_with={today}/>
      <p class="muted">"It counts as saved if that's before the machines reach {find.zone}."</p>
    }
    :put_back => {
      <Field
        label="Working days still needed"
        name="days"
        inputmode="numeric"
        value={find.days}
        required
      />
      <p class="muted">"Its whole estimate is {words.days(find.days)}."</p>
    }
    :record_lift => {
      recorded = if find.stage is :lifted(dates) { some(dates) } else { none }
      <DayField label="First day of work" name="first" opens_with={recorded?.first}/>
      <DayField label="Last day of work" name="last" opens_with={recorded?.last}/>
      <p class="muted">
        if recorded is some(dates) { "It's recorded as {words.dates(dates, today)}. " }
        "It counts as saved if its last day is before the machines reach {find.zone}."
      </p>
    }
  }
}
