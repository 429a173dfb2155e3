// The buttons that start work on a find, finish it, put it back and enter its days, and what each
// asks.
import calls { CallError, Seen }
import icons { Icon }
import time { Date }
import ../../src/account { Me }
import ../../src/outlook { Outlook }
import ../../src/site_settings
import ../../src/state { WorkDays }
import ../../src/work { Progress }
import ./layout { Field, FormButtons, FormDialog }
import ./words

type Step = start | finish | put_back | record_lift

// `on.toggle` hears whether a form is now open.
pub view WorkButtons(find: Outlook, today: Date, me: Me, is_crew_free: Bool, on.toggle: Bool) {
  live decision = calls.deciding_on(Progress {
    id: find.id,
    zone_id: find.zone_id,
    arrival: find.arrival,
    days: find.days,
    stage: find.stage,
  })

  live is_leader = me.allowed.has(:lead_crew)
  var asking: Step? = none

  fn ask(step: Step?) {
    @asking = step
    on.toggle(step is not none)
  }

  match find.stage {
    :waiting => if @is_leader {
      if is_crew_free {
        <button on.click={ask(:start)}><Icon name={icons.pickaxe}/>"Start work"</button>
      }
      <button class="ghost" on.click={ask(:record_lift)}>"Record a lift"</button>
    }
    :started(_) => {
      if me.allowed.has(:record_finds) {
        <button on.click={ask(:finish)}><Icon name={icons.check}/>"Mark as lifted"</button>
      }
      if @is_leader {
        <button class="ghost" on.click={ask(:put_back)}>"Stop work"</button>
      }
    }
    :lifted(_) => if @is_leader {
      <button class="ghost" on.click={ask(:record_lift)}>"Correct its days"</button>
      <button class="ghost" on.click={ask(:put_back)}>"Reopen"</button>
    }
  }
  match @asking {
    some(:start) => <StartDialog
      find={find}
      today={today}
      seen={@decision.seen}
      on.close={ask(none)}
    />
    some(:finish) => <FinishDialog
      find={find}
      today={today}
      seen={@decision.seen}
      on.close={ask(none)}
    />
    some(:put_back) => <PutBackDialog
      find={find}
      today={today}
      seen={@decision.seen}
      on.close={ask(none)}
    />
    some(:record_lift) => <LiftDialog
      find={find}
      today={today}
      seen={@decision.seen}
      on.close={ask(none)}
    />
    none => {}
  }
}

// Sends a form's presses, each with the figures and the today that the person has seen.
helper presses(seen: Seen<Progress>, today: Date) {
  // `deciding_on` takes a change that comes during a press for the person's own, even if the press
  // fails. So the next goes by what that one did, until they've been told.
  var retried: Seen<Progress>? = none

  // This is the day that the form opened with, until it has told them of another.
  var known_today = today

  pub fn send(save: fn(Seen<Progress>, Seen<Date>) fails CallError) {
    sent = @retried else seen

    // allow(unchecked-edit): No refresh changes `known_today`.
    await save(sent, Seen.of(@known_today)) catch error {
      @retried = if error.code == "changed_elsewhere" { none } else { sent }
      if error.kind is not :invalid { fail error }

      // Whatever stopped the press, it says if there's a new day. The screen may not have that yet.
      day = (await Server.site_settings.current() catch _ { fail error }).today
      if day == @known_today { fail error }
      @known_today = day
      fail calls.invalid("Today is {words.weekday_and_date(day, day)}. {error.message}")
    }
  }
}

// Each form keeps the days that it first offered, so that they never change by themselves.
view StartDialog(find: Outlook, today: Date, seen: Seen<Progress>, on.close) {
  live press = presses(seen, today)
  var offered = today

  fn save(day: Date) {
    await @press.send((sent, known) => await Server.work.start(sent, known, day))
    on.close()
  }

  <FormDialog title="Start on {words.find_name(find)}" on.close={on.close()}>
    // allow(unchecked-edit): `presses` sends it with what was seen.
    <form on.submit={await save(form)}>
      <Field label="First day of work" name="day" type="date" value={@offered} required/>
      <p class="muted">
        "From then on it stays at the top of every order, until it's lifted or you stop it."
      </p>
      <FormButtons submit="Start" on.cancel={on.close()}/>
    </form>
  </FormDialog>
}

view FinishDialog(find: Outlook, today: Date, seen: Seen<Progress>, on.close) {
  live press = presses(seen, today)
  var offered = today

  fn save(day: Date) {
    await @press.send((sent, known) => await Server.work.finish(sent, known, day))
    on.close()
  }

  <FormDialog title="{words.find_name(find)} is lifted" on.close={on.close()}>
    // allow(unchecked-edit): `presses` sends it with what was seen.
    <form on.submit={await save(form)}>
      <Field label="Last day of work" name="day" type="date" value={@offered} required/>
      <p class="muted">"It counts as saved if that's before the machines reach {find.zone}."</p>
      <FormButtons submit="Save" on.cancel={on.close()}/>
    </form>
  </FormDialog>
}

view LiftDialog(find: Outlook, today: Date, seen: Seen<Progress>, on.close) {
  live press = presses(seen, today)
  live recorded = if find.stage is :lifted(dates) { some(dates) } else { none }
  var offered = @recorded

  fn save(first: Date, last: Date) {
    await @press.send((sent, known) => await Server.work.record_lift(sent, known, first, last))
    on.close()
  }

  <FormDialog title="When {words.find_name(find)} was lifted" on.close={on.close()}>
    // allow(unchecked-edit): `presses` sends it with what was seen.
    <form on.submit={await save(form)}>
      <Field label="First day of work" name="first" type="date" value={@offered?.first} required/>
      <Field label="Last day of work" name="last" type="date" value={@offered?.last} required/>
      <p class="muted">
        if @recorded is some(dates) { "It's recorded as {words.dates(dates, today)}. " }
        "It counts as saved if its last day is before the machines reach {find.zone}."
      </p>
      <FormButtons submit="Save" on.cancel={on.close()}/>
    </form>
  </FormDialog>
}

view PutBackDialog(find: Outlook, today: Date, seen: Seen<Progress>, on.close) {
  live press = presses(seen, today)

  fn save(days: WorkDays) {
    await @press.send((sent, known) => await Server.work.put_back(sent, known, days))
    on.close()
  }

  <FormDialog title="Put {words.find_name(find)} back in the order" on.close={on.close()}>
    // allow(unchecked-edit): `presses` sends it with what was seen.
    <form on.submit={await save(form)}>
      <Field
        label="Working days still needed"
        name="days"
        inputmode="numeric"
        value={find.days}
        required
      />
      <p class="muted">"Its whole estimate is {words.days(find.days)}."</p>
      <FormButtons submit="Put it back" on.cancel={on.close()}/>
    </form>
  </FormDialog>
}
