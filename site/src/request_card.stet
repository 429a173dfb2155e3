// A request that's waiting, with the manager's buttons to answer it and the leader's to withdraw
// it.
import calls { Seen }
import time { Date }
import widgets/dialog
import widgets/relative_time { RelativeTime }
import widgets/toasts
import ../../src/account { Me }
import ../../src/delays { Delay }
import ../../src/requests { OpenRequest }
import ./impact_parts { DateImpact, DelayImpact }
import ./layout { FormButtons, FormDialog }
import ./words

type Reply = grant | decline

pub view RequestCard(request: OpenRequest, today: Date, me: Me) {
  live delay = request.delay
  live decision = calls.deciding_on(request)
  var replying: Reply? = none

  fn withdraw() {
    if await dialog.confirm("Withdraw the request for {request.zone}?", accept: "Withdraw it") {
      await Server.requests.withdraw(@decision.seen)
    }
  }

  <article class="card stack request">
    <hgroup>
      <a href="/zones/{@delay.zone_id}">{request.zone}</a>
      <h2>{words.delay_does(@delay.days, @delay.impact.at_best)}</h2>
      <p>{words.moved_date(@delay.from, @delay.until, today)}</p>
    </hgroup>
    <DelayImpact impact={@delay.impact}/>
    if not request.reason.is_blank() { <blockquote>{request.reason}</blockquote> }
    if @delay.from < today {
      <p class="alert warning">
        "The zone's date has passed. These figures only hold if its finds are untouched."
      </p>
    }
    <footer class="row">
      <small class="muted">
        "{request.asked_by} asked " <RelativeTime at={request.asked_at} is_past={true}/>
      </small>
      if me.allowed.has(:manage_site) {
        <button on.click={@replying = :decline}>"Decline…"</button>
        <button class="primary" on.click={@replying = :grant}>"Grant…"</button>
      } else if me.allowed.has(:lead_crew) {
        <button on.click={await withdraw()}>"Withdraw"</button>
      }
    </footer>
    match @replying {
      some(:grant) => <GrantDialog seen={@decision.seen} today={today} on.close={@replying = none}/>
      some(:decline) => <DeclineDialog seen={@decision.seen} on.close={@replying = none}/>
      none => {}
    }
  </article>
}

view GrantDialog(seen: Seen<OpenRequest>, today: Date, on.close) {
  var days = seen.value.delay.days
  var note = ""
  live request = seen.value
  live preview = Server.delays.preview(@request.delay.zone_id, @days)

  <FormDialog title="More days for {@request.zone}" on.close={on.close()}>
    <div class="stack">
      <label>
        "Days to give"
        <select value={edit @days}>
          for i, gain in @request.gains key i {
            until = words.date(@request.delay.from.plus_days(i + 1) else continue, today)
            <option value={i + 1}>
              "{words.days(i + 1)}, to {until}: {words.in_brief(gain, @request.rescuing.has(i + 1))}"
            </option>
          }
        </select>
      </label>
      if @preview is some(delay) {
        <GrantForm
          key={delay.days}
          seen={seen}
          delay={delay}
          note={edit @note}
          on.close={on.close()}
        />
      } else {
        <form aria-busy="true">
          <NoteField value={edit @note}/>
          <FormButtons submit="Move the date" is_ready={false} on.cancel={on.close()}/>
        </form>
      }
    </div>
  </FormDialog>
}

// This starts over for each length that the manager tries, so that only other people's changes stop
// it.
view GrantForm(seen: Seen<OpenRequest>, delay: Delay, edit note: Text, on.close) {
  live decision = calls.deciding_on(delay)

  <form
    on.submit={
      await Server.requests.grant(seen, @decision.seen, form)
      toasts.show("The zone's date has been moved.", kind: :success)
      on.close()
    }
  >
    <DateImpact impact={delay.impact}/>
    <NoteField value={edit @note}/>
    <FormButtons submit="Move the date" on.cancel={on.close()}/>
  </form>
}

view DeclineDialog(seen: Seen<OpenRequest>, on.close) {
  <FormDialog title="Keep the date for {seen.value.zone}" on.close={on.close()}>
    <form
      on.submit={
        await Server.requests.decline(seen, form)
        on.close()
      }
    >
      <NoteField/>
      <FormButtons submit="Decline" on.cancel={on.close()}/>
    </form>
  </FormDialog>
}

view NoteField(...textarea) {
  <div><label>"A note, if you like" <textarea name="note" rows="2" ...></textarea></label></div>
}
