// The requests for more days: those that are waiting, and what became of the rest.
import icons { Icon }
import locale
import time { Date }
import ../../src/account
import ../../src/requests { SettledRequest }
import ./layout { Shell }
import ./request_card { RequestCard }
import ./words

view RequestsScreen() at "/requests" in Shell {
  live list = await Server.requests.list()
  live me = await Server.account.me()

  <title>"Requests"</title>
  <header>
    <hgroup>
      <h1>"Requests for more days"</h1>
      <p>"The crew leader asks, and the construction manager decides."</p>
    </hgroup>
  </header>
  if @list.open.is_empty() {
    <div class="empty">
      <Icon name={icons.hourglass}/>
      <h2>"Nothing is waiting for an answer"</h2>
      <p>"Each zone's page shows what a delay would save, and the leader asks from there."</p>
      <a class="button" href="/zones">"Go to the zones"</a>
    </div>
  }
  <div class="open">
    for request in @list.open key request.delay.zone_id {
      <RequestCard request={request} today={@list.today} me={@me}/>
    }
  </div>
  if @list.open.size > 1 {
    <p class="muted">
      "Each is worked out by itself, so granting one may change what another saves."
    </p>
  }
  if not @list.settled.is_empty() {
    <section>
      <h2>"Settled"</h2>
      <ul class="list settled">
        for request in @list.settled { <SettledRow request={request} today={@list.today}/> }
      </ul>
    </section>
  }
}

view SettledRow(request: SettledRequest, today: Date) {
  asked = time.days_between(request.from, request.until)
  rescues = names(request.rescues_listed, request.rescues)
  gives_up = names(request.gives_up_listed, request.gives_up)

  <li>
    <div>
      <strong>"{request.zone}: {words.more_days(asked)}"</strong>
      <small>
        "{request.asked_by} asked"
        if not rescues.is_empty() { ", to rescue {rescues}" }
        if not gives_up.is_empty() { " and give up {gives_up}" }
        "."
        if not request.reason.is_blank() { " “{request.reason}”" }
      </small>
      <small>
        "{request.settled_by}, {locale.moment_date(request.settled_at)}"
        if not request.note.is_blank() { ": “{request.note}”" }
      </small>
    </div>
    match request.outcome {
      :granted(until) => {
        given = words.days(time.days_between(request.from, until))
        <span class="badge success">"Granted {given}, to {words.date(until, today)}"</span>
      }
      :declined => <span class="badge danger">"Declined"</span>
      :withdrawn => <span class="badge">"Withdrawn"</span>
      :overtaken => <span class="badge">"The zone changed"</span>
    }
  </li>
}

fn names(listed: [Text], others: [Text]) -> Text {
  locale.list(listed.map(name => words.marked(name, true)) + others)
}
