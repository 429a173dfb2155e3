// One zone, with what a delay of each length would save.
import calls
import icons { Icon }
import router
import time { Date }
import ../../share/differences { Mention }
import ../../share/limits { max_extra_days }
import ../../src/account
import ../../src/delays { Delay }
import ../../src/outlook { Outlook }
import ../../src/requests
import ../../src/state { ExtraDays }
import ./find_parts { FindTitle, VerdictBadge }
import ./impact_parts { DelayImpact }
import ./layout { Shell }
import ./words
import ./zone_forms { ZoneButtons }

view ZoneScreen(id: Text, edit days: ExtraDays? = none) at "/zones/{id}" in Shell {
  live page = await Server.delays.explore(id, @days)
  live me = await Server.account.me()
  live details = @page.zone.details

  <title>{@details.name}</title>
  <header>
    <hgroup>
      <h1>{@details.name}</h1>
      <p>
        "Machines: {words.weekday_and_date(@details.arrival, @page.today)} · "
        {words.countdown(@details.arrival, @page.today)}
      </p>
    </hgroup>
    if @me.allowed.has(:manage_site) { <ZoneButtons zone={@page.zone} may_remove={false}/> }
  </header>
  if @page.zone.has_request {
    <p class="alert warning">
      <a href="/requests">"A request for more days is waiting for an answer."</a>
    </p>
  }
  if @page.delay is some(delay) {
    <section>
      <h2>"What would a delay save?"</h2>
      <p class="muted">
        if not @page.rescuing.is_empty() {
          "The change in the site's total for each length of delay, with the crew in its best order either way. Rescuing a must-save find may cost others."
        } else if @page.gains.any(gain => gain > 0) {
          "Extra finds across the site for each length of delay, with the crew in its best order either way."
        } else {
          "No delay of up to {max_extra_days} days would save more finds."
        }
      </p>
      <GainsChart
        gains={@page.gains}
        rescuing={@page.rescuing}
        chosen={delay.days}
        on.choose={@days = value}
      />
      may_ask = @me.allowed.has(:lead_crew) and not @page.zone.has_request
      <DelayCard
        delay={delay}
        finds={@page.finds}
        today={@page.today}
        may_ask={may_ask}
        is_chosen={@days is not none}
      />
    </section>
  } else {
    <p class="alert">
      "The machines have reached this zone. Only the construction manager can reopen it."
    </p>
  }
  <ZoneFinds finds={@page.finds} today={@page.today}/>
}

// A gain stands on the line, and a fall hangs from it.
view GainsChart(gains: List<Int>, rescuing: List<Int>, chosen: Int, on.choose: ExtraDays) {
  live depth = max(0, -(gains.min() else 0))
  live range = max(1, max(0, gains.max() else 0) + @depth)

  <div
    class="gains"
    style.--depth="{F64(@depth) / F64(@range)}"
    class.marked={not rescuing.is_empty()}
    class.flat={gains.all(gain => gain == 0)}
    role="group"
    aria-label="Days of delay"
  >
    for i, gain in gains key i {
      days = ExtraDays.of(i + 1) else continue
      <button
        class="plain"
        class.same={gain == if i == 0 { 0 } else { gains[i - 1] }}
        class.falling={gain < 0}
        aria-pressed={days == chosen}
        aria-label="{words.more_days(days)}: {words.in_brief(gain, rescuing.has(days))}"
        on.click={on.choose(days)}
      >
        if rescuing.has(days) { <span class="rescuing"><Icon name={icons.star}/></span> }
        <span class="gain">{words.signed(gain)}</span>
        <span class="column" style.--share="{F64(gain.abs()) / F64(@range)}"></span>
        <span class="day">{days}</span>
      </button>
    }
  </div>
  <small class="caption muted">
    "Calendar days of delay"
    if not rescuing.is_empty() {
      " · " <span class="rescuing"><Icon name={icons.star}/></span> " rescues a must-save find"
    }
  </small>
}

// Until a length `is_chosen`, the server picks one, which other people's changes can alter.
view DelayCard(delay: Delay, finds: List<Outlook>, today: Date, may_ask: Bool, is_chosen: Bool) {
  var reason = ""

  <div class="card columns delay">
    <div class="stack">
      <h3>{words.delay_does(delay.days, delay.impact.at_best)}</h3>
      <p>{words.moved_date(delay.from, delay.until, today)}</p>
      <DelayImpact impact={delay.impact}/>
      <AlreadyOnCourse rescued={delay.impact.at_best.gained} finds={finds}/>
    </div>
    if may_ask {
      <AskForm
        key={if is_chosen { Int(delay.days) } else { 0 }}
        delay={delay}
        reason={edit @reason}
      />
    }
  </div>
}

// A delay is judged in the best order, while the screen lists its finds in the present one.
view AlreadyOnCourse(rescued: List<Mention>, finds: List<Outlook>) {
  on_course = rescued.filter(it => finds.any(find => find.id == it.id and find.verdict is :in_time))

  if on_course.is_empty() { return }
  <p class="muted already-on-course">
    {words.names(on_course)}
    if on_course.size == 1 {
      " is on course in the present order, but without this delay the best order would give it up."
    } else {
      " are on course in the present order, but without this delay the best order would give them up."
    }
  </p>
}

// This starts over for each length that the leader tries, so that only other people's changes stop
// it.
view AskForm(delay: Delay, edit reason: Text) {
  live decision = calls.deciding_on(delay)

  <form
    on.submit={
      await Server.requests.ask(@decision.seen, form)
      router.push("/requests")
    }
  >
    <div>
      <label>
        "Why it matters, if you like"
        <textarea name="reason" rows="2" value={edit @reason}></textarea>
      </label>
    </div>
    <button class="primary">"Ask for {words.more_days(delay.days)}"</button>
  </form>
}

view ZoneFinds(finds: List<Outlook>, today: Date) {
  <section>
    <h2>"Finds here, in the present order"</h2>
    if finds.is_empty() { <p class="muted">"None have been recorded."</p> }
    <ul class="list zone-finds">
      for find in finds.sorted_by(it => place(it, today)) {
        <li>
          <FindTitle find={find}/>
          <span class="muted wide-only">{words.dates(find.work, today)}</span>
          <VerdictBadge find={find}/>
        </li>
      }
    </ul>
  </section>
}

// Work that has begun goes first, by its days. The rest keep their places, even if they get none.
fn place(find: Outlook, today: Date) -> (Bool, Date) {
  if find.stage is :waiting { (true, today) } else { (false, find.work?.first else today) }
}
