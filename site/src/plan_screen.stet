// The first screen, which says how the rescue stands and what the crew does next.
import icons { Icon }
import locale
import ../../src/account
import ../../src/delays
import ../../src/offers { Choice }
import ../../src/outlook { Outlook, Tally }
import ../../src/plan
import ./crew_card { CrewCard }
import ./find_parts { FindTitle }
import ./layout { Shell }
import ./must_save_list { MustSaveList }
import ./offer_card { OfferCard }
import ./order_chart { OrderChart }
import ./tips_card { TipsCard }

view PlanScreen() at "/" in Shell {
  live current = await Server.plan.current()
  live tips = await Server.delays.tips()
  live me = await Server.account.me()
  live is_leader = @me.allowed.has(:lead_crew)
  var previewed: Choice? = none
  live preview = @current.offers.first_where(offer => offer.terms.choice == @previewed)

  // A preview ends with its offer, so that a later one doesn't take over the chart.
  task end_preview {
    run while @previewed is not none and @preview is none

    @previewed = none
  }

  <title>"Rescue plan"</title>
  <header>
    <hgroup>
      <h1>{@current.site.name else "Rescue plan"}</h1>
      <p>{locale.date(@current.today, :full)}</p>
    </hgroup>
    <a class="button ghost wide-only" href="/settings">
      <Icon name={icons.calendar_days}/>"Site and calendar"
    </a>
  </header>
  if @current.site.time_zone is none and @me.allowed.has(:manage_site) {
    <p class="alert">
      <a href="/settings">
        "Choose the site's time zone, so that its days begin at the right hour."
      </a>
    </p>
  }
  if @current.zone_count == 0 {
    <div class="empty">
      <Icon name={icons.land_plot}/>
      <h2>"Begin with the zones"</h2>
      <p>
        "The construction manager enters the date when machines will reach each part of the site."
      </p>
      if @me.allowed.has(:manage_people) {
        <a class="button primary" href="/people">"Invite the manager and the crew"</a>
      } else {
        <a class="button primary" href="/zones">"Go to the zones"</a>
      }
    </div>
    return
  }
  if @me.open_requests > 0 and @me.allowed.has(:manage_site) {
    <p class="alert warning">
      <a href="/requests">"The crew leader is waiting for your answer."</a>
    </p>
  }
  <Figures tally={@current.tally}/>
  <div class="columns cards">
    <CrewCard plan={@current} me={@me}/>
    for offer in @current.offers key offer.terms.choice {
      <OfferCard terms={offer.terms} may_adopt={@is_leader} previewed={edit @previewed}/>
    }
    if not @tips.is_empty() { <TipsCard tips={@tips}/> }
  </div>
  <MustSaveList plan={@current} may_change={@is_leader}/>
  if @current.queue.is_empty() and @current.in_hand is none {
    <div class="empty">
      <Icon name={icons.bone}/>
      <h2>"No finds are waiting"</h2>
      <p>"Each find that the paleontologists record joins the end of the crew's order."</p>
      <a class="button" href="/finds">"Go to the finds"</a>
    </div>
  } else {
    <OrderChart plan={@current} may_reorder={@is_leader} preview={@preview}/>
  }
  if not @current.lost.is_empty() { <LostFinds finds={@current.lost}/> }
}

view Figures(tally: Tally) {
  <dl class="stats">
    <Figure label="Saved" count={tally.saved} hint="lifted in time"/>
    <Figure label="On course" count={tally.in_time} hint="in this order"/>
    <Figure
      label="Too late"
      count={tally.too_late}
      hint="in this order"
      class.alarming={tally.too_late > 0}
    />
    <Figure label="Lost" count={tally.lost} hint="machines came first"/>
  </dl>
}

view Figure(label: Str, count: Int, hint: Str, ...div) {
  <div ...><dt>{label}</dt><dd class="figure">{count}</dd><dd>{hint}</dd></div>
}

view LostFinds(finds: List<Outlook>) {
  <section>
    <h2>"Reached by the machines"</h2>
    <p class="muted">
      "These take none of the crew's time. They return if their zone's date is moved."
    </p>
    <ul class="lost">
      for find in finds { <li><FindTitle find={find}/></li> }
    </ul>
  </section>
}
