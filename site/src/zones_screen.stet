// The zones, in the order that the machines reach them.
import icons { Icon }
import time { Date }
import ../../src/account { Me }
import ../../src/delays { Tip }
import ../../src/outlook { Tally }
import ../../src/zones { ListedZone }
import ./find_parts { DifferenceList }
import ./layout { Shell }
import ./words
import ./zone_forms { NewZoneDialog, ZoneButtons }

view ZonesScreen() at "/zones" in Shell {
  live me = await Server.account.me()
  live list = await Server.zones.list()
  live tips = await Server.delays.tips()
  var is_adding = false

  <title>"Zones"</title>
  <header>
    <hgroup><h1>"Zones"</h1><p>"When the machines reach each part of the site."</p></hgroup>
    if @me.allowed.has(:manage_site) {
      <button class="primary" on.click={@is_adding = true}>
        <Icon name={icons.plus}/>
        "Add a zone"
      </button>
    }
  </header>
  if @list.zones.is_empty() {
    <div class="empty">
      <Icon name={icons.land_plot}/>
      <h2>"No zones yet"</h2>
      <p>"The construction manager divides the site into zones, and gives each a date."</p>
    </div>
  }
  <div class="zones">
    for listed in @list.zones key listed.zone.id {
      <ZoneCard
        listed={listed}
        tip={@tips.first_where(it => it.zone_id == listed.zone.id)}
        today={@list.today}
        me={@me}
      />
    }
  </div>
  if @is_adding { <NewZoneDialog on.close={@is_adding = false}/> }
}

view ZoneCard(listed: ListedZone, tip: Tip?, today: Date, me: Me) {
  live details = listed.zone.details
  live total = listed.tally.saved + listed.tally.in_time + listed.tally.too_late + listed.tally.lost

  <article class="card stack zone" class.reached={@details.arrival <= today}>
    <header class="row">
      <h2><a href="/zones/{listed.zone.id}">{@details.name}</a></h2>
      if me.allowed.has(:manage_site) {
        <ZoneButtons zone={listed.zone} may_remove={@total == 0}/>
      }
    </header>
    <p class="arrival">
      <Icon name={icons.tractor}/>
      <time>{words.weekday_and_date(@details.arrival, today)}</time>
      <span class="badge countdown">{words.countdown(@details.arrival, today)}</span>
    </p>
    if @total == 0 {
      <p class="muted">"No finds have been recorded."</p>
    } else {
      <Counts tally={listed.tally}/>
    }
    if listed.zone.has_request {
      <a class="tip" href="/requests">
        <Icon name={icons.hourglass}/>"More days have been asked for"
      </a>
    } else if tip is some(delay) {
      <a class="tip" href="/zones/{delay.zone_id}">
        <Icon name={icons.hourglass}/>
        if delay.rescue is some(rescue) {
          {words.delay_does(delay.days, rescue)}
        } else {
          {words.delay_saves(delay.days, delay.gain)}
        }
      </a>
      if delay.rescue is some(rescue) { <DifferenceList difference={rescue}/> }
    } else if listed.tally.too_late > 0 and today <= @details.arrival {
      <a class="tip" href="/zones/{listed.zone.id}"><Icon name={icons.hourglass}/>"Try a delay"</a>
    }
  </article>
}

view Counts(tally: Tally) {
  <div class="shares" aria-hidden="true">
    <span class="safe" style.flex-grow="{tally.saved + tally.in_time}"></span>
    <span class="late" style.flex-grow="{tally.too_late}"></span>
    <span style.flex-grow="{tally.lost}"></span>
  </div>
  <p class="row counts">
    if tally.saved > 0 { <span class="status success">"{tally.saved} saved "</span> }
    if tally.in_time > 0 {
      <span class="status success">"{tally.in_time} on course "</span>
    }
    if tally.too_late > 0 {
      <span class="status danger">"{tally.too_late} too late "</span>
    }
    if tally.lost > 0 { <span class="status">"{tally.lost} lost"</span> }
  </p>
}
