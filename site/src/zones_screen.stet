// The zones, in the order that the machines reach them.
import calls
import icons { Icon }
import time { Date }
import widgets/dialog
import ../../src/account { Me }
import ../../src/zones { ShownZone }
import ./layout { Shell }
import ./words
import ./zone_forms { NewZoneDialog, ZoneEditor }

view ZonesScreen() at "/zones" in Shell {
  live me = await Server.account.me()
  live list = await Server.zones.list()
  var is_adding = false

  <title>"Zones"</title>
  <header>
    <hgroup><h1>"Zones"</h1><p>"When the machines reach each part of the site."</p></hgroup>
    if @me.allowed.has(:manage_site) {
      <button class="primary" on.click={@is_adding = true}>
        <Icon name={icons.plus}/>
        "Add a zone"
      </button>
    }
  </header>
  if @list.zones.is_empty() {
    <div class="empty">
      <Icon name={icons.land_plot}/>
      <h2>"No zones yet"</h2>
      <p>"The construction manager divides the site into zones, and gives each a date."</p>
    </div>
  }
  <div class="zones">
    for zone in @list.zones { <ZoneCard zone={zone} today={@list.today} me={@me}/> }
  </div>
  if @is_adding { <NewZoneDialog on.close={@is_adding = false}/> }
}

view ZoneCard(zone: ShownZone, today: Date, me: Me) {
  live details = zone.details

  <article class="card stack zone" class.reached={@details.arrival <= today}>
    <header class="row">
      <h2>{@details.name}</h2>
      if me.allowed.has(:manage_site) { <ZoneButtons zone={zone}/> }
    </header>
    <p class="arrival">
      <Icon name={icons.tractor}/>
      <time>{words.weekday_and_date(@details.arrival, today)}</time>
      <span class="badge countdown">{words.countdown(@details.arrival, today)}</span>
    </p>
  </article>
}

view ZoneButtons(zone: ShownZone) {
  live name = zone.details.name
  live decision = calls.deciding_on(zone)
  var is_editing = false

  <div class="row end">
    <button class="small" aria-label="Edit {@name}" on.click={@is_editing = true}>"Edit"</button>
    <button
      class="ghost icon small"
      aria-label="Remove {@name}"
      on.click={
        if await dialog.confirm("Remove {@name}?", accept: "Remove", is_destructive: true) {
          await Server.zones.remove(@decision.seen)
        }
      }
    >
      <Icon name={icons.trash}/>
    </button>
  </div>
  if @is_editing { <ZoneEditor zone={zone} on.close={@is_editing = false}/> }
}
