// The site's name and time zone, and the days that the crew works.
import editing { Draft }
import locale
import text_search
import time { Date }
import widgets/combobox
import widgets/toasts
import ../../src/account
import ../../src/site_settings { DayOff, Site, Workweek }
import ./layout { Field, Shell }
import ./words

view SettingsScreen() at "/settings" in Shell {
  live settings = await Server.site_settings.current()
  live me = await Server.account.me()
  live is_leader = @me.allowed.has(:lead_crew)

  <title>"Site and calendar"</title>
  <h1>"Site and calendar"</h1>
  <div class="columns">
    <section>
      <h2>"The site"</h2>
      if @me.allowed.has(:manage_site) {
        <SiteForm site={@settings.site}/>
      } else {
        <p>"Days begin at midnight in {@settings.site.time_zone else "UTC"}."</p>
        <p class="muted">"The construction manager sets this."</p>
      }
    </section>
    <section>
      <h2>"The crew's week"</h2>
      if @is_leader {
        <WeekForm workweek={@settings.workweek}/>
      } else {
        names = @settings.workweek.days.sorted().map(day => locale.weekday_name(day))
        <p>"The crew works on {locale.list(names)}."</p>
        <p class="muted">"The crew leader sets this, and the days off."</p>
      }
    </section>
  </div>
  <section>
    <h2>"Days off"</h2>
    <p class="muted">"Holidays, bad weather and other days that the forecast should skip."</p>
    if @is_leader { <DaysOffForm/> }
    <DaysOff days={@settings.days_off} today={@settings.today} may_remove={@is_leader}/>
  </section>
}

const max_matches = 50

view SiteForm(site: Site) {
  var draft = Draft.of(site)
  var search = ""
  live zones = Server.site_settings.time_zones()
  live matches =
    (@zones else []).filter(zone => text_search.contains(zone, @search.replace(" ", "_")))
  live options = @matches[..min(@matches.size, max_matches)].map(zone => option_for(zone))

  <form
    edits={edit @draft}
    key="site"
    on.submit={
      await Server.site_settings.update_site(form)
      toasts.show("The site has been saved.", kind: :success)
    }
  >
    <Field label="Site's name" value={edit @draft.name} autocomplete="off"/>
    <div class="picker">
      <label for="time-zone">"Time zone"</label>
      <combobox.SelectField
        id="time-zone"
        placeholder="UTC, or search for a city"
        value={edit @draft.time_zone}
        options={@options}
        saved={site.time_zone.map(zone => option_for(zone))}
        on.search={@search = value}
      />
      <small class="muted">"A zone's date begins at midnight here."</small>
    </div>
    <div><button>"Save the site"</button></div>
  </form>
}

fn option_for(zone: Str) -> combobox.Option { combobox.Option { value: zone, label: zone } }

view WeekForm(workweek: Workweek) {
  var draft = Draft.of(workweek)

  <form
    edits={edit @draft}
    key="week"
    on.submit={
      await Server.site_settings.update_workweek(form)
      toasts.show("The crew's week has been saved.", kind: :success)
    }
  >
    <fieldset class="weekdays">
      <legend>"Working days"</legend>
      for day in 1..=7 {
        <label>
          <input type="checkbox" value={day} checked={edit @draft.days}/>
          {locale.weekday_name(day)}
        </label>
      }
    </fieldset>
    <small class="muted">"A new week counts from today."</small>
    <div><button>"Save the week"</button></div>
  </form>
}

view DaysOffForm() {
  <form
    class="row days-off-form"
    on.submit={
      await Server.site_settings.add_days_off(form)
      form.reset()
    }
  >
    <Field label="First day" name="first" type="date" required/>
    <Field label="Last day" name="last" type="date"/>
    <Field label="Reason" name="reason" required autocomplete="off"/>
    <button>"Add days off"</button>
  </form>
}

view DaysOff(days: List<DayOff>, today: Date, may_remove: Bool) {
  if days.is_empty() { <p>"There are none."</p> }
  <ul class="list days-off">
    for off in days key off.day.day_number() {
      day = words.weekday_and_date(off.day, today)
      <li>
        <div><strong>{day}</strong><small>{off.reason}</small></div>
        if may_remove {
          <button
            class="ghost"
            aria-label="Work on {day}"
            on.click={await Server.site_settings.remove_day_off(off.day)}
          >
            "Work after all"
          </button>
        }
      </li>
    }
  </ul>
}
