// Who did what, newest first.
import avatar { Avatar }
import icons { Icon }
import locale
import time { Date }
import ../../src/activity { ShownEntry }
import ../../src/state { Event }
import ./layout { Shell }
import ./words

view ActivityScreen(before: Text? = none) at "/activity" in Shell {
  live page = await Server.activity.list(before)

  <title>"Activity"</title>
  <header>
    <hgroup>
      <h1>"Activity"</h1><p>"Who changed the plan, and when. Nothing here can be edited."</p>
    </hgroup>
  </header>
  if @page.entries.is_empty() {
    <div class="empty"><Icon name={icons.scroll_text}/><h2>"Nothing has happened yet"</h2></div>
  }
  <ul class="list">
    for entry in @page.entries { <EntryRow entry={entry} today={@page.today}/> }
  </ul>
  <nav class="row">
    if before is not none { <a href="/activity">"Newest"</a> }
    if @page.next is some(next) { <a href="/activity?before={next}" class="end">"Older"</a> }
  </nav>
}

view EntryRow(entry: ShownEntry, today: Date) {
  <li>
    <Avatar name={entry.who}/>
    <div>
      <span class="sentence"><strong>{entry.who}</strong>" {describe(entry.event, today)}."</span>
      <small>{locale.date_time(entry.at)}</small>
    </div>
    if entry.event is :date_moved(_, _, _) { <span class="badge warning">"Date moved"</span> }
  </li>
}

fn describe(event: Event, today: Date) -> Text {
  match event {
    :zone_added(zone, day) => "added {zone}, which the machines reach on {words.date(day, today)}"
    :zone_renamed(was, now) => "renamed {was} to {now}"
    :date_moved(zone, from, to) =>
      "moved the date for {zone} from {words.date(from, today)} to {words.date(to, today)}"
    :zone_removed(zone) => "removed the zone {zone}"
    :find_recorded(find, zone, days) => "recorded {find} in {zone}, at {words.days(days)}"
    :find_renamed(was, now) => "renamed {was} to {now}"
    :find_corrected(find, zone, days) => "corrected {find}, to {words.days(days)} in {zone}"
    :find_removed(find) => "removed the find {find}"
    :find_reordered(find, place) => "moved {find} to place {place} in the order"
    :suggestion_adopted(gain) if gain <= 0 =>
      "adopted the suggested order for the must-save list, which saves {words.overall(gain)}"
    :suggestion_adopted(gain) => "adopted the suggested order, to save {words.more_finds(gain)}"
    :find_listed(find) => "added {find} to the must-save list"
    :find_ranked(find, place) => "moved {find} to place {place} on the must-save list"
    :find_unlisted(find) => "took {find} off the must-save list"
    :work_started(find, day) => "started the crew on {find}, from {words.date(day, today)}"
    :find_lifted(find, day) => "marked {find} as lifted on {words.date(day, today)}"
    :lift_recorded(find, dates, none) =>
      "recorded the lift of {find}, on {words.dates(dates, today)}"
    :lift_recorded(find, dates, some(replaced)) => {
      (now, was) = (words.dates(dates, today), words.dates(replaced, today))
      "corrected the lift of {find} to {now}, in place of {was}"
    }
    :find_put_back(find, days) => "put {find} back in the order, with {words.days(days)} to go"
    :days_asked(zone, days) => "asked for {words.more_days(days)} for {zone}"
    :request_declined(zone) => "declined the request for {zone}"
    :request_withdrawn(zone) => "withdrew the request for {zone}"
    :site_changed => "changed the site's name or time zone"
    :calendar_changed => "changed the crew's calendar"
  }
}
