// What someone does or looks up in a scene, by calling the server as their page would. A day is a
// day of March.
import calls { Edit, Seen }
import time { Date }
import server/scenarios { TestClient }
import ../delays { Delay }
import ../finds { FindDetails, FindRecord }
import ../must_save
import ../offers { Choice, Terms }
import ../outlook { Outlook }
import ../plan
import ../requests { OpenRequest }
import ../site_settings { Site, Workweek }
import ../state { ExtraDays, Name, Weekdays, WorkDays }
import ../work { Progress }
import ../zones { ShownZone, ZoneDetails }
import ./days { march }

// ## The site and its zones

pub fn set_time_zone(manager: TestClient, time_zone: Text) {
  was = manager.send(Server.site_settings.current()).site
  _ = manager.send(Server.site_settings.update_site(Edit.of(was, Site { ..was, time_zone })))
}

pub fn set_week(leader: TestClient, days: Weekdays) {
  was = leader.send(Server.site_settings.current()).workweek
  _ = leader.send(Server.site_settings.update_workweek(Edit.of(was, Workweek { days })))
}

pub fn add_zone(manager: TestClient, name: Name, day: Int) -> Text {
  manager.send(Server.zones.add(ZoneDetails { name, arrival: march(day) }))
}

pub fn zone_as_seen(member: TestClient, id: Str) -> ShownZone {
  zones = member.send(Server.zones.list()).zones.map(listed => listed.zone)
  zones.first_where(zone => zone.id == id) else panic("not listed")
}

pub fn move_date(member: TestClient, id: Str, day: Int) {
  was = zone_as_seen(member, id).details
  _ = member.send(Server.zones.update(id, Edit.of(was, ZoneDetails { ..was, arrival: march(day) })))
}

pub fn rename_zone(manager: TestClient, id: Str, name: Name) {
  was = zone_as_seen(manager, id).details
  _ = manager.send(Server.zones.update(id, Edit.of(was, ZoneDetails { ..was, name })))
}

// ## Finds

pub fn details(name: Name, zone_id: Str, days: WorkDays) -> FindDetails {
  FindDetails { name, kind: :bone, zone_id, days, notes: "" }
}

pub fn add_find(member: TestClient, name: Name, zone_id: Str, days: WorkDays) -> Text {
  member.send(Server.finds.add(details(name, zone_id, days)))
}

pub fn record_of(member: TestClient, id: Str) -> FindRecord {
  member.send(Server.finds.one(id)).record else panic("they aren't in the crew")
}

pub fn change_find(member: TestClient, id: Str, change: fn(edit FindDetails)) {
  was = record_of(member, id).details
  var changed = copy was
  change(edit changed)
  _ = member.send(Server.finds.update(id, Edit.of(was, changed)))
}

pub fn remove_find(member: TestClient, id: Str) {
  member.send(Server.finds.remove(Seen.of(record_of(member, id))))
}

pub fn outlook_of(member: TestClient, id: Str) -> Outlook { member.send(Server.finds.one(id)).find }

// ## The order and the must-save list

pub fn order_of(member: TestClient) -> List<Text> {
  member.send(Server.plan.current()).queue.map(find => find.name)
}

pub fn offer_for(member: TestClient, choice: Choice) -> Seen<Terms> {
  offered = member.send(Server.plan.current()).offers.map(offer => offer.terms)
  Seen.of(offered.first_where(terms => terms.choice == choice) else panic("that isn't on offer"))
}

pub fn list_finds(leader: TestClient, ids: [Text]) {
  for id in ids { leader.send(Server.must_save.add(id)) }
}

// ## Work

pub fn progress(member: TestClient, id: Str) -> Seen<Progress> {
  Outlook { zone_id, arrival, days, stage, .. } = outlook_of(member, id)
  Seen.of(Progress { id, zone_id, arrival, days, stage })
}

pub fn today_for(member: TestClient) -> Seen<Date> {
  Seen.of(member.send(Server.site_settings.current()).today)
}

pub fn start_find(member: TestClient, id: Str, day: Int) {
  member.send(Server.work.start(progress(member, id), today_for(member), march(day)))
}

pub fn finish_find(member: TestClient, id: Str, day: Int) {
  member.send(Server.work.finish(progress(member, id), today_for(member), march(day)))
}

pub fn stop_find(member: TestClient, id: Str, days_left: WorkDays) {
  member.send(Server.work.put_back(progress(member, id), today_for(member), days_left))
}

pub fn record_days(member: TestClient, id: Str, first: Int, last: Int) {
  member.send(
    Server.work.record_lift(progress(member, id), today_for(member), march(first), march(last))
  )
}

// ## Requests

pub fn delay_as_seen(member: TestClient, zone_id: Str, days: ExtraDays) -> Seen<Delay> {
  Seen.of(member.send(Server.delays.explore(zone_id, days)).delay else panic("its date has passed"))
}

pub fn ask_for(member: TestClient, zone_id: Str, days: ExtraDays) {
  member.send(Server.requests.ask(delay_as_seen(member, zone_id, days), "For the skull"))
}

pub fn first_open(member: TestClient) -> Seen<OpenRequest> {
  Seen.of(member.send(Server.requests.list()).open[0])
}

// What the manager's form shows for that many days.
pub fn preview(manager: TestClient, zone_id: Str, days: ExtraDays) -> Seen<Delay> {
  Seen.of(manager.send(Server.delays.preview(zone_id, days)))
}

pub fn grant_first(manager: TestClient, days: ExtraDays) {
  request = first_open(manager)
  manager.send(
    Server.requests.grant(request, preview(manager, request.value.delay.zone_id, days), "")
  )
}
