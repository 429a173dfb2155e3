// What the server saves. Rows are held in memory, and each change is synced to a log on disk before
// the reply is sent.
part rules

import time { Date }
import tzdata
import server/members
import server/private_rows { Private }
import server/saved_state
import server/store
import ../share/labels { Kind }
import ../share/limits { max_extra_days, max_listed }
import ./planning/calendar { PastWeek }
import ./roles { Role }

// A form shows the message that follows each `where`.
pub type UserName = Text
  where not it.is_blank() and it.char_count() <= 100, "Enter a name of up to 100 characters."

pub type Name = Text
  where not it.is_blank() and it.char_count() <= 80, "Enter a name of up to 80 characters."

pub type Weekday = Int where 1 <= it <= 7  // from Monday
pub type Weekdays = List<Weekday> where 1 <= it.size <= 7, "Choose at least one day."

// `arrival` is the day on which the machines reach the zone.
pub data Zone { name: Name, arrival: Date }

pub type WorkDays = Int where 1 <= it <= 250, "Enter a whole number of days, from 1 to 250."
pub type FieldNotes = Text where it.char_count() <= 4_000, "Keep the notes to 4,000 characters."

// The first and last day of some work.
pub data Dates { first: Date, last: Date } where first <= last

pub type Stage = waiting | started(since: Date) | lifted(dates: Dates)

// `days` is all the work that it takes to lift, including any that's been done since it was
// started.
pub data Find {
  name: Name,
  kind: Kind,
  zone_id: Text,
  days: WorkDays,
  stage: Stage = :waiting,
  recorded_by: Text,
  recorded_at: Moment,
}

pub data FindIndexes { zone: store.Index<Text>, is_started: store.Index<Bool> }

pub FindIndexes is store.Indexes<Text, Find> {
  fn add_keys(edit self, _id: Text, find: Find) {
    @zone.add(find.zone_id)
    @is_started.add(find.stage is :started(_))
  }
}

// The ids of the finds that must be saved, with the most important first.
pub type MustSave = List<Text> where it.size <= max_listed and Set.of(it).size == it.size

pub type ExtraDays = Int where 1 <= it <= max_extra_days, "Ask for 1 to 21 days."

pub type Note = Text where it.char_count() <= 500, "Keep it to 500 characters."

// A request to move a zone's date. It keeps the names that the leader saw, so that it still makes
// sense once the zone or its finds have changed. Finds that were then on the must-save list are in
// `rescues_listed` and `gives_up_listed`, and the others in `rescues` and `gives_up`.
pub data Request {
  zone_id: Text,
  zone: Text,
  from: Date,
  until: Date,
  reason: Note,
  rescues: List<Text>,
  gives_up: List<Text>,
  asked_by: Text,
  asked_at: Moment,
  rescues_listed: List<Text> = [],
  gives_up_listed: List<Text> = [],
}

// A request is overtaken if the manager moves or removes its zone without answering it.
pub type Outcome = granted(until: Date) | declined | withdrawn | overtaken

pub data Answer {
  request: Request,
  outcome: Outcome,
  note: Note,
  settled_by: Text,
  settled_at: Moment,
}

// Everyone on the site sees these. They keep names as they were at the time.
pub type Event =
  | zone_added(zone: Text, arrival: Date)
  | zone_renamed(was: Text, now: Text)
  | date_moved(zone: Text, from: Date, to: Date)
  | zone_removed(zone: Text)
  | find_recorded(find: Text, zone: Text, days: Int)
  | find_renamed(was: Text, now: Text)
  | find_corrected(find: Text, zone: Text, days: Int)
  | find_removed(find: Text)
  | find_reordered(find: Text, place: Int)
  | suggestion_adopted(gain: Int)
  | work_started(find: Text, day: Date)
  | find_lifted(find: Text, day: Date)
  | find_put_back(find: Text, days: Int)
  | days_asked(zone: Text, days: Int)
  | request_declined(zone: Text)
  | request_withdrawn(zone: Text)
  | site_changed
  | calendar_changed
  | lift_recorded(find: Text, dates: Dates, replaced: Dates?)
  | find_listed(find: Text)
  | find_ranked(find: Text, place: Int)
  | find_unlisted(find: Text)

pub data Entry { at: Moment, user_id: Text, event: Event }

// Field notes say just where a fossil lies, which a looter could use. The crew owns them all.
pub const notes_owner = "crew"

// Tables are by id unless they say otherwise.
pub type State {
  // By user id. Show these to others, and not email addresses.
  pub names: store.Table<Text, UserName> = store.Table(),
  pub site_name: Name? = none,
  pub time_zone: Text? = none,  // Until it has one, the site's days are UTC's.
  pub readonly workdays: Weekdays = [1, 2, 3, 4, 5],
  pub readonly past_weeks: List<PastWeek> = [],  // at most one for each day, and the oldest first
  pub days_off: store.Table<Date, Name> = store.Table(),  // Each has its reason.
  pub zones: store.Table<Text, Zone> = store.Table(),
  pub finds: store.Table<Text, Find, store.InMemory, FindIndexes> = store.Table(),
  field_notes: store.Table<Text, Private<FieldNotes>> = store.Table(),  // by the find's id
  pub open_requests: store.Table<Text, Request> = store.Table(),        // by the zone's id
  pub answers: store.Table<Text, Answer> = store.Table(),
  pub activity: store.Table<Text, Entry> = store.Table(),

  // The ids of the finds, as the leader last ordered them. `Survey.queue` skips any that are no
  // longer waiting and puts newer ones last, so nobody else has to change this.
  pub order: List<Text> = [],
  pub must_save: MustSave = [],
}

pub State is store.Tables

// The table of notes is private, so these are the only ways to it. main.stet limits their callers.
pub fn State.notes_on(self, find_id: Str) -> Private<FieldNotes>? { @field_notes.get(find_id) }

pub fn State.save_notes(edit self, find_id: Str, take notes: FieldNotes) {
  @field_notes.put(find_id, Private(notes_owner, notes))
}

pub fn State.remove_notes(edit self, find_id: Str) { @field_notes.remove(find_id) }

pub spec fn State.differs_only_in_notes(self, other: State) -> Bool {
  identical(self, State { ..other, field_notes: @field_notes })
}

// The crew's week on a day, as `calendar.works_on_its_weekdays` has it.
pub spec fn State.week_on(self, day: Int) -> [Int] {
  @past_weeks.first_where(week => day < week.until)?.weekdays else @workdays.map(it => Int(it))
}

// The calendar relies on this.
pub spec fn State.has_latest_week_last(self) -> Bool {
  every week in @past_weeks {
    @past_weeks.last() is some(latest) and week.until <= latest.until
  }
}

// The only way to change the crew's week. Earlier days keep theirs, or else a started find would be
// credited with days that nobody worked.
pub fn State.change_week(edit self, today: Date, days: Weekdays) {
  claim @workdays == days

  until = today.day_number()
  if @past_weeks.find_where(week => week.until >= until) is some(at) {
    // This replaces any change from today on. A new time zone may have put one in the future.
    @past_weeks.truncate(at + 1)
    @past_weeks[at].until = until
  } else if days != @workdays {
    @past_weeks.push(PastWeek { weekdays: @workdays.map(day => Int(day)), until })
  }

  @workdays = days
}

pub fn State.today(self, now: Moment) -> Date {
  name = @time_zone else return time.date(now)

  // A later tzdata might drop the name, and the manager would need a working app to choose another.
  tzdata.load(name)?.to_local(now).date else time.date(now)
}

pub const database = saved_state.Database<State>.new()

// Users sign in with an email address that they've shown is theirs. Their session is in a cookie.
pub const store_options: saved_state.Options = saved_state.Options {
  members: members.Options {
    token_transport: :cookie,
    names: :confirmed_emails,
    top_role: Role.admin.rank(),  // so that an admin who leaves can be removed by another
  },
}
