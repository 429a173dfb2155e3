// How the page words dates, counts and names.
import locale
import time { Date }
import ../../share/differences { Difference, Mention }
import ../../src/outlook { Outlook }
import ../../src/roles { Role }
import ../../src/state { Dates }

pub table role(of: Role) -> Str {
  :waiting        => "Waiting for a role"
  :builder        => "Builder"
  :paleontologist => "Paleontologist"
  :leader         => "Crew leader"
  :manager        => "Construction manager"
  :admin          => "Admin"
}

pub fn days(count: Int) -> Text { count.with_noun("day", "days") }

pub fn more_days(count: Int) -> Text { count.with_noun("more day", "more days") }

pub fn more_finds(count: Int) -> Text {
  if count < 0 { return (-count).with_noun("fewer find", "fewer finds") }
  if count == 0 { "no more finds" } else { count.with_noun("more find", "more finds") }
}

// A find's name in a sentence, where there's no room for a badge.
pub fn marked(name: Str, is_listed: Bool) -> Text {
  if is_listed { "{name} (must-save)" } else { name }
}

pub fn find_name(find: Outlook) -> Text { marked(find.name, find.is_listed) }

pub fn names(finds: [Mention]) -> Text {
  locale.list(listed_first(finds).map(find => marked(find.name, find.is_listed)))
}

pub fn listed_first(finds: [Mention]) -> List<Mention> {
  finds.sorted_by(find => not find.is_listed)
}

// What a change would do to listed finds, as in "rescue Skull, a must-save find". It's none if it
// leaves them as they are.
pub fn listed_effect(difference: Difference) -> Text? {
  gained = difference.gained.filter(find => find.is_listed).map(find => find.name)
  given_up = difference.given_up.filter(find => find.is_listed).map(find => find.name)
  var effects = List<Text>()
  if not gained.is_empty() { effects.push("rescue {locale.list(gained)}") }
  if not given_up.is_empty() { effects.push("give up {locale.list(given_up)}") }
  match gained.size + given_up.size {
    0 => none
    1 => "{effects[0]}, a must-save find"
    else => "{effects.join(" and ")}, which are must-save finds"
  }
}

pub fn overall(gain: Int) -> Text {
  "{if gain == 0 { "as many finds" } else { more_finds(gain) }} overall"
}

pub fn delay_saves(delay: Int, finds: Int) -> Text {
  "{more_days(delay)} would save {more_finds(finds)}"
}

// What a delay would do, beginning with any listed finds.
pub fn delay_does(delay: Int, difference: Difference) -> Text {
  effect = listed_effect(difference) else return delay_saves(delay, difference.gain())
  "{more_days(delay)} would {effect}, and save {overall(difference.gain())}"
}

// The same where the finds aren't known by name.
pub fn in_brief(gain: Int, rescues_listed: Bool) -> Text {
  if not rescues_listed { return more_finds(gain) }
  "rescues a must-save find, {if gain == 0 { "same total" } else { "total {signed(gain)}" }}"
}

pub fn signed(gain: Int) -> Text {
  if gain > 0 { "+{gain}" } else { "{gain}" }
}

// Leaves out the year if it's this one.
pub fn date(day: Date, today: Date) -> Text {
  locale.date(day, if day.year == today.year { :month_and_day } else { :medium })
}

pub fn weekday_and_date(day: Date, today: Date) -> Text {
  "{locale.date(day, :short_weekday)}, {date(day, today)}"
}

pub fn dates(work: Dates?, today: Date) -> Text {
  Dates { first, last } = work else return ""
  if first == last { date(first, today) } else { "{date(first, today)} – {date(last, today)}" }
}

pub fn moved_date(from: Date, until: Date, today: Date) -> Text {
  (was, now) = (weekday_and_date(from, today), weekday_and_date(until, today))
  "The machines would come on {now}, in place of {was}."
}

pub fn countdown(day: Date, today: Date) -> Text {
  match time.days_between(today, day) {
    0 => "Today"
    1 => "Tomorrow"
    ahead if ahead > 0 => "In {days(ahead)}"
    behind => "{days(-behind)} ago"
  }
}
