// When a press on a work form is stopped. Nothing is then saved, the form says why, and the next
// press goes through. There are two reasons, and the server checks both, in `work.find_as_seen`:
//
// 1. The find's figures aren't the ones that the person has seen.
// 2. The site's date isn't the one that the form took for today.
//
// Neither changes the days in the form, which each `DayField` keeps.
import calls { CallError, Seen }
import time { Date }
import ../../src/outlook { Outlook }
import ../../src/site_settings
import ../../src/work { Progress }
import ./layout { Field }
import ./words

// Declare this beside a find's buttons, so that it notices a change from before a form was opened.
pub helper watched_figures(find: Outlook) {
  live decision = calls.deciding_on(Progress {
    id: find.id,
    zone_id: find.zone_id,
    arrival: find.arrival,
    days: find.days,
    stage: find.stage,
  })

  pub live seen = @decision.seen
}

// Sends one form's presses, each with the figures and the today that the person knows of.
pub helper presses(figures: watched_figures, today: Date) {
  // `deciding_on` takes a change that comes during a press for the person's own, even if the press
  // fails. So the next press goes by the failed one's figures, until they've been told.
  var failed_with: Seen<Progress>? = none

  // This is the day that the form opened with, until it has told them of another.
  var known_today = today

  pub fn send(save: fn(Seen<Progress>, Seen<Date>) fails CallError) {
    known_figures = @failed_with else figures.seen

    // allow(unchecked-edit): No refresh changes `known_today`.
    await save(known_figures, Seen.of(@known_today)) catch error {
      @failed_with = if error.code == "changed_elsewhere" { none } else { known_figures }
      if error.kind is not :invalid { fail error }

      // Whatever stopped the press, it says if there's a new day. The screen may not have that yet.
      day = (await Server.site_settings.current() catch _ { fail error }).today
      if day == @known_today { fail error }
      @known_today = day
      fail calls.invalid("Today is {words.weekday_and_date(day, day)}. {error.message}")
    }
  }
}

// A day in a work form. It keeps the one that it opened with, until the person enters another.
pub view DayField(label: Str, opens_with: Date?, ...input) {
  var day = opens_with

  <Field label={label} type="date" value={@day} required .../>
}
