// A form closes when its find leaves the screen. But if it's a new day that takes the find off the
// crew's card, the form may be for the day before. So the find is held there until the form closes.
import time { Date }
import ../../src/outlook { Outlook }
import ../../src/plan { Plan }

data OpenForm { find_id: Text, opened_on: Date }

// `find` is the one to show: the started one, or else one that's held, or else `next`.
pub helper holding(plan: Plan, next: Outlook?) {
  var open_form: OpenForm? = none

  live held = if @open_form is some(open) and open.opened_on != plan.today {
    (plan.queue + plan.lost).first_where(it => it.id == open.find_id)
  } else {
    none
  }

  pub live find = plan.in_hand else @held else next

  pub fn set_form_open(is_open: Bool) {
    @open_form = if is_open and @find is some(find) {
      OpenForm { find_id: find.id, opened_on: plan.today }
    } else {
      none
    }
  }

  // A form that left with its find can't say that it has closed, so this forgets it.
  task forget_form {
    run while @open_form is some(open) and @find?.id != open.find_id

    @open_form = none
  }
}
