// The two ways to show what another date for a zone would do.
import ../../src/what_if { Impact }
import ./find_parts { DifferenceList }
import ./words

// For a delay that the leader is asking for, under a heading that has given its total.
pub view DelayImpact(impact: Impact) {
  <DifferenceList difference={impact.at_best}/>
  if impact.as_ordered is some(change) {
    gained = words.names(change.gained)
    given_up = words.names(change.given_up)
    <p class="muted as-ordered">
      "That's with the crew in its best order. In its present order, the delay would rescue "
      if gained.is_empty() { "nothing" } else { {gained} }
      if not given_up.is_empty() { " and give up {given_up}" }
      "."
    </p>
  }
}

// For a date that the manager is choosing in a form, which may be sooner or later.
pub view DateImpact(impact: Impact) {
  gain = impact.at_best.gain()

  <div class="stack date-impact" role="status">
    <div class="stack at-best">
      <p>
        if words.listed_effect(impact.at_best) is some(effect) {
          <strong>"At best, this would {effect}."</strong>
          " The crew could then save {words.overall(gain)}."
        } else if gain == 0 {
          "At best, the crew would save the same number of finds."
        } else {
          "At best, the crew could then save {words.more_finds(gain)}."
        }
      </p>
      <DifferenceList difference={impact.at_best}/>
    </div>
    if impact.as_ordered is some(change) {
      <div class="stack as-ordered">
        if change.gained.is_empty() and change.given_up.is_empty() {
          <p>"In the crew's present order, it rescues nothing and gives up nothing."</p>
        } else {
          <p>"In the crew's present order, it:"</p>
          <DifferenceList difference={change}/>
        }
      </div>
    }
  </div>
}
