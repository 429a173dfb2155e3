// What a delay would rescue, as the leader sees it when asking and the manager when answering.
import ../../src/delays { Delay }
import ../../src/outlook { Difference }
import ./find_parts { DifferenceList }
import ./words

pub view DelayEffect(delay: Delay) {
  <DifferenceList difference={delay.difference}/>
  if delay.as_ordered is some(change) {
    gained = words.names(change.gained)
    given_up = words.names(change.given_up)
    <p class="muted as-ordered">
      "That's with the crew in its best order. In its present order, the delay would rescue "
      if gained.is_empty() { "nothing" } else { {gained} }
      if not given_up.is_empty() { " and give up {given_up}" }
      "."
    </p>
  }
}

// What the date that the manager is choosing would do.
pub view ChoiceEffect(at_best: Difference, as_ordered: Difference?) {
  gain = words.gain(at_best)

  <div class="stack choice-effect" role="status">
    <div class="stack at-best">
      <p>
        if words.listed_effect(at_best) is some(effect) {
          <strong>"At best, this would {effect}."</strong>
          " The crew could then save {words.overall(gain)}."
        } else if gain == 0 {
          "At best, the crew would save the same number of finds."
        } else {
          "At best, the crew could then save {words.more_finds(gain)}."
        }
      </p>
      <DifferenceList difference={at_best}/>
    </div>
    if as_ordered is some(change) {
      <div class="stack as-ordered">
        if change.gained.is_empty() and change.given_up.is_empty() {
          <p>"In the crew's present order, it rescues nothing and gives up nothing."</p>
        } else {
          <p>"In the crew's present order, it:"</p>
          <DifferenceList difference={change}/>
        }
      </div>
    }
  </div>
}
