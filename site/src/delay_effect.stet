// What a delay would rescue, as the leader sees it when asking and the manager when answering.
import locale
import ../../src/delays { Delay }
import ./find_parts { DifferenceList }

pub view DelayEffect(delay: Delay) {
  <DifferenceList difference={delay.difference}/>
  if delay.as_ordered is some(change) {
    gained = locale.list(change.gained.map(find => find.name))
    given_up = locale.list(change.given_up.map(find => find.name))
    <p class="muted as-ordered">
      "That's with the crew in its best order. In its present order, the delay would rescue "
      if gained.is_empty() { "nothing" } else { {gained} }
      if not given_up.is_empty() { " and give up {given_up}" }
      "."
    </p>
  }
}
