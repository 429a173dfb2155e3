// Offers an order that would save more than the present one.
import calls
import icons { Icon }
import widgets/toasts
import ../../src/plan { Suggestion }
import ./find_parts { DifferenceList }
import ./words

pub view SuggestionCard(suggestion: Suggestion, may_adopt: Bool, edit is_previewing: Bool) {
  live decision = calls.deciding_on(suggestion)
  live gain = words.gain(suggestion.difference)

  <article class="card stack advice suggestion">
    <h2>
      <Icon name={icons.shuffle}/>"Another order saves {words.more_finds(@gain)}"
    </h2>
    <DifferenceList difference={suggestion.difference}/>
    <footer class="row">
      if may_adopt {
        <button
          class="primary"
          on.click={
            await Server.plan.adopt(@decision.seen)
            toasts.show("The crew now follows the suggested order.", kind: :success)
          }
        >
          "Use this order"
        </button>
      }
      <button on.click={@is_previewing = not @is_previewing}>
        if @is_previewing { "Show the present order" } else { "Preview it" }
      </button>
      if not may_adopt { <small class="muted">"The crew leader decides."</small> }
    </footer>
  </article>
}
