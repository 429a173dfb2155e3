// Offers the best order, or as a second choice, one that saves more by missing a kept find.
import calls
import icons { Icon }
import widgets/toasts
import ../../src/offers { Choice, Terms }
import ./find_parts { DifferenceList }
import ./words
import ../../src/plan

pub view OfferCard(terms: Terms, may_adopt: Bool, edit previewed: Choice?) {
  live decision = calls.deciding_on(terms)
  live is_quiet = terms.choice is :second

  <article
    class="card stack advice"
    class.suggestion={not @is_quiet}
    class.second-choice={@is_quiet}
  >
    <Headline terms={terms}/>
    <DifferenceList difference={terms.difference}/>
    <footer class="row">
      if may_adopt {
        <button
          class={if @is_quiet { "small" } else { "primary" }}
          on.click={
            await Server.plan.adopt(@decision.seen)
            toasts.show("The crew now follows the suggested order.", kind: :success)
          }
        >
          {adopt_label(terms.choice)}
        </button>
      }
      <button
        class.ghost={@is_quiet}
        class.small={@is_quiet}
        on.click={@previewed = if @previewed == terms.choice { none } else { terms.choice }}
      >
        if @previewed == terms.choice {
          "Show the present order"
        } else {
          {preview_label(terms.choice)}
        }
      </button>
      if not may_adopt { <small class="muted">"The crew leader decides."</small> }
    </footer>
  </article>
}

view Headline(terms: Terms) {
  gain = terms.difference.gain()

  if terms.choice is :second {
    <h2>"A second choice saves {words.more_finds(gain)}"</h2>
    <p class="muted">"It saves the greatest number, but not {words.names(terms.misses)}."</p>
  } else if words.listed_effect(terms.difference) is some(effect) {
    <h2><Icon name={icons.shuffle}/>"Another order would {effect}"</h2>
    <p>"It saves {words.overall(gain)}."</p>
  } else {
    <h2><Icon name={icons.shuffle}/>"Another order saves {words.more_finds(gain)}"</h2>
  }
}

table adopt_label(choice: Choice) -> Str {
  :best   => "Use this order"
  :second => "Use the second choice"
}

table preview_label(choice: Choice) -> Str {
  :best   => "Preview it"
  :second => "Preview the second choice"
}
