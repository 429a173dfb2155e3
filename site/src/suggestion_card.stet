// Offers the best order, and as a second choice, one that saves more by missing a kept find.
import calls
import icons { Icon }
import widgets/toasts
import ../../src/plan { Suggestion }
import ./find_parts { DifferenceList }
import ./words

pub table Choice | adopt: Str              | preview: Str {
  best           | "Use this order"        | "Preview it"
  second         | "Use the second choice" | "Preview the second choice"
}

pub view SuggestionCard(suggestion: Suggestion, may_adopt: Bool, edit previewed: Choice?) {
  live gain = words.gain(suggestion.difference)

  <article class="card stack advice suggestion">
    if words.listed_effect(suggestion.difference) is some(effect) {
      <h2><Icon name={icons.shuffle}/>"Another order would {effect}"</h2>
      <p>"It saves {words.overall(@gain)}."</p>
    } else {
      <h2><Icon name={icons.shuffle}/>"Another order saves {words.more_finds(@gain)}"</h2>
    }
    <DifferenceList difference={suggestion.difference}/>
    <Buttons
      choice={:best}
      suggestion={suggestion}
      may_adopt={may_adopt}
      previewed={edit @previewed}
    />
  </article>
}

pub view SecondChoiceCard(suggestion: Suggestion, may_adopt: Bool, edit previewed: Choice?) {
  <article class="card stack advice second-choice">
    <h2>"A second choice saves {words.more_finds(words.gain(suggestion.difference))}"</h2>
    <p class="muted">"It saves the greatest number, but not {words.names(suggestion.misses)}."</p>
    <DifferenceList difference={suggestion.difference}/>
    <Buttons
      choice={:second}
      suggestion={suggestion}
      may_adopt={may_adopt}
      previewed={edit @previewed}
    />
  </article>
}

view Buttons(choice: Choice, suggestion: Suggestion, may_adopt: Bool, edit previewed: Choice?) {
  live decision = calls.deciding_on(suggestion)
  live is_quiet = choice is :second

  <footer class="row">
    if may_adopt {
      <button
        class={if @is_quiet { "small" } else { "primary" }}
        on.click={
          await Server.plan.adopt(@decision.seen)
          toasts.show("The crew now follows the suggested order.", kind: :success)
        }
      >
        {choice.adopt}
      </button>
    }
    <button
      class.ghost={@is_quiet}
      class.small={@is_quiet}
      on.click={@previewed = if @previewed == choice { none } else { choice }}
    >
      if @previewed == choice { "Show the present order" } else { {choice.preview} }
    </button>
    if not may_adopt { <small class="muted">"The crew leader decides."</small> }
  </footer>
}
