// The stock, from which the player picks the next carpet to unroll.
import ../art/picture { Picture }
import ../deduced
import ../rules/books { Entry }
import ../rules/carpet { Carpet }
import ../rules/notebook { hearts_bounds, verdict_on }
import ../rules/taste { features_of }
import ../rules/worth { appraise }
import ../state
import ../words
import ./parts { FeatureChip }

pub view Rack(on.unroll: Int) {
  live stock = state.books.stock()

  <section class="rack panel" aria-label="The rack">
    <header>
      <h2>"The rack"</h2>
      <span class="muted">"{state.visit.cups_left().with_noun("cup", "cups")} of tea left"</span>
    </header>
    if @stock.is_empty() {
      <p class="muted">"The rack is bare. The workshops can fill it at the end of the week."</p>
    }
    <ul>
      for entry in @stock key entry.carpet.serial {
        <li class.on-floor={state.visit.has_seen(entry.carpet.serial)}>
          <RackCard entry={entry} on.unroll={on.unroll(entry.carpet.serial)}/>
        </li>
      }
    </ul>
  </section>
}

view RackCard(entry: Entry, on.unroll) {
  live piece = entry.carpet
  live earned = state.books.earned_by_showing(@piece.serial)

  <button
    class="plain rolled"
    aria-label="Unroll {@piece.name}"
    aria-description="{words.describe(@piece.design)}, tagged {@piece.tag}"
    disabled={not state.visit.can_unroll(@piece.serial)}
    on.click={on.unroll()}
  >
    <Picture carpet={@piece} class="thumb"/>
    <span class="name">{@piece.name}</span>
    <span class="tag">{@piece.tag.with_commas()}</span>
    <span class="features">
      for place, feature in features_of(@piece.design) key place {
        <FeatureChip feature={feature} verdict={verdict_on(deduced.suspects, feature)}/>
      }
    </span>
    <span class="outlook">
      if state.visit.has_seen(@piece.serial) {
        "On the floor"
      } else if state.visit.can_unroll(@piece.serial) and not state.notes.reactions.is_empty() {
        <Forecast carpet={@piece}/>
      } else {
        "Cost {entry.cost.with_commas()}"
      }
      if @earned > 0 {
        <span class="earned">"✦ earned {@earned.with_commas()}"</span>
      }
    </span>
  </button>
}

// How a carpet would go down, if it were the next one to be unrolled.
view Forecast(carpet: Carpet) {
  live hearts = hearts_bounds(deduced.suspects, carpet.design)
  live worst = appraise(state.visit.shown, carpet, @hearts.least).net_percent()
  live best = appraise(state.visit.shown, carpet, @hearts.most).net_percent()

  <span class="forecast">
    <span class="heart">"♥ "</span>
    {words.span(@hearts)}
    <span class.gain={@worst > 0} class.loss={@best < 0}>
      " · "
      if @worst != @best { "{words.signed(@worst)} to " }
      "{words.signed(@best)}% if next"
    </span>
  </span>
}
