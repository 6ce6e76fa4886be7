// The stock, from which the player picks the next carpet to unroll.
import ../art/picture { Picture }
import ../rules/books { Entry }
import ../rules/taste { features_of }
import ../state
import ../words
import ./parts { FeatureChip }

pub view Rack(on.unroll: Int) {
  live stock = state.books.stock()

  <section class="rack panel" aria-label="The rack">
    <header>
      <h2>"The rack"</h2>
      <span class="muted">"{state.visit.cups_left().with_noun("cup", "cups")} of tea left"</span>
    </header>
    if @stock.is_empty() {
      <p class="muted">"The rack is bare. The workshops can fill it at the end of the week."</p>
    }
    <ul>
      for entry in @stock key entry.carpet.serial {
        <li><RackCard entry={entry} on.unroll={on.unroll(entry.carpet.serial)}/></li>
      }
    </ul>
  </section>
}

view RackCard(entry: Entry, on.unroll) {
  live piece = entry.carpet

  <button
    class="plain rolled"
    aria-label="Unroll {@piece.name}"
    aria-description="{words.describe(@piece.design)}, tagged {@piece.tag}"
    disabled={not state.visit.can_unroll(@piece.serial)}
    on.click={on.unroll()}
  >
    <Picture carpet={@piece} class="thumb"/>
    <span class="name">{@piece.name}</span>
    <span class="tag">{@piece.tag.with_commas()}</span>
    <span class="features">
      for place, feature in features_of(@piece.design) key place {
        <FeatureChip feature={feature}/>
      }
    </span>
  </button>
}
