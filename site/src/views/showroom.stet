// The screen for a visit.
import ../rules/game { season_weeks }
import ../state
import ../words
import ./counter { Counter }
import ./floor { Floor }
import ./notebook_page { NotebookPage }
import ./rack { Rack }
import ./recap { Recap }
import ./scene { Scene }

pub view Showroom() {
  // The position of an earlier carpet that the player has pulled back to the top.
  var pulled_up: Size? = none
  live on_top = top_position(@pulled_up)

  fn unroll(serial: Int) {
    @pulled_up = none
    state.play(:unroll(serial))
  }

  <main class="showroom">
    <div class="stage">
      <Scene on_top={@on_top} on.unroll={unroll(value)}/>
      <Floor on_top={@on_top} on.choose={@pulled_up = value}/>
    </div>
    <div class="rack-side"><Rack on.unroll={unroll(value)}/></div>
    <div class="counter-side">
      if state.visit.outcome is some(outcome) {
        <Recap outcome={outcome}/>
      } else if @on_top is some(position) and state.visit.shown.get(position) is some(seen) {
        <Counter key={seen.carpet.serial} seen={seen} appraisal={state.visit.appraisal(position)}/>
      } else {
        <Welcome/>
      }
    </div>
    <div class="notes-side"><NotebookPage/></div>
  </main>
}

fn top_position(pulled_up: Size?) -> Size? {
  if state.visit.deal() is some(deal) { return state.visit.position_of(deal.carpet.serial) }
  if state.visit.shown.is_empty() { return none }
  last = state.visit.shown.size - 1
  min(pulled_up else last, last)
}

view Welcome() {
  live visitor = state.visit.visitor

  <section class="welcome panel">
    <h2>
      "{words.name_of(@visitor)} will sit through {@visitor.cups} carpets. Which comes first?"
    </h2>
    if state.books.sales_to_visitors().is_empty() {
      <p>"You have {season_weeks} weeks to turn this shop into a fortune."</p>
    }
    <ul>
      <li>
        <b>"Listen"</b>"Each reaction narrows down what they love, and love is what they pay for."
      </li>
      <li>
        <b>"Mind the order"</b>
        "A dear piece shown early makes later prices feel gentle, unless they fall for it."
      </li>
      <li>
        <b>"Name your price"</b>"They buy one carpet at most, and it can be any that they've seen."
      </li>
    </ul>
    if state.books.stock().is_empty() {
      <button on.click={state.play(:say_goodbye)}>
        "Apologize, since you have nothing to show"
      </button>
    }
  </section>
}
