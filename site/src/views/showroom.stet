// The screen for a visit.
import ../state
import ./notebook_page { NotebookPage }
import ./rack { Rack }
import ./scene { Scene }

pub view Showroom() {
  live on_top: Size? = if state.visit.shown.is_empty() { none } else { state.visit.shown.size - 1 }

  <main class="showroom">
    <div class="stage"><Scene on_top={@on_top}/></div>
    <div class="rack-side"><Rack on.unroll={state.play(:unroll(value))}/></div>
    <div class="notes-side"><NotebookPage/></div>
  </main>
}
