// The shopkeeper's notebook, with all that's been learned about the visitor.
import ../state
import ../words
import ./deductions { Deductions }
import ./parts { HeartRow }

pub view NotebookPage() {
  <section class="notebook paper" aria-label="Your notebook">
    <h2>"What does {words.name_of(state.visit.visitor)} love?"</h2>
    <p class="aside">"One thing in each row. Each is worth a heart."</p>
    <Deductions calling={state.visit.visitor.calling} notes={state.notes}/>
    if state.visit.shown.is_empty() {
      <p class="aside">"All that they say is true, and will be noted here."</p>
    }
    <ol class="heard" aria-label="What was said">
      for position, seen in state.visit.shown key position {
        <li>
          <div><b>{seen.carpet.name}</b><HeartRow hearts={seen.hearts}/></div>
          <q>{words.reaction_text(state.visit.visitor, seen, position)}</q>
          for place, refusal in state.visit.refusals key place {
            if refusal.serial == seen.carpet.serial {
              <q class="refusal">{words.refusal_text(refusal)}</q>
            }
          }
        </li>
      }
    </ol>
  </section>
}
