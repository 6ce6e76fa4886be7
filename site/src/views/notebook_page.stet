// The shopkeeper's notebook, with all that's been learned about the visitor.
import ../rules/carpet { CarpetSize, Dye, Pattern, Weave }
import ../rules/notebook { Verdict, purse_bounds, verdict_on }
import ../rules/taste { Feature }
import ../state
import ../words
import ./parts { FeatureChip, HeartRow }

pub view NotebookPage() {
  <section class="notebook" aria-label="Your notebook">
    <h2>"What does {words.name_of(state.visit.visitor)} love?"</h2>
    <p class="aside">"One thing in each row. Each is worth a heart."</p>
    <dl>
      <Row label="Color" features={Dye.all.map(dye => Feature.dye(dye))}/>
      <Row label="Pattern" features={Pattern.all.map(pattern => Feature.pattern(pattern))}/>
      <Row label="Size" features={CarpetSize.all.map(size => Feature.size(size))}/>
      <Row label="Knots" features={Weave.all.map(weave => Feature.weave(weave))}/>
      <Purse/>
    </dl>
    <ol class="heard" aria-label="What was said">
      for position, seen in state.visit.shown key position {
        <li>
          <div><b>{seen.carpet.name}</b><HeartRow hearts={seen.hearts}/></div>
          <q>{words.reaction_text(state.visit.visitor, seen, position)}</q>
          for place, refusal in state.visit.refusals key place {
            if refusal.serial == seen.carpet.serial {
              <q class="refusal">{words.refusal_text(refusal)}</q>
            }
          }
        </li>
      }
    </ol>
  </section>
}

table spoken(verdict: Verdict) -> Str {
  :loved     => " (loved)"
  :possible  => ""
  :ruled_out => " (ruled out)"
}

view Row(label: Str, features: List<Feature>) {
  <div>
    <dt>{label}</dt>
    <dd>
      for place, feature in features key place {
        verdict = verdict_on(state.suspects, feature)
        <FeatureChip feature={feature} verdict={verdict}/>
        <span class="sr-only">{spoken(verdict)}</span>
      }
    </dd>
  </div>
}

// The bar stands for all that someone of this calling might carry.
view Purse() {
  live calling = state.visit.visitor.calling
  live purse = purse_bounds(@calling, state.notes)
  live whole = @calling.most_budget - @calling.least_budget

  <div>
    <dt>"Purse"</dt>
    <dd class="purse">
      <b>"{words.span(@purse.least, @purse.most)} dinars"</b>
      <span class="bar">
        <span
          style.left="{100 * (@purse.least - @calling.least_budget) / @whole}%"
          style.right="{100 * (@calling.most_budget - @purse.most) / @whole}%"
        ></span>
      </span>
    </dd>
  </div>
}
