// What the notes on a visitor prove about their taste and their purse.
import ../rules/carpet { CarpetSize, Dye, Pattern, Weave }
import ../rules/notebook { Verdict, purse_bounds, suspects, verdict_on }
import ../rules/taste { Feature, Taste }
import ../rules/visitor { Calling, Notes }
import ../words
import ./parts { FeatureChip }

// A brief page leaves out what's been ruled out.
pub view Deductions(calling: Calling, notes: Notes, is_brief: Bool = false) {
  live tastes = suspects(notes.reactions)

  <dl>
    <Row
      label="Color"
      tastes={@tastes}
      features={Dye.all.map(it => Feature.dye(it))}
      is_brief={is_brief}
    />
    <Row
      label="Pattern"
      tastes={@tastes}
      features={Pattern.all.map(it => Feature.pattern(it))}
      is_brief={is_brief}
    />
    <Row
      label="Size"
      tastes={@tastes}
      features={CarpetSize.all.map(it => Feature.size(it))}
      is_brief={is_brief}
    />
    <Row
      label="Knots"
      tastes={@tastes}
      features={Weave.all.map(it => Feature.weave(it))}
      is_brief={is_brief}
    />
    <Purse calling={calling} notes={notes}/>
  </dl>
}

table spoken(verdict: Verdict) -> Str {
  :loved     => " (loved), "
  :possible  => ", "
  :ruled_out => " (ruled out), "
}

view Row(label: Str, tastes: List<Taste>, features: List<Feature>, is_brief: Bool) {
  <div>
    <dt>{label}</dt>
    <dd>
      for place, feature in features key place {
        verdict = verdict_on(tastes, feature)
        if is_brief and verdict == :ruled_out { continue }
        <FeatureChip feature={feature} verdict={verdict}/>
        <span class="sr-only">{spoken(verdict)}</span>
      }
    </dd>
  </div>
}

// The bar stands for all that someone of this calling might carry, which can be next to nothing
// once they've bought.
view Purse(calling: Calling, notes: Notes) {
  live purse = purse_bounds(calling, notes)
  live lowest = if notes.spent > 0 { 0 } else { calling.least_budget }
  live whole = calling.most_budget - @lowest

  <div>
    <dt>"Purse"</dt>
    <dd class="purse">
      <b>
        "{words.span(@purse)} {if @purse.most == 1 { "dinar" } else { "dinars" }}"
        if notes.spent > 0 { " left" }
      </b>
      <span class="bar">
        <span
          style.left="{100 * (@purse.least - @lowest) / @whole}%"
          style.right="{100 * (calling.most_budget - @purse.most) / @whole}%"
        ></span>
      </span>
    </dd>
  </div>
}
