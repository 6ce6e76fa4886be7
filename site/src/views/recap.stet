// How a visit turned out, and what the visitor had been keeping to themselves.
import ../rules/game { season_weeks }
import ../rules/taste { Feature }
import ../rules/visit { Credit, Deal, Outcome, Visit }
import ../state
import ../words
import ./parts { FeatureChip }

pub view Recap(outcome: Outcome) {
  live name = words.name_of(state.visit.visitor)
  live is_in_book = state.season.regulars.has(state.visit.visitor.person)

  <section class="recap panel" aria-label="How it went">
    <div>
      match outcome {
        :sold(deal) => <SaleStory deal={deal} is_limit_secret={@is_in_book}/>
        :said_goodbye => <h2>"{@name} left empty-handed"</h2>
        :invited_back => <h2>"{@name} will be back next week"</h2>
        :walked_out => <h2>"{@name} lost patience, and left"</h2>
      }
    </div>
    <div class="secrets">
      if outcome == :invited_back {
        <p class="muted">"You keep your notes, so have a workshop weave what they love."</p>
      } else if @is_in_book {
        <p class="book-news gain">{words.in_book_text(state.visit)}</p>
        <p class="muted">"You keep your notes, and can write to them at any weekend."</p>
      } else {
        if state.season.hindrance() is some(hindrance)
            and (outcome is :sold(_) or state.visit.is_by_regular()) {
          <p class="book-news">{words.out_of_book_text(state.visit, hindrance)}</p>
        }
        <Secrets/>
      }
      <button class="primary" autofocus on.click={state.play(:carry_on)}>{onward_label()}</button>
    </div>
  </section>
}

fn onward_label() -> Str {
  if state.season.turn < state.season.visits_this_week() { return "Next visitor" }
  if state.season.week < season_weeks { "Visit the workshops" } else { "Close the books" }
}

view SaleStory(deal: Deal, is_limit_secret: Bool) {
  live entry = state.books.entry_for(deal.carpet)
  live profit = @entry.profit_at(deal.price)

  // These come from the books, so that a saved season's recap agrees with its ledger.
  live credits = @entry.sale?.credits else []

  <h2>"Sold for " <b>{deal.price.with_commas()}</b></h2>
  <p class="profit">
    "{deal.carpet.name} cost {@entry.cost.with_commas()}, so you {words.outcome_of(@profit)}."
  </p>
  if deal.tip > 0 { <p class="tip">{words.tip_text(state.visit, deal)}</p> }
  if not is_limit_secret and state.visit.limit_for_deal() is some(limit) {
    <p class="limit">
      if limit == deal.price and deal.tip > 0 {
        "They'd have gone no higher on the price."
      } else if limit == deal.price {
        "You got the very last dinar."
      } else {
        "They'd have gone to {limit.with_commas()}."
      }
    </p>
  }
  for place, credit in @credits key place {
    <p class="credit">{credit_text(credit)}</p>
  }
}

fn credit_text(credit: Credit) -> Text {
  how = match credit.role {
    :anchor => "by making it feel gentle"
    :foil => "by making the knots look finer"
  }

  "✦ {credit.helper.name} earned {credit.dinars.with_commas()} of the price, {how}."
}

fn purse_text(visit: Visit) -> Text {
  (name, budget) = (words.name_of(visit.visitor), visit.visitor.budget)
  if not visit.is_by_regular() { return "All along, {name} had {budget.with_commas()} dinars" }
  "{name} first came with {budget.with_commas()} dinars, brought {visit.purse().with_commas()} today"
}

view Secrets() {
  live visitor = state.visit.visitor
  live loved = [
    Feature.dye(@visitor.taste.dye),
    :pattern(@visitor.taste.pattern),
    :size(@visitor.taste.size),
    :weave(@visitor.taste.weave),
  ]

  <p class="muted">"{purse_text(state.visit)}, and loved"</p>
  <p class="loves">
    for place, feature in @loved key place { <FeatureChip feature={feature} verdict={:loved}/> }
  </p>
}
