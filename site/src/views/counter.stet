// Where the player sees what a carpet seems worth, and names its price.
import ../deduced
import ../keyboard
import ../rules/books { Entry }
import ../rules/carpet { Price }
import ../rules/notebook { Bounds, tip_bounds }
import ../rules/regulars { is_pleasing, most_to_please }
import ../rules/visit { patience }
import ../rules/visitor { Reaction }
import ../rules/worth { Appraisal, Sway, grades_finer }
import ../state
import ../words
import ./parts { HeartRow }

pub view Counter(seen: Reaction, appraisal: Appraisal) {
  <section class="counter panel" aria-label="Name a price">
    <Reckoning seen={seen} appraisal={appraisal}/>
    <PriceForm seen={seen} appraisal={appraisal}/>
  </section>
}

table foil_text(grades: Int) -> Str {
  ..=-1 => "Looks coarser after"
  0     => "Same knots as"
  else  => "Looks finer after"
}

view Reckoning(seen: Reaction, appraisal: Appraisal) {
  <div>
    <h2>{seen.carpet.name}</h2>
    <dl class="reckoning">
      <div><dt>"On the tag"</dt><dd>{seen.carpet.tag.with_commas()}</dd></div>
      <div>
        <dt>"To their taste " <HeartRow hearts={seen.hearts}/></dt>
        <Change dinars={appraisal.alone - seen.carpet.tag}/>
      </div>
      if appraisal.anchor is some(sway) {
        <SwayLine appraisal={appraisal} sway={sway} text="Feels gentle after"/>
      }
      if appraisal.foil is some(sway) {
        text = foil_text(grades_finer(sway.source, seen.carpet))
        <SwayLine appraisal={appraisal} sway={sway} text={text}/>
      }
      if appraisal.spoiler is some(sway) {
        <SwayLine appraisal={appraisal} sway={sway} text="Spoiled by"/>
      }
      <div class="total">
        <dt>"Seems worth about"</dt><dd>{appraisal.worth().with_commas()}</dd>
      </div>
    </dl>
  </div>
}

view SwayLine(appraisal: Appraisal, sway: Sway, text: Str) {
  <div>
    <dt>"{text} " <i>{sway.source.name}</i></dt>
    <Change dinars={appraisal.dinars(sway)}/>
  </div>
}

view Change(dinars: Int) {
  <dd class.gain={dinars > 0} class.loss={dinars < 0}>{words.signed(dinars)}</dd>
}

view PriceForm(seen: Reaction, appraisal: Appraisal) {
  var price: Price? = Price.of(max(1, deduced.limit_for(appraisal.worth()).least))
  live limit = deduced.limit_for(appraisal.worth())
  live tries_left = patience - state.visit.refusals.size

  // A price that's sure to be refused can't be asked, so a double click never costs two tries.
  live is_askable = @price is some(asked) and asked <= @limit.most

  fn ask() {
    if @is_askable and @price is some(asked) {
      state.play(:ask(seen.carpet.serial, asked))
      if state.visit.is_open() { keyboard.return_to_field("price") }
    }
  }

  <form class="haggle" on.submit={ask()}>
    <div class="asking">
      <label for="price">"Your price"</label>
      <input id="price" inputmode="numeric" autocomplete="off" value={edit @price}/>
      <button class="primary" disabled={not @is_askable}>"Ask"</button>
    </div>
    <Gauge limit={@limit} price={@price} on.slide={@price = value}/>
    <Prospects entry={state.books.entry_for(seen.carpet)} limit={@limit} price={@price}/>
    <Pleasing seen={seen} price={edit @price}/>
    <div class="leave">
      <span class="tries" class.loss={@tries_left == 1}>
        "{@tries_left.with_noun("try", "tries")} left"
      </span>
      if state.season.can_invite_back() {
        <button
          type="button"
          class="link"
          title="End this visit, and have them come again next week"
          on.click={state.play(:invite_back)}
        >
          "Invite back"
        </button>
      }
      <button type="button" class="link" on.click={state.play(:say_goodbye)}>"Say goodbye"</button>
    </div>
  </form>
}

// A slider that's green where a sale is sure, amber where it's a gamble and red where it's
// hopeless.
view Gauge(limit: Bounds, price: Price?, on.slide: Price?) {
  live margin = max(4, (limit.most - limit.least) / 4)
  live lowest = max(0, limit.least - @margin)
  live highest = limit.most + @margin

  <input
    type="range"
    class="gauge"
    aria-label="Slide the price"
    min={@lowest}
    max={@highest}
    value={(price else 0).clamp(@lowest, @highest)}
    on.input={on.slide(Price.of(value))}
    style.--sure="{100 * (limit.least - @lowest) / (@highest - @lowest)}%"
    style.--hopeless="{100 * (limit.most - @lowest) / (@highest - @lowest)}%"
  />
}

view Prospects(entry: Entry, limit: Bounds, price: Price?) {
  <p class="prospects">
    if price is some(asked) {
      profit = entry.profit_at(asked)
      <span class="odds">
        if asked <= limit.least {
          <b class="gain">"A sure sale. "</b>
        } else if asked <= limit.most {
          <b class="gamble">"A gamble. "</b>
        } else {
          <b class="loss">"Hopeless. "</b>
        }
        "Their limit is {words.span(limit)}."
      </span>
      <span class="margin" class.loss={profit < 0}>
        "It cost {entry.cost.with_commas()}, so you'd {words.outcome_of(profit)}."
      </span>
    } else {
      <span class="odds loss">"Name a whole number of dinars, from 1 to 99,999."</span>
    }
  </p>
}

view Pleasing(seen: Reaction, edit price: Price?) {
  <div class="pleasing">
    if most_to_please(seen.carpet.tag, seen.hearts) is some(most) {
      <p>
        if @price is some(asked) {
          if is_pleasing(seen.carpet.tag, seen.hearts, asked) {
            <b class="gain">"Would please. "</b>
          } else {
            <b class="loss">"Won't please. "</b>
          }
        }
        "Worth {most.with_commas()} at home."
        if @price is some(asked) { <TipForecast seen={seen} price={asked}/> }
      </p>
      <button
        type="button"
        class="small"
        title="The highest price that would please"
        on.click={@price = Price.of(most)}
      >
        "Fill in {most.with_commas()}"
      </button>
    } else {
      <p><b class="loss">"Won't please. "</b>"That takes two hearts or more."</p>
    }
  </div>
}

// This goes by the notes, since a tip that falls short would give the purse away.
view TipForecast(seen: Reaction, price: Price) {
  live tip = tip_bounds(state.visit.visitor.calling, state.notes, seen, price)

  if @tip.most > 0 {
    " "
    <span class="tip">
      "They'd tip {if @tip.least < @tip.most { "up to " } else { "" }}{@tip.most.with_commas()}."
    </span>
  }
}
