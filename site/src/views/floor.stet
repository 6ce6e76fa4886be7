// The carpets that have been shown, in order. Any of them can be pulled back to the top.
import ../art/picture { Picture }
import ../deduced
import ../rules/carpet { Price }
import ../state
import ../words
import ./parts { HeartRow }

pub view Floor(on_top: Size?, on.choose: Size) {
  <ol class="floor" aria-label="On the floor">
    for position in 0..state.visit.visitor.cups {
      <li>
        if state.visit.shown.get(position) is some(seen) {
          profit = sure_profit(position)
          <button
            class="plain"
            aria-label="Go back to {seen.carpet.name}"
            aria-description={profit.map(
              it => "At its highest sure price, you'd {words.outcome_of(it)}."
            )}
            aria-pressed={position == on_top}
            disabled={not state.visit.is_open()}
            on.click={on.choose(position)}
          >
            <Picture carpet={seen.carpet} is_sideways={true}/>
            <span class="verdict">
              <HeartRow hearts={seen.hearts}/>
              <b class="worth">"≈{state.visit.appraisal(position).worth().with_commas()}"</b>
              if profit is some(dinars) {
                <span
                  class="sure"
                  class.gain={dinars > 0}
                  class.loss={dinars < 0}
                  title="Your profit or loss, at its highest sure price"
                >
                  <small>
                    {if dinars < 0 { "loss " } else { "profit " }}
                  </small>
                  <b>{words.signed(dinars)}</b>
                </span>
              }
            </span>
          </button>
        } else {
          <span class="vacant" aria-hidden="true">{position + 1}</span>
        }
      </li>
    }
  </ol>
}

// What a carpet would make at its highest sure price, if it has one and can still be sold.
fn sure_profit(position: Size) -> Int? {
  if not state.visit.is_open() { return none }
  entry = try state.books.in_stock(state.visit.shown[position].carpet.serial)
  price = try Price.of(deduced.limit_for(state.visit.appraisal(position).worth()).least)
  entry.profit_at(price)
}
