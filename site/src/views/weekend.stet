// The screen between two weeks, where the takings are spent.
import widgets/dialog
import ../rules/books { Entry }
import ../rules/game { dealer_price }
import ../rules/notebook { Bounds }
import ../rules/premises { Premises }
import ../rules/visit { Visit }
import ../state
import ../words
import ./customer_book { CustomerBook }
import ./deductions { Deductions }
import ./parts { CarpetCard, InvestButton }
import ./workshop { WorkshopPanel }

pub view Weekend() {
  live sales =
    state.books.sales_to_visitors().filter(entry => entry.sale?.week == state.season.week)
  live takings = @sales.sum(entry => entry.takings())

  <main class="weekend">
    <header>
      <div>
        <h2 tabindex="-1" autofocus>"A walk round the workshops"</h2>
        <p class="takings">
          "This week you sold {@sales.size.with_noun("carpet", "carpets")} for {@takings.with_commas()} dinars. "
          {room_text()}
        </p>
      </div>
      <button class="primary" on.click={state.play(:open_shop)}>
        "Open for week {state.season.week + 1}"
      </button>
    </header>
    if state.season.guest is some(guest) { <GuestNotes guest={guest}/> }
    <CustomerBook/>
    <Lease/>
    <div class="workshops">
      for partner in state.season.partners key partner.workshop {
        <WorkshopPanel partner={partner}/>
      }
    </div>
    <Stockroom/>
  </main>
}

fn room_text() -> Text {
  spare = state.season.premises.rack_size - state.books.stock().size
  if spare > 0 {
    "The rack has room for {spare} more."
  } else {
    "The rack is full, but the dealer below will take a piece off your hands."
  }
}

fn prospectus(premises: Premises) -> Text {
  callings = premises.callings()
  purses = Bounds { least: callings[0].least_budget, most: callings[callings.size - 1].most_budget }
  "Room for {premises.rack_size} carpets. Visitors carry {words.span(purses)} dinars."
}

view GuestNotes(guest: Visit) {
  <section class="guest paper">
    <h2>"{words.title_of(guest.visitor)} is coming back. Your notes:"</h2>
    <Deductions calling={guest.visitor.calling} notes={guest.notes()}/>
  </section>
}

view Lease() {
  <section class="lease panel" aria-label="Your premises">
    <div>
      <small>"You're at the"</small>
      <h2>{state.season.premises.label}</h2>
      <p>{prospectus(state.season.premises)}</p>
    </div>
    if state.season.premises.next() is some((next, lease)) {
      <div>
        <small>"To let"</small>
        <h2>{next.label}</h2>
        <p>{prospectus(next)}</p>
      </div>
      <InvestButton cost={lease} on.invest={state.play(:move_premises)}>
        "Move in for {lease.with_commas()}"
      </InvestButton>
    } else {
      <p>"There's no finer address in the city."</p>
    }
  </section>
}

action offer_to_dealer(entry: Entry) {
  skip if running

  piece = entry.carpet
  question = "Let {piece.name} go for {dealer_price(piece).with_commas()}?"
  detail = "It cost {entry.cost.with_commas()}, and has earned {state.books.earned_by_showing(piece.serial).with_commas()} by being shown."
  if await dialog.confirm(question, detail: detail, accept: "Sell it", decline: "Keep it") {
    // Another tab may have begun a new season meanwhile, in which this serial is another carpet's.
    if state.books.in_stock(piece.serial)?.carpet == piece {
      state.play(:sell_to_dealer(piece.serial))
    }
  }
}

view Stockroom() {
  live stock = state.books.stock()

  <section class="stockroom panel" aria-label="Your rack">
    <header>
      <h2>"Your rack"</h2>
      <span class="muted">"{@stock.size} of {state.season.premises.rack_size}"</span>
    </header>
    if @stock.is_empty() { <p>"It's bare. Buy something to show next week."</p> }
    <ul>
      for entry in @stock key entry.carpet.serial {
        earned = state.books.earned_by_showing(entry.carpet.serial)
        price = dealer_price(entry.carpet).with_commas()
        <li>
          <CarpetCard carpet={entry.carpet}>
            if earned > 0 {
              <span class="earned">"✦ earned {earned.with_commas()}"</span>
            }
            <button
              class="small ghost"
              aria-label="Sell {entry.carpet.name} to the dealer for {price}"
              on.click={offer_to_dealer(entry)}
            >
              "Dealer offers {price}"
            </button>
          </CarpetCard>
        </li>
      }
    </ul>
  </section>
}
