// The end of the season: a title, the honors, and every carpet that found a home.
import ../rules/books { Entry, capital }
import ../saving/saved_best
import ../state
import ../words
import ./parts { CarpetCard }

pub view Finale() {
  live fortune = state.books.fortune()
  live sales = state.books.sales_to_visitors().sorted_by(entry => entry.sale?.week else 0)

  <main class="finale">
    <header>
      <p class="muted">"The tea is drunk and the books are closed. The bazaar calls you"</p>
      <h2 tabindex="-1" autofocus>{words.rank_for(@fortune)}</h2>
      <p class="result">
        "You turned {capital.with_commas()} dinars into " <b>{@fortune.with_commas()}</b>
        ", in cash and stock, and sold visitors {@sales.size.with_noun("carpet", "carpets")}."
      </p>
      if saved_best.fortune is some(best) {
        <p class="record muted">
          if @fortune > best {
            "That beats your best of {best.with_commas()}."
          } else {
            "Your best is {best.with_commas()}."
          }
        </p>
      }
      <button class="primary" on.click={begin_again()}>"Begin a new season"</button>
    </header>
    <Honors sales={@sales}/>
    if not @sales.is_empty() {
      <section class="homes panel">
        <h2>"The carpets that found a home"</h2>
        <div>
          for entry in @sales key entry.carpet.serial {
            <CarpetCard carpet={entry.carpet}>
              <b class="price">"Sold for {entry.takings().with_commas()}"</b>
              <small>{words.fate_of(entry)}</small>
            </CarpetCard>
          }
        </div>
      </section>
    }
  </main>
}

fn begin_again() {
  seen = copy state.season
  if seen.stage == :season_over { state.start_new_season(seen) }
}

fn earned_by(entry: Entry) -> Int { state.books.earned_by_showing(entry.carpet.serial) }

view Honors(sales: List<Entry>) {
  <div class="honors">
    if sales.max_by(entry => entry.profit_at(entry.takings())) is some(best) {
      <section class="panel">
        <h2>"Your best sale"</h2>
        <CarpetCard carpet={best.carpet}>
          <p>
            "Bought for {best.cost.with_commas()}, and sold for {best.takings().with_commas()}."
          </p>
        </CarpetCard>
      </section>
    }
    if state.books.stock().max_by(entry => earned_by(entry)) is some(helper)
        and earned_by(helper) > 0 {
      <section class="panel">
        <h2>"Never sold, never idle"</h2>
        <CarpetCard carpet={helper.carpet}>
          <p>
            "Bought for {helper.cost.with_commas()}, and earned {earned_by(helper).with_commas()} by being shown."
          </p>
        </CarpetCard>
      </section>
    }
  </div>
}
