// The regulars, one of whom can be written to each weekend.
import icons { Icon }
import ../art/picture { Picture }
import ../art/portrait { Cameo }
import ../rules/notebook { purse_bounds }
import ../rules/visit { Visit }
import ../state
import ../words
import ./deductions { Deductions }

pub view CustomerBook() {
  live regulars = state.season.regulars.values().sorted_by(last => place_in_book(last))

  <section class="customer-book panel" aria-label="Your customer book">
    <header>
      <h2>"Your customer book"</h2>
      <span class="muted">{@regulars.size.with_noun("regular", "regulars")}</span>
    </header>
    if @regulars.is_empty() {
      <p class="empty-book">"A buyer who's pleased, and has money left, is written in here."</p>
    } else {
      <Letter/>
      <ul class="regulars">
        for last in @regulars key last.visitor.person { <RegularPage last={last}/> }
      </ul>
    }
  </section>
}

// The deepest purse comes first. That goes by the notes, so the order gives no secret away.
fn place_in_book(last: Visit) -> (Int, Int) {
  purse = purse_bounds(last.visitor.calling, last.notes())
  (-(purse.least + purse.most), last.visitor.person)
}

view Letter() {
  <div class="letter">
    <p role="status">
      if state.season.addressee() is some(last) {
        <b>{words.name_of(last.visitor)}</b>" will come fourth next week."
      } else {
        "You may write to one, free. They'll come fourth next week, and the others will wait."
      }
    </p>
    if state.season.letter is not none {
      <button class="link" on.click={state.play(:cancel_letter)}>"Cancel the letter"</button>
    }
  </div>
}

view RegularPage(last: Visit) {
  live visitor = last.visitor
  live is_written_to = state.season.letter == @visitor.person

  fn toggle_letter() {
    state.play(if @is_written_to { :cancel_letter } else { :write_to(@visitor.person) })
  }

  <li class="regular paper" class.written-to={@is_written_to}>
    <div class="who">
      <Cameo person={@visitor.person} class="cameo" aria-hidden="true"/>
      <h3>{words.name_of(@visitor)}" "<small>"the {@visitor.calling.label}"</small></h3>
      // The second half of a double click mustn't take the letter back.
      <button
        class="small"
        aria-label="Write to {words.name_of(@visitor)}"
        aria-pressed={@is_written_to}
        on.click={if event.click_count < 2 { toggle_letter() }}
      >
        if @is_written_to {
          <Icon name={icons.mail_check}/>"Written"
        } else {
          <Icon name={icons.mail}/>"Write"
        }
      </button>
    </div>
    <Deductions calling={@visitor.calling} notes={last.notes()} is_brief={true}/>
    <ul class="purchases" aria-label="What they've bought">
      for entry in state.books.bought_by(@visitor) key entry.carpet.serial {
        sale = entry.sale else continue
        <li>
          <Picture carpet={entry.carpet} is_sideways={true}/>
          <span>
            "Bought " <i>{entry.carpet.name}</i>" for {sale.price.with_commas()}"
            if sale.tip > 0 { " and tipped {sale.tip.with_commas()}" }
            ", week {sale.week}"
          </span>
        </li>
      }
    </ul>
  </li>
}
