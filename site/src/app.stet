// The frame of the page, round whichever screen the season has reached.
import icons { Icon }
import widgets/dialog
import widgets/toasts
import ./keyboard
import ./rules/game { season_weeks }
import ./saving/opening
import ./saving/saved_season
import ./state
import ./views/finale { Finale }
import ./views/help { HelpDialog }
import ./views/ledger { LedgerDialog }
import ./views/save_sign { SaveSign }
import ./views/showroom { Showroom }
import ./views/weekend { Weekend }

// A carpet goes to the dealer only once the player has agreed to his offer.
claim before state.play(move) {
  if move is :sell_to_dealer(_) { dialog.confirm returned true }
}

// A season that's still being played is given up only once the player has agreed to that.
claim before state.start_new_season(seen) {
  seen.stage == :season_over or dialog.confirm returned true
}

// Whatever a screen does, it can save a season only by making a move or beginning a new one. The
// other two are private to their files, so no screen can call them.
claim never uses Storage.set except [
  state.play,
  state.start_new_season,
  opening.open_season,
  saved_season.settle_and_renew_spare,
]

// Each screen starts at its top, however far down the last one was left.
task scroll_to_top {
  restart on state.season.stage, state.season.turn

  Window.scroll_to("page")
}

// A toast with a button goes when its task stops, which is at the first move in any tab.
task tell_of_lost_season {
  run while saved_season.is_lost and not opening.is_under_way

  // A screen reader announces only what's added to a list of toasts that it has already seen.
  await sleep(100ms)
  _ = await toasts.show_with_button(
    "Your saved season couldn't be read, so this is a new one. The old one has been kept in this browser.",
    "Got it",
    kind: :warning,
    duration: 0s,
  )
}

view Page() {
  <div id="page" class="page dark" on.mount={keyboard.listen()}>
    if opening.is_under_way {
      <p class="opening muted">"Opening the shop…"</p>
    } else {
      <TopBar/>
      match state.season.stage {
        :showroom => <Showroom key={(state.season.week, state.season.turn)}/>
        :workshops => <Weekend/>
        :season_over => <Finale/>
      }
    }
    <dialog.ConfirmDialog/>
    <toasts.ToastList/>
  </div>
}

view TopBar() {
  var is_ledger_open = false
  var is_help_open = false

  <header class="top-bar">
    <h1>"The Next Carpet Down"</h1>
    <p class="calendar">{calendar_text()}</p>
    <SaveSign/>
    <p class="cash"><b>{state.books.cash.with_commas()}</b>" dinars"</p>
    <nav>
      <button class="ghost small" on.click={@is_ledger_open = true}>
        <Icon name={icons.book_open}/><span>"Ledger"</span>
      </button>
      <button class="ghost small" on.click={@is_help_open = true}>
        <Icon name={icons.scroll_text}/><span>"How to play"</span>
      </button>
    </nav>
  </header>
  if @is_ledger_open { <LedgerDialog on.close={@is_ledger_open = false}/> }
  if @is_help_open { <HelpDialog on.close={@is_help_open = false}/> }
}

fn calendar_text() -> Text {
  week = "Week {state.season.week} of {season_weeks}"
  match state.season.stage {
    :showroom => "{week} · Visitor {state.season.turn} of {state.season.visits_this_week()}"
    :workshops => "{week} · At the workshops"
    :season_over => "The season is over"
  }
}
