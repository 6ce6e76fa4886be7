// The frame of the page, round whichever screen the season has reached.
import ./rules/game { season_weeks, visitors_a_week }
import ./state
import ./views/showroom { Showroom }

view Page() {
  <div class="page dark">
    <TopBar/>
    <Showroom key={(state.season.week, state.season.turn)}/>
  </div>
}

view TopBar() {
  <header class="top-bar">
    <h1>"The Next Carpet Down"</h1>
    <p class="calendar">
      "Week {state.season.week} of {season_weeks} · Visitor {state.season.turn} of {visitors_a_week}"
    </p>
    <p class="cash"><b>{state.books.cash.with_commas()}</b>" dinars"</p>
  </header>
}
