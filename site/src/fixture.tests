// What the page's tests share: ways to open it, to press its buttons and to read it.
import json
import test_tabs { BrowserTab, css, open_blank_tab, wait }
import ./rules/game { Game }
import ./rules/samples { dilara }
import ./rules/seasons { finished_season, garden_season, known_season, played, rich_weekend }

// Opens the page with this text as its saved season, or with none.
pub fn open_with_save(text: Str?) -> BrowserTab {
  tab = open_blank_tab()
  tab.store(:local, "season", text)
  tab.visit("/")
  tab
}

pub fn open_shop(season: Game = known_season()) -> BrowserTab {
  open_with_save(json.encode(season))
}

// The end of the first week, in which nothing was sold.
pub fn open_workshops() -> BrowserTab {
  open_shop(played(known_season(turn: 3), [:say_goodbye, :carry_on]))
}

pub fn ask(tab: BrowserTab, price: Int) {
  tab.type("Your price", "{price}")
  tab.click("Ask")
}

pub fn unroll(tab: BrowserTab, names: [Str]) {
  for name in names { tab.click("Unroll {name}") }
}

pub const dearest_on_rack = css(".rack li:first-child button")

// Shows the visitor one carpet and says goodbye, which brings up the recap.
pub fn say_goodbye(tab: BrowserTab) {
  for button in [dearest_on_rack, "Say goodbye"] { tab.click(button) }
}

// The same, and then leaves the recap. Give `onward` to check what its button is called.
pub fn see_out(tab: BrowserTab, onward: Str = css(".recap .primary")) {
  say_goodbye(tab)
  tab.click(onward)
}

// A button that makes a move, whichever screen the tab is at.
pub fn onward_button(tab: BrowserTab) -> Text {
  buttons = [".recap .primary", ".haggle .primary:enabled", "main > header .primary"]
  buttons.map(button => css(button)).first_where(button => tab.count(button) > 0)
    else dearest_on_rack
}

pub fn play_on(tab: BrowserTab) {
  wait(1s)
  tab.click(onward_button(tab))
}

pub const start_over_presses: List<Text> = ["How to play", "Start a new season…", "Give it up"]

pub fn start_over(tab: BrowserTab) {
  for button in start_over_presses { tab.click(button) }
}

// Opens a workshop's commission dialog, and presses these choices.
pub fn design_at(tab: BrowserTab, workshop: Str, choices: [Str]) {
  tab.click(css(`[data-workshop="` + workshop + `"] .order`))
  for choice in choices { tab.click(choice) }
}

// The cells of one carpet's line, in a ledger that's open.
pub fn ledger_row(tab: BrowserTab, name: Str) -> List<Text> {
  cells = tab.texts(css(".lines tbody td"))
  start = cells.find_where(cell => cell == name) else panic("{name} has no line")
  cells[start..start + 7]
}

pub fn cash_in(tab: BrowserTab) -> Int {
  tab.texts(css(".cash b"))[0].replace(",", "").to_int() else panic("the cash isn't a number")
}

// The first weekend, after Dilara has paid 180 for the garden rug. She has 257 left.
pub fn open_with_dilara_in_book() -> BrowserTab {
  tab = open_shop(garden_season(dilara, turn: 3))
  unroll(tab, ["Silk Rug", "Garden Rug"])
  for button in ["Fill in 180", "Ask", "Visit the workshops"] { tab.click(button) }
  tab
}

// Every way to change a season: where it has to stand, and what to press there.
pub fn ways_to_save() -> List<(Game, List<Text>)> {
  haggling = played(known_season(), [:unroll(4)])
  with_a_regular = played(known_season(turn: 3), [:unroll(4), :ask(4, 90), :carry_on])
  camp = `[data-workshop="camp"]`
  [
    (known_season(), ["Unroll Nice"]),
    (haggling, ["Ask"]),
    (haggling, ["Invite back"]),
    (haggling, ["Say goodbye"]),
    (haggling, start_over_presses),
    (played(haggling, [:say_goodbye]), ["Next visitor"]),
    (rich_weekend(), [css("{camp} li:first-child .buy")]),
    (rich_weekend(), [css("{camp} .order"), "Order it for 80"]),
    (rich_weekend(), ["Fund a loom for 60"]),
    (rich_weekend(), ["Move in for 250"]),
    (rich_weekend(), ["Sell Nice to the dealer for 35", "Sell it"]),
    (rich_weekend(), ["Open for week 2"]),
    (with_a_regular, ["Write to Parvin"]),
    (played(with_a_regular, [:write_to(0)]), ["Cancel the letter"]),
    (finished_season(), ["Begin a new season"]),
  ]
}
