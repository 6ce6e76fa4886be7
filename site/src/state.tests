import json
import test_tabs { BrowserTab, css, open_blank_tab, open_tab, wait }
import ./fixture {
  dearest_on_rack, finished_season, known_season, open_shop, open_with_save, played, rich_weekend,
  start_over, start_over_presses, unroll, ways_to_save,
}
import ./rules/game { Stage, with_two_regulars }
import ./rules/samples { dilara, teacher }

with test_tabs

// A tab that the browser has frozen doesn't hear what the others save.
fn save_unheard(tab: BrowserTab, game: Game) {
  tab.store(:local, "season", json.encode(game), is_heard: false)
}

test "a tab that missed the first lease doesn't pay for the second" {
  tab = open_shop(rich_weekend())
  save_unheard(tab, played(rich_weekend(), [:move_premises]))
  tab.click("Move in for 250")
  expect tab.texts(css(".cash")) == ["695 dinars"] and tab.is_enabled("Move in for 600")
}

test "a tab that was left at the finale erases neither a later season nor its record" {
  tab = open_shop(finished_season())
  save_unheard(tab, rich_weekend())
  tab.store(:local, "best", "5000", is_heard: false)
  tab.click("Begin a new season")
  expect (tab.texts(css(".cash")), tab.stored(:local, "best")) == (["945 dinars"], "5000")
}

test "a yes to giving up one season doesn't erase another that has begun since" {
  tab = open_shop()
  for button in ["How to play", "Start a new season…"] { tab.click(button) }

  other = open_tab("/")
  start_over(other)
  for button in [dearest_on_rack, "Ask", "Next visitor"] { other.click(button) }

  tab.click("Give it up")
  expect other.texts(css(".calendar")) == ["Week 1 of 10 · Visitor 2 of 3"]
}

fn saved_in(tab: BrowserTab) -> Game? { json.try_decode<Game>(try tab.stored(:local, "season")) }

test "a press changes only the season that was on the screen, and otherwise the tab catches up" {
  set_time_limit(120s)
  ways = ways_to_save()
  (seen, presses) = ways[each(0..ways.size)]
  moves = [Move.unroll(4), :say_goodbye, :carry_on]
  other = match each("none", "haggling", "between visitors", "at the workshops") {
    "haggling" => some(played(Game(8), moves[..1]))
    "between visitors" => some(played(Game(8), moves[..2]))
    "at the workshops" => some(played(Game(8), moves[..] + moves + moves))
    else => none
  }

  tab = open_shop(seen)
  if other is some(missed) { save_unheard(tab, missed) }
  for target in presses { tab.click(target) }
  if other is some(missed) {
    expect saved_in(tab) == missed and tab.texts(css(".cash")) == ["236 dinars"]
  } else {
    expect saved_in(tab) is some(changed) and changed != seen
  }
}

test "play goes on while storage is full, and is all saved once there's room" {
  tab = open_shop()
  tab.set_storage_full(true)
  unroll(tab, ["Nice", "Dream"])
  tab.set_storage_full(false)
  unroll(tab, ["Plum"])
  tab.reload()
  expect tab.texts(css(".heard b")) == ["Nice", "Dream", "Plum"]
}

test "the visitor who follows a refused save is still there after a reload" {
  tab = open_with_save("junk")
  visitor = tab.texts(css(".speaker"))
  tab.reload()
  expect tab.texts(css(".speaker")) == visitor
}

test "whatever becomes of the save, every tab shows one season, through a reload and a move" {
  whole = json.encode(known_season())
  text = each(
    none,
    some(whole),
    some(""),
    some("\{}"),
    some("{whole.first_bytes(500)}"),
    some(whole.replace(`"cash":700`, `"cash":9000`)),
  )

  earlier = open_tab("/")
  earlier.store(:local, "season", text)
  if text is some(damaged) and damaged != whole { earlier.reload() }
  shown = earlier.screen()
  later = open_tab("/")
  expect later.screen() == shown and earlier.screen() == shown
  later.reload()
  expect later.screen() == shown

  // Another version of the page may still be able to read what's refused here.
  if text is not none { expect later.stored(:local, "season") == text }

  first_carpet = earlier.texts(css(".rack .name"))[0]
  earlier.click("Unroll {first_carpet}")
  expect later.texts(css(".heard b")) == [first_carpet]
}

test "a tab that's open when its save is damaged keeps its season, and saves it at the next move" {
  tab = open_shop()
  unroll(tab, ["Nice"])
  tab.store(:local, "season", "junk")
  unroll(tab, ["Dream"])
  tab.reload()
  expect tab.texts(css(".heard b")) == ["Nice", "Dream"]
  expect tab.stored(:local, "season.unread") == "junk"
}

// The save, with this number in every field of this name.
fn with_number(game: Game, field: Str, number: Int) -> Text {
  label = `"` + field + `":`
  pieces = json.encode(game).split_text(label).list().map(piece => "{piece}")
  var text = copy pieces[0]
  for piece in pieces[1..] {
    text.add("{label}{number}{piece[piece.bytes.skip(0, ascii_set("0123456789"))..]}")
  }

  text
}

test "a save with a huge seed for a carpet still has its rack drawn" {
  tab = open_shop()
  damaged = json.encode(known_season()).replace(`"seed":0`, `"seed":9000000000000000000`)
  tab.store(:local, "season", damaged)
  expect tab.count(css(".rack .pile")) == 7
}

// The showpiece is credited on both sales, and the third visitor has refused a price.
fn after_two_sales() -> Game {
  var game = known_season()
  for serial in [4, 7] {
    game = played(game, [:unroll(1), :unroll(serial)])
    limit = game.visit.most_for(game.visit.appraisal(1).worth())
    game = played(game, [:ask(serial, limit), :carry_on])
    expect game.books.entries.get(serial)?.sale?.credits.size == 1
  }

  played(game, [:unroll(1), :ask(1, 9000)])
}

test "a save whose credits are more than their sales' prices gives a new season" {
  tab = open_with_save(with_number(after_two_sales(), "dinars", Int.max_value()))
  expect tab.texts(css(".cash")) == ["236 dinars"]
}

fn numeric_fields(game: Game) -> List<Text> {
  pieces = json.encode(game).split('"').list().map(piece => "{piece}")
  var fields = List<Text>()
  for at in 1..pieces.size {
    is_number = pieces[at].bytes is [':', '0'..='9', ..]
    if is_number and not fields.has(pieces[at - 1]) { fields.push(pieces[at - 1]) }
  }

  fields
}

test "whatever number is put in a save, it's either refused or drawn without a panic" {
  set_time_limit(120s)
  stage = each(Stage.all)
  var game = after_two_sales()
  while game.stage != stage {
    game = played(game, [:open_shop, :invite_back, :say_goodbye, :carry_on])
  }

  fields = numeric_fields(game)
  expect fields.has("seed") and fields.has("dinars")
  expect_refused_or_drawn(game, fields)
}

test "nor does any number panic the customer book, or a regular's visit" {
  set_time_limit(120s)
  var game = played(with_two_regulars(teacher), [:write_to(dilara.person)])
  if each(false, true) {
    game = played(game, [:open_shop])
    for _ in 0..3 { game = played(game, [:say_goodbye, :carry_on]) }
    game = played(game, [:unroll(1), :ask(1, 9000)])
    expect game.visit.is_by_regular()
  }

  expect_refused_or_drawn(game, numeric_fields(game))
}

fn expect_refused_or_drawn(game: Game, fields: [Text]) {
  tab = open_shop(game)
  for field in fields {
    for number in [Int.min_value(), -1, 0, 1, 99_999, Int.max_value()] {
      text = with_number(game, field, number)
      accepted = json.try_decode<Game>(text) else continue
      tab.store(:local, "season", text)
      expect tab.texts(css(".cash b")) == [accepted.books.cash.with_commas()]
    }
  }
}

const notice = "Your saved season couldn't be read, so this is a new one. The old one has been kept in this browser."

fn shows_notice(tab: BrowserTab) -> Bool {
  wait(200ms)
  tab.screen().contains(notice)
}

fn one_dinar_too_rich() -> Text {
  json.encode(known_season(week: 4)).replace(`"cash":700`, `"cash":701`)
}

test "a refused save is told of at each reload, until the first move sets it aside" {
  tab = open_with_save(one_dinar_too_rich())
  expect shows_notice(tab) and tab.is_visible("Week 1 of 10 · Visitor 1 of 3")
  visitor = tab.texts(css(".speaker"))
  wait(1h)
  tab.click(each("Got it", "Dismiss"))
  expect not shows_notice(tab) and tab.stored(:local, "season") == one_dinar_too_rich()

  tab.reload()
  expect shows_notice(tab) and tab.texts(css(".speaker")) == visitor
  first_carpet = tab.texts(css(".rack .name"))[0]
  tab.click("Unroll {first_carpet}")
  expect not shows_notice(tab)

  tab.reload()
  expect not shows_notice(tab) and tab.texts(css(".heard b")) == [first_carpet]
  expect tab.stored(:local, "season.unread") == one_dinar_too_rich()
}

test "there's no notice on a first visit, or beside text that was set aside earlier" {
  open_blank_tab().store(:local, "season.unread", each(none, some("junk")))
  tab = open_with_save(each(none, some(json.encode(known_season()))))
  expect not shows_notice(tab)
}

type Save = missing | whole | empty | cut_short | too_rich

table Save.text(self) -> Text? {
  :missing   => none
  :whole     => json.encode(known_season())
  :empty     => ""
  :cut_short => "{json.encode(known_season()).first_bytes(500)}"
  :too_rich  => one_dinar_too_rich()
}

fn Save.is_refused(self) -> Bool { self is not (:missing | :whole) }

type Tab = left | right
type Step = store(Save) | reload(Tab) | dismiss(Tab) | unroll(Tab) | start_over(Tab)

// Every visitor has at least five cups of tea.
type Steps = List<Step> where it.size <= 5

test "a tab has the notice from opening on a refused save, until it's dismissed or one can be read" (
  first: Save,
  steps: Steps,
) {
  set_time_limit(120s)
  tabs = [open_with_save(first.text()), open_tab("/")]
  var save = first, is_told = [first.is_refused(); 2]
  expect tabs.map(tab => shows_notice(tab)) == is_told
  for step in steps {
    match step {
      :store(other) => {
        tabs[0].store(:local, "season", other.text())
        save = other
      }
      :reload(tab) => {
        tabs[Int(tab)].reload()
        is_told[Int(tab)] = save.is_refused()
      }
      :dismiss(tab) => {
        if is_told[Int(tab)] { tabs[Int(tab)].click("Dismiss") }
        is_told[Int(tab)] = false
      }
      :unroll(tab) => {
        name = tabs[Int(tab)].texts(css(".rack button:enabled .name"))[0]
        tabs[Int(tab)].click("Unroll {name}")
        save = :whole
      }
      :start_over(tab) => {
        start_over(tabs[Int(tab)])
        save = :whole
      }
    }

    if not save.is_refused() { is_told = [false, false] }
    expect tabs.map(tab => shows_notice(tab)) == is_told
  }
}

test "the notice is in view and announced, and is in the way of no move" {
  set_time_limit(120s)
  (width, height) = each((390, 844), (320, 568), (844, 390), (1280, 800))
  tab = open_with_save("not a season")
  tab.resize(width, height)
  tab.reload()
  expect shows_notice(tab) and tab.has_text(css(`[aria-live="polite"]`), notice)
  box = tab.bounding_box(css(".toast"))
  expect box.x >= 0.0 and box.x + box.width <= F64(width)
  expect box.y >= 0.0 and box.y + box.height <= F64(height)

  // In Chromium, a click fails if its button is covered.
  if width == 390 { expect not box.overlaps(tab.bounding_box(css(".rack"))) }
  presses: List<Text> = each([dearest_on_rack], start_over_presses)
  for target in presses {
    expect shows_notice(tab)
    tab.click(target)
  }

  expect not shows_notice(tab) and tab.stored(:local, "season.unread") == "not a season"
}

test "the notice goes at the first move, even if storage is too full to save it" {
  tab = open_with_save("not a season")
  expect shows_notice(tab)
  tab.set_storage_full(true)
  tab.click(dearest_on_rack)
  expect not shows_notice(tab) and tab.stored(:local, "season") == "not a season"
}

test "a tab that missed the damage to its save keeps its season, and has no notice" {
  tab = open_shop()
  tab.store(:local, "season", "junk", is_heard: false)
  if each(false, true) {
    tab.hide()
    tab.show()
  }

  unroll(tab, ["Nice"])
  expect not shows_notice(tab) and tab.texts(css(".heard b")) == ["Nice"]
}

test "a tab with the notice drops it on catching up with a season that it missed" {
  tab = open_with_save("junk")
  expect shows_notice(tab)
  save_unheard(tab, known_season())
  tab.click(dearest_on_rack)
  expect not shows_notice(tab) and tab.texts(css(".cash")) == ["700 dinars"]
}
