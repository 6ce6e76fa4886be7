// A damaged save is either refused, and then a new season stands in for it, or else can be drawn.
import json
import test_tabs { css, open_tab }
import ../fixture { dearest_on_rack, open_shop, open_with_save, unroll }
import ../rules/game { Game, Stage }
import ../rules/samples { dilara, parvin }
import ../rules/seasons { known_season, played, with_two_regulars }

with test_tabs

test "a save that's been damaged gives a new season" {
  tab = open_shop()
  tab.store(
    :local,
    "season",
    (tab.stored(:local, "season") else "").replace(`"cash":700`, `"cash":9000`),
  )
  tab.reload()
  expect tab.texts(css(".cash")) == ["236 dinars"]
}

test "a save whose register is behind its books gives a new season" {
  tab = open_shop()
  saved = tab.stored(:local, "season") else panic("nothing was saved")
  tab.store(:local, "season", saved.replace(`"last_serial":12`, `"last_serial":6`))
  tab.reload()
  expect tab.texts(css(".cash")) == ["236 dinars"]

  // The refused save is set aside at the first move.
  tab.click(dearest_on_rack)
  expect tab.stored(:local, "season.unread")?.contains(`"last_serial":6`) == true
}

test "the visitor who follows a refused save is still there after a reload" {
  tab = open_with_save("junk")
  visitor = tab.texts(css(".speaker"))
  tab.reload()
  expect tab.texts(css(".speaker")) == visitor
}

test "whatever becomes of the save, every tab shows one season, through a reload and a move" {
  whole = json.encode(known_season())
  text = each(
    none,
    some(whole),
    some(""),
    some("\{}"),
    some("{whole.first_bytes(500)}"),
    some(whole.replace(`"cash":700`, `"cash":9000`)),
  )

  earlier = open_tab("/")
  earlier.store(:local, "season", text)
  if text is some(damaged) and damaged != whole { earlier.reload() }
  shown = earlier.screen()
  later = open_tab("/")
  expect later.screen() == shown and earlier.screen() == shown
  later.reload()
  expect later.screen() == shown

  // Another version of the page may still be able to read what's refused here.
  if text is not none { expect later.stored(:local, "season") == text }

  first_carpet = earlier.texts(css(".rack .name"))[0]
  earlier.click("Unroll {first_carpet}")
  expect later.texts(css(".heard b")) == [first_carpet]
}

test "a tab that's open when its save is damaged keeps its season, and saves it at the next move" {
  tab = open_shop()
  unroll(tab, ["Nice"])
  tab.store(:local, "season", "junk")
  unroll(tab, ["Dream"])
  tab.reload()
  expect tab.texts(css(".heard b")) == ["Nice", "Dream"]
  expect tab.stored(:local, "season.unread") == "junk"
}

// The save, with this number in every field of this name.
fn with_number(game: Game, field: Str, number: Int) -> Text {
  label = `"` + field + `":`
  pieces = json.encode(game).split_text(label).list().map(piece => "{piece}")
  var text = copy pieces[0]
  for piece in pieces[1..] {
    text.add("{label}{number}{piece[piece.bytes.skip(0, ascii_set("0123456789"))..]}")
  }

  text
}

test "a save with a huge seed for a carpet still has its rack drawn" {
  tab = open_shop()
  damaged = json.encode(known_season()).replace(`"seed":0`, `"seed":9000000000000000000`)
  tab.store(:local, "season", damaged)
  expect tab.count(css(".rack .pile")) == 7
}

// The showpiece is credited on both sales, and the third visitor has refused a price.
fn after_two_sales() -> Game {
  var game = known_season()
  for serial in [4, 7] {
    game = played(game, [:unroll(1), :unroll(serial)])
    limit = game.visit.most_for(game.visit.appraisal(1).worth())
    game = played(game, [:ask(serial, limit), :carry_on])
    expect game.books.entries.get(serial)?.sale?.credits.size == 1
  }

  played(game, [:unroll(1), :ask(1, 9000)])
}

test "a save whose credits are more than their sales' prices gives a new season" {
  tab = open_with_save(with_number(after_two_sales(), "dinars", Int.max_value()))
  expect tab.texts(css(".cash")) == ["236 dinars"]
}

fn numeric_fields(game: Game) -> List<Text> {
  pieces = json.encode(game).split('"').list().map(piece => "{piece}")
  var fields = List<Text>()
  for at in 1..pieces.size {
    is_number = pieces[at].bytes is [':', '0'..='9', ..]
    if is_number and not fields.has(pieces[at - 1]) { fields.push(pieces[at - 1]) }
  }

  fields
}

test "whatever number is put in a save, it's either refused or drawn without a panic" {
  set_time_limit(120s)
  stage = each(Stage.all)
  var game = after_two_sales()
  while game.stage != stage {
    game = played(game, [:open_shop, :invite_back, :say_goodbye, :carry_on])
  }

  fields = numeric_fields(game)
  expect fields.has("seed") and fields.has("dinars")
  expect_refused_or_drawn(game, fields)
}

test "nor does any number panic the customer book, or a regular's visit" {
  set_time_limit(120s)
  var game = played(with_two_regulars(parvin), [:write_to(dilara.person)])
  if each(false, true) {
    game = played(game, [:open_shop])
    for _ in 0..3 { game = played(game, [:say_goodbye, :carry_on]) }
    game = played(game, [:unroll(1), :ask(1, 9000)])
    expect game.visit.is_by_regular()
  }

  expect_refused_or_drawn(game, numeric_fields(game))
}

fn expect_refused_or_drawn(game: Game, fields: [Text]) {
  tab = open_shop(game)
  for field in fields {
    for number in [Int.min_value(), -1, 0, 1, 99_999, Int.max_value()] {
      text = with_number(game, field, number)
      accepted = json.try_decode<Game>(text) else continue
      tab.store(:local, "season", text)
      expect tab.texts(css(".cash b")) == [accepted.books.cash.with_commas()]
    }
  }
}
