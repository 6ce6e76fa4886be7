import json
import ./samples { dilara, no_hearts, sample, silk_mat }
import ./seasons { garden_season, played }

fn skip_visitor(edit game: Game) {
  game.play(:say_goodbye)
  game.play(:carry_on)
}

// The shop has 236 dinars and twelve carpets.
fn at_workshops() -> Game {
  var game = Game(7)
  for _ in 0..3 { skip_visitor(edit game) }
  game
}

test "a season is ten weeks of three visitors, with the workshops in between" {
  var game = Game(7)
  for week in 1..=10 {
    for turn in 1..=3 {
      expect (game.week, game.turn, game.stage) == (week, turn, :showroom)
      skip_visitor(edit game)
    }

    expect game.stage == (if week < 10 { Stage.workshops } else { Stage.season_over })
    game.play(:open_shop)
  }

  expect game.stage == :season_over and game.books.fortune() == 1400
}

test "a visitor can't be hurried past, and nothing can be bought or sold off meanwhile" {
  var game = Game(7)
  for move in [Move.carry_on, :open_shop, :add_loom(:camp), :sell_to_dealer(1), :ask(1, 1)] {
    game.play(move)
    expect game == Game(7)
  }
}

test "a sale is paid for once" {
  game = played(Game(7), [:unroll(8), :ask(8, 9), :ask(8, 9)])
  expect game.books.cash == 245 and game.books.stock().size == 11
}

test "a workshop takes one commission a week, of a kind that it can weave" {
  var game = at_workshops()
  promised = game.cartoon(no_hearts)
  game.play(:commission(:family, no_hearts))
  expect game.books.cash == 236
  for _ in 0..2 { game.play(:commission(:camp, no_hearts)) }
  expect game.books.cash == 204 and game.books.in_stock(promised.serial)?.carpet == promised
}

test "a loom is paid for and brings another offer, unless it's too dear" {
  var game = at_workshops()
  for workshop in [Workshop.camp, :atelier] { game.play(:add_loom(workshop)) }
  expect game.partners[2].looms == 1
  expect (game.books.cash, game.partners[0].looms, game.partners[0].offers.size) == (176, 2, 3)
}

test "new premises bring richer visitors" {
  var game = at_workshops()
  game.play(:move_premises)
  expect game.premises == :stall
  game = played(game, [:sell_to_dealer(1), :move_premises])
  expect game.premises == :shop and game.books.cash == 236 + 245 - 250
  expect game.premises.callings() == [:teacher, :captain, :doctor, :merchant]
}

test "an offer is sold once, and only by its own workshop" {
  var game = at_workshops()
  offer = copy game.partners[0].offers[0]
  game.play(:buy(:family, offer.serial))
  expect game == at_workshops()
  for _ in 0..2 { game.play(:buy(:camp, offer.serial)) }
  expect game.books.cash == 236 - offer.tag * 68 / 100

  // The dealer's carpet can't be bought back from the workshop either.
  game = played(game, [:sell_to_dealer(offer.serial), :buy(:camp, offer.serial)])
  expect game.books.cash == 236 - offer.tag * 68 / 100 + offer.tag * 35 / 100
}

test "there's no fourth loom or fifth address to pay for" {
  var game = Game { ..at_workshops(), premises: :emporium }
  game.play(:sell_to_dealer(1))
  game = played(game, [:add_loom(:camp), :add_loom(:camp), :add_loom(:camp), :move_premises])
  expect (game.partners[0].looms, game.books.invested) == (3, 60 + 140)
}

test "a full rack takes no more" {
  var game = at_workshops()
  game.play(:sell_to_dealer(1))
  for _ in 0..4 {
    game.play(:commission(:camp, no_hearts))
    game.play(:open_shop)
    for _ in 0..3 { skip_visitor(edit game) }
  }

  expect game.books.stock().size == 14 and game.books.cash == 481 - 3 * 32
  game.play(:buy(:camp, game.partners[0].offers[0].serial))
  expect game.books.stock().size == 14
}

test "a guest comes back first thing next week, and can buy only what's unrolled again" {
  var game = played(Game(7), [:unroll(8), :invite_back, :carry_on])
  first_visit = game.guest else panic("nobody was invited")
  game.play(:unroll(8))
  expect not game.can_invite_back()

  for _ in 0..2 { skip_visitor(edit game) }
  game = played(game, [:open_shop, :ask(8, 1)])
  expect game.visit.visitor == first_visit.visitor and game.visit.notes() == first_visit.notes()
  expect game.visit.is_open() and game.guest is none
  game.play(:unroll(8))
  expect not game.can_invite_back()
}

test "nobody is asked back in the last week" {
  game = played(Game { ..Game(7), week: 10 }, [:unroll(8), :invite_back])
  expect game.visit.is_open()
}

// The first weekend, with Dilara in the book. She has 257 dinars left.
fn with_a_regular() -> Game {
  played(garden_season(dilara, turn: 3), [:unroll(2), :ask(2, 180), :carry_on])
}

// Opens the shop, and sees everyone out.
fn callers_in_week(edit game: Game) -> List<Visitor> {
  var callers = List<Visitor>()
  game.play(:open_shop)
  while game.stage == :showroom {
    callers.push(game.visit.visitor)
    skip_visitor(edit game)
  }

  callers
}

test "a letter is free, and brings its regular once, after those who'd have come anyway" {
  var unwritten = with_a_regular(), written = with_a_regular()
  written.play(:write_to(dilara.person))
  expect callers_in_week(edit written) == callers_in_week(edit unwritten) + [dilara]
  expect (written.partners, written.books) == (unwritten.partners, unwritten.books)

  // She bought nothing, so she's gone for good.
  written.play(:write_to(dilara.person))
  expect callers_in_week(edit written) == callers_in_week(edit unwritten)
  expect written.regulars.is_empty() and unwritten.regulars == with_a_regular().regulars
}

test "a letter is only to a regular, and is written or canceled only before the shop opens" {
  var game = played(with_a_regular(), [:write_to(dilara.person), :cancel_letter, :write_to(8)])
  expect game == with_a_regular()
  is_written = each(false, true)
  if is_written { game.play(:write_to(dilara.person)) }
  game.play(:open_shop)
  game.play(if is_written { :cancel_letter } else { :write_to(dilara.person) })
  expect game.visits_this_week() == if is_written { 4 } else { 3 }
}

test "a regular who has waited all season comes fourth in week 10, and only then do the books close" {
  var game = with_a_regular()
  for _ in 2..=9 { expect callers_in_week(edit game).size == 3 }
  game.play(:write_to(dilara.person))
  expect callers_in_week(edit game)[3..] == [dilara]
  expect (game.week, game.stage) == (10, :season_over)
}

test "a regular starts afresh with what's left of their purse, and can't be invited back" {
  var game = with_a_regular()
  mat = game.cartoon(silk_mat.design).serial
  game = played(game, [:write_to(dilara.person), :commission(:family, silk_mat.design), :open_shop])
  for _ in 0..3 { skip_visitor(edit game) }
  expect (game.visit.cups_left(), game.visit.refusals.size) == (6, 0)
  game = played(game, [:unroll(mat), :invite_back, :ask(mat, 258)])
  expect game.visit.is_open() and game.visit.refusals[0].objection == :beyond_purse

  // With its tip of 23, a price of 233 leaves her one dinar.
  price = each(233, 234, 256, 257)
  game.play(:ask(mat, price))
  expect game.visit.deal()?.price == price and game.regulars.has(dilara.person) == (price == 233)
}

// Makes a move that might well be allowed, though nothing checks that it is.
fn any_move(game: Game, edit rng: Rng) -> Move {
  serial = rng.choice(game.books.entries.keys()) else 0
  partner = game.partners[rng.below(3)]
  offer = rng.choice(partner.offers) else sample(0, no_hearts, 1)
  moves: List<Move> = [
    :unroll(serial),
    :ask(game.visit.shown.last()?.carpet.serial else serial, rng.between(1, 250)),
    :buy(partner.workshop, offer.serial),
    :commission(partner.workshop, offer.design),
    :write_to(rng.choice(game.regulars.keys()) else 0),
    :carry_on,
  ]
  rarer: List<Move> = [
    :say_goodbye,
    :invite_back,
    :open_shop,
    :cancel_letter,
    :move_premises,
    :add_loom(partner.workshop),
    :sell_to_dealer(serial),
  ]
  rng.choice(if rng.chance(0.8) { moves } else { rarer }) else :carry_on
}

test "in seasons of haphazard moves, the rack never overflows and no two carpets share a name" {
  for seed in 0..10 {
    var game = Game(u32(seed)), rng = random.new(seed)
    while game.stage != :season_over {
      game.play(any_move(game, edit rng))
      expect game.books.stock().size <= game.premises.rack_size
    }

    carpets = game.books.entries.values().map(entry => entry.carpet)
    expect Set.of(carpets.map(piece => piece.name)).size == carpets.size
    expect game.register.last_serial < 400
  }
}

// Whether a save can still be read once a part of its text has been changed.
fn is_read_with(game: Game, part: Str, changed: Str) -> Bool {
  saved = json.encode(game)
  if not saved.contains(part) { panic("the save has no {part}") }
  json.try_decode<Game>(saved.replace(part, changed)) is not none
}

test "a save is refused if its register would give a serial out again" {
  expect is_read_with(Game(7), `"last_serial":12`, `"last_serial":12`)
  expect not is_read_with(Game(7), `"last_serial":12`, `"last_serial":11`)

  // Nothing has been bought, but 13 to 18 are on offer.
  expect is_read_with(at_workshops(), `"last_serial":18`, `"last_serial":18`)
  expect not is_read_with(at_workshops(), `"last_serial":18`, `"last_serial":17`)
}

test "a save is refused if two of its carpets have one serial" {
  // The camp offers 13 and 14, the family has 15, and 12 is on the rack.
  for serial in [12, 14, 15] {
    expect not is_read_with(at_workshops(), `"serial":13,`, `"serial":` + "{serial},")
  }
}

test "a save is refused if its register is further on than a season could be" {
  expect not is_read_with(Game(7), `"last_serial":12`, `"last_serial":449`)
}

test "a save is refused if it's at the workshops with no week to follow" {
  expect not is_read_with(at_workshops(), `"week":1,`, `"week":10,`)
}

test "a save is refused if its rack overflows" {
  var game = Game { ..Game(7), premises: :shop }
  for _ in 0..3 {
    for _ in 0..3 { skip_visitor(edit game) }
    game = played(game, [:commission(:camp, no_hearts), :open_shop])
  }

  expect is_read_with(game, `"premises":"shop"`, `"premises":"gallery"`)
  expect not is_read_with(game, `"premises":"shop"`, `"premises":"stall"`)
}

test "a save is refused if its letter is to a stranger" {
  var game = with_a_regular()
  game.play(:write_to(dilara.person))
  expect is_read_with(game, `"letter":60`, `"letter":60`)
  expect not is_read_with(game, `"letter":60`, `"letter":61`)
}

test "a save is refused if a tip wasn't earned, or is over a tenth, though its sums add up" {
  (serial, price, tip, is_fair) =
    each((3, 217, 21, true), (3, 217, 22, false), (3, 218, 1, false), (2, 180, 1, false))
  game = played(garden_season(), [:unroll(1), :unroll(serial), :ask(serial, price)])
  (cash, tipped) = (game.books.cash, game.books.tips())
  saved = json.encode(game)
    .replace(`"tip":` + "{tipped}", `"tip":` + "{tip}")
    .replace(`"cash":` + "{cash}", `"cash":` + "{cash - tipped + tip}")
  expect game.visit.deal() is not none and (json.try_decode<Game>(saved) is not none) == is_fair
}

test "a save is refused if its workshops are out of order" {
  expect not is_read_with(at_workshops(), `"workshop":"camp"`, `"workshop":"family"`)
}
