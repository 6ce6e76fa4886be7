import ./game { Game }
import ./samples { kaveh }
import ./seasons { garden_season, played }
import ./visitor { Visitor }

expect [0, 1, 2, 3, 4].map(hearts => usual_tip(140, hearts, 29)) == [0, 0, 0, 2, 2]
expect [9, 10, 217, 218].map(price => usual_tip(140, 3, price)) == [0, 1, 21, 0]

expect [216, 217, 218, 237, 238, 239].map(purse => tip_from(purse, 140, 3, 217))
  == [0, 0, 1, 20, 21, 21]

// The garden season starts with 596 in cash, and a fortune of 1,400.
fn money(game: Game) -> (Int, Int, Int) {
  (game.books.tips(), game.books.cash, game.books.fortune())
}

test "a tip goes into the cash and the fortune once, in any week" {
  season = garden_season(week: each(1, 10), turn: 3)
  game = played(season, [:unroll(3), :ask(3, 217), :ask(3, 217), :carry_on])
  expect money(game) == (21, 596 + 238, 1400 + 154)
  expect game.regulars.has(kaveh.person) == (game.week == 1)
}

test "a price that an earlier carpet lifted brings a credit and no tip" {
  (price, tip, credit) = each((218, 0, 1), (217, 21, 0))
  books = played(garden_season(), [:unroll(1), :unroll(3), :ask(3, price)]).books
  expect (books.cash, books.earned_by_showing(1)) == (596 + price + tip, credit)
}

test "a tip is on top of the most that a buyer would pay, and a refusal brings none" {
  var game = played(garden_season(Visitor { ..kaveh, generosity: 90 }), [:unroll(3), :ask(3, 217)])
  expect money(game) == (0, 596, 1400) and game.visit.is_open()
  game.play(:ask(3, 195))
  expect money(game) == (19, 596 + 214, 1400 + 130)
}

test "a buyer with less than a tenth to spare still buys, and tips what's left" {
  (budget, tip) = each((217, 0), (218, 1), (230, 13), (238, 21), (239, 21))
  visitor = Visitor { ..kaveh, calling: :teacher, budget }
  game = played(garden_season(visitor), [:unroll(3), :ask(3, 217)])
  expect money(game) == (tip, 596 + 217 + tip, 1400 + 133 + tip)
  expect game.regulars.has(kaveh.person) == (budget == 239)
}

test "a guest tips as a stranger does" {
  weekend = played(garden_season(turn: 3), [:unroll(3), :invite_back, :carry_on])
  game = played(weekend, [:open_shop, :unroll(3), :ask(3, 217)])
  expect game.visit.is_returning() and money(game) == (21, 596 + 238, 1400 + 154)
}

test "the dealer never tips" {
  game = played(garden_season(turn: 3), [:say_goodbye, :carry_on, :sell_to_dealer(3)])
  expect money(game) == (0, 596 + 49, 1365)
}
