// Seasons for the tests to share, with stock and visitors that let them work out every figure.
import ./carpet { Carpet, Design }
import ./game { Game, Move, Turn, Week, arranged, slip_into_stock, with_visitor }
import ./samples {
  dilara, fine_mat, four_hearts, garden_mat, garden_rug, hamid, kaveh, no_hearts, one_heart, parvin,
  rustic_mat, sample, silk_mat, silk_rug, two_hearts,
}
import ./visitor { Visitor }

pub fn played(take game: Game, moves: [Move]) -> Game {
  for move in moves { game.play(move) }
  game
}

// The visitor is Parvin the teacher, who has 300 dinars and loves indigo, garden, rug and sturdy.
// The stock cost 700, which leaves 700 in cash.
pub fn known_season(week: Week = 1, turn: Turn = 1) -> Game {
  stock = [
    Carpet { serial: 1, name: "Showpiece", design: Design { ..no_hearts, weave: :silk }, tag: 700 },
    Carpet { serial: 2, name: "Dream", design: four_hearts, tag: 260 },
    Carpet { serial: 3, name: "Middling", design: one_heart, tag: 150 },
    Carpet { serial: 4, name: "Nice", design: two_hearts, tag: 100 },
    Carpet { serial: 5, name: "Plum", design: Design { ..no_hearts, field: :plum }, tag: 80 },
    Carpet { serial: 6, name: "Green", design: Design { ..no_hearts, field: :jade }, tag: 70 },
    Carpet { serial: 7, name: "Doormat", design: no_hearts, tag: 40 },
  ]
  arranged(parvin, stock, week: week, turn: turn)
}

// With the showpiece sold there are 945 dinars, which is enough for any two looms or leases.
pub fn rich_weekend() -> Game {
  played(known_season(turn: 3), [:say_goodbye, :carry_on, :sell_to_dealer(1)])
}

pub fn finished_season() -> Game {
  played(known_season(week: 10, turn: 3), [:say_goodbye, :carry_on])
}

// The stock cost 420, 108, 84, 24 and 168, which leaves 596 in cash. Kaveh and Dilara give those
// carpets one, two, three, three and four hearts.
pub fn garden_season(visitor: Visitor = kaveh, week: Week = 1, turn: Turn = 1) -> Game {
  stock = [silk_rug, garden_rug, fine_mat, rustic_mat, silk_mat]
  arranged(visitor, stock, week: week, turn: turn, cost_percent: 60)
}

// The first weekend, with Hamid and Dilara in the book and this guest invited back.
pub fn with_two_regulars(guest: Visitor) -> Game {
  var game = played(
    arranged(hamid, [silk_rug, garden_rug, garden_mat, sample(4, two_hearts, 100)]),
    [:unroll(3), :ask(3, 126), :carry_on],
  )
  game = played(with_visitor(game, dilara), [:unroll(1), :unroll(2), :ask(2, 180), :carry_on])
  played(with_visitor(game, guest), [:unroll(4), :invite_back, :carry_on])
}

// The weekend after week 9, with everyone who has come in the book. Each was shown a floor of
// carpets, and paid 50 for one that was made for them.
pub fn with_a_full_book() -> Game {
  var game = Game(7)
  loop {
    taste = game.visit.visitor.taste
    design = Design { ..no_hearts, field: taste.dye, pattern: taste.pattern, size: :rug }
    serial = slip_into_stock(edit game, design)
    game = played(game, [:unroll(serial), :unroll(1), :unroll(2), :unroll(3)])
    game = played(game, [:ask(serial, 50), :carry_on])
    if game.stage == :workshops and game.week == 9 { return game }
    game.play(:open_shop)
  }
}
