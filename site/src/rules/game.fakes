// What tests can do to a season that no move can. This file has game.stet's rights, so it can set
// a Game's fields, and no build includes it.

// A season with a chosen visitor and stock. Any serial from 1 to 15 is free, since the workshops
// start after the highest.
pub fn arranged(
  visitor: Visitor,
  stock: [Carpet],
  week: Week = 1,
  turn: Turn = 1,
  cost_percent: Int = 50,
  premises: Premises = :stall,
) -> Game {
  game = Game(7)
  var books = Books(), register = game.register
  for piece in stock {
    if not books.buy(piece, piece.tag * cost_percent / 100) { panic("the stock is too dear") }
    while register.last_serial < piece.serial { _ = register.enter(piece.design, 0) }
  }

  Game { ..game, register, visit: Visit(visitor), books, week, turn, premises }
}

// Puts this visitor in the place of the one who has come.
pub fn with_visitor(game: Game, visitor: Visitor) -> Game { Game { ..game, visit: Visit(visitor) } }

// Puts a new carpet on the rack for a dinar, and returns its serial.
pub fn slip_into_stock(edit game: Game, design: Design) -> Int {
  piece = game.register.enter(design, 0)
  if not game.books.buy(piece, 1) { panic("there's no cash") }
  piece.serial
}
