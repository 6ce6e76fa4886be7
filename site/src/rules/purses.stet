// The proof that over all their visits, nobody pays more than the purse that they first came with.
// It goes by the sales in the ledger, and not by the notes that the rules themselves go by.
import ./game { Game, Move }
import ./visit { Visit }
import ./visitor { Visitor }

// A new season is so, and every move keeps it so. It isn't asked of a save.
spec fn are_purses_kept(game: Game) -> Bool {
  (every visitor: Visitor {
    paid = game.books.paid_by(visitor)
    paid <= visitor.budget and (paid == 0 or game.has_met(visitor))
  })
    and agrees_with_ledger(game, game.visit)
    and (if game.guest is some(guest) {
      is_waiting(game, guest) and not game.regulars.has(guest.visitor.person)
    })
    and every _, last in game.regulars { is_waiting(game, last) }
}

// The notes on this visitor have exactly what the ledger says that they've paid.
spec fn agrees_with_ledger(game: Game, visit: Visit) -> Bool {
  game.has_met(visit.visitor)
    and game.books.paid_by(visit.visitor) == visit.remembered.spent + (visit.deal()?.paid() else 0)
}

// Someone who's to come back isn't also in the shop, spending the same money.
spec fn is_waiting(game: Game, last: Visit) -> Bool {
  agrees_with_ledger(game, last)
    and not (game.visit.is_open() and game.visit.visitor.person == last.visitor.person)
}

pub proof fn a_new_season_keeps_purses(seed: u32) {
  claim if Game(seed) returns game { are_purses_kept(game) }
}

fn played(take game: Game, move: Move) -> Game {
  game.play(move)
  game
}

pub proof fn every_move_keeps_purses(game: Game, move: Move) {
  require are_purses_kept(game)
  claim if played(game, move) returns next { are_purses_kept(next) }

  if played(game, move) returns next {
    prove every visitor: Visitor {
      if game.has_met(visitor) { next.has_met(visitor) }
    }

    prove agrees_with_ledger(next, next.visit) by { cases move }
    prove if next.guest is some(guest) { is_waiting(next, guest) } by { cases move }
    prove if next.guest is some(guest) { not next.regulars.has(guest.visitor.person) }
    prove every person, last in next.regulars { is_waiting(next, last) } by {
      prove game.regulars.get(person) == last or (last == next.visit and not last.is_open())
      if game.regulars.get(person) is some(waiting) {
        prove is_waiting(game, waiting)
        prove next.books.paid_by(waiting.visitor) == game.books.paid_by(waiting.visitor)
      }

      cases move
    }
  }
}
