// The season that's being played, and the only two ways in which a screen can change it.
import ./keyboard
import ./rules/game { Game, Move }
import ./saving/saved_best
import ./saving/saved_season

pub live season = saved_season.game
pub live visit = @season.visit
pub live books = @season.books
pub live notes = @visit.notes()

pub fn play(move: Move) {
  var next = copy @season
  next.play(move)
  keyboard.follow_move()
  saved_season.save_over(@season, next)
}

// `seen` is the season that the player chose to leave.
pub fn start_new_season(seen: Game) {
  if seen.stage == :season_over { saved_best.raise(seen.books.fortune()) }
  keyboard.follow_move()
  saved_season.save_over(seen, Game(saved_season.new_seed()))
}
