// The season that's being played. It's saved after every move, and is the same in every tab.
import crc
import json
import storage
import ./keyboard
import ./rules/game { Game, Move }
import ./spare { Spare, best_key, season_key }

// The seed of the season that's shown while there's no save that can be read.
var stand_in_seed = choose_stand_in()

live saved =
  storage.slot(season_key, Game(@stand_in_seed), shows_notice: false, on.outside_change: catch_up())

live saved_best = storage.slot(best_key, 0, shows_notice: false)

// A reload or a crash could lose some of what this tab has.
pub live has_save_failed = @saved.has_failed or @saved_best.has_failed or spare.has_failed

// No move can be made until the spare has been read, since a crash may have left the save behind.
pub var is_opening = true

// The largest fortune that an earlier season ended with.
pub live best_fortune = @saved_best.found

// A new season is standing in for a refused save. A tab that was open when the save was damaged
// still has the season that it found.
pub live is_season_lost = @saved.is_unreadable and @saved.found is none

pub live season = @saved.value
pub live visit = @season.visit
pub live books = @season.books
pub live notes = @visit.notes()

fn new_seed() -> u32 { u32(Random.below(1_000_000_000)) }

// A refused save stays in place until the first move, so its text gives every tab the same seed.
fn choose_stand_in() -> u32 {
  refused = Storage.get(:local, season_key) else return new_seed()
  crc.crc32(0, refused)
}

// Without this, a reload before the first move would bring a different visitor.
fn settle_stand_in() {
  if @saved.found is not none { return }
  @stand_in_seed = choose_stand_in()
  if not @saved.is_unreadable { @saved.set(@season) }
}

task open_at_start { open_season() }

action open_season() {
  skip if running

  reading = await spare.read()
  if reading is :found(kept) { bring_back(kept) }
  settle_stand_in()
  match reading {
    :found(kept) => if not kept.is_up_to_date() { renew_spare() }
    :missing => renew_spare()
    :refused => {}
  }

  @is_opening = false
}

// A browser that never answers mustn't keep the shop shut.
task stop_waiting {
  run while @is_opening

  await sleep(5s)
  @is_opening = false
}

fn bring_back(kept: Spare) {
  if kept.best?.to_int() is some(best) { raise_best(best) }

  // If the spare was slow to come, there may be later play that has failed to save.
  if kept.is_ahead() and not @saved.has_failed and kept.season is some(text) {
    if json.try_decode<Game>(text) is some(lost) { @saved.set(lost) }
  }
}

// The tab that saved may be an older version of the page, or may close before its spare is written.
fn catch_up() {
  settle_stand_in()
  renew_spare()
}

fn renew_spare() {
  if not @saved.has_failed { spare.renew() }
}

// After a failed save the slot's own `change` would refuse for good, if another tab had saved
// since.
fn raise_best(fortune: Int) {
  stored = Storage.get(:local, best_key)?.to_int() else 0
  if fortune > stored or @saved_best.has_failed {
    @saved_best.set(max(fortune, max(stored, @saved_best.value)))
  }
}

pub fn play(move: Move) {
  var next = copy @season
  next.play(move)
  save_over(@season, next)
}

// `seen` is the season that the player chose to leave.
pub fn start_new_season(seen: Game) {
  if seen.stage == :season_over { raise_best(seen.books.fortune()) }
  save_over(seen, Game(new_seed()))
}

// Another tab may have saved while this one was frozen, or while a question was open. The player's
// choice wasn't about that season, so this tab only catches up with it.
fn save_over(seen: Game, next: Game) {
  keyboard.follow_move()
  @saved.change(newest => if newest == seen { newest = next })
  if @saved_best.has_failed { raise_best(@saved_best.value) }
  renew_spare()
}
