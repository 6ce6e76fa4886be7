// The season in local storage. It's saved after every move, and is the same in every tab.
import crc
import json
import storage
import ../rules/game { Game }
import ./keys { season_key }
import ./saved_best
import ./spare

// The seed of the season that's shown while there's no save that can be read.
var stand_in_seed = choose_stand_in()

live slot = storage.slot(
  season_key,
  Game(@stand_in_seed),
  shows_notice: false,
  on.outside_change: settle_and_renew_spare(),
)

pub live game = @slot.value
pub live has_failed = @slot.has_failed

// A new season is standing in for a refused save. A tab that was open when the save was damaged
// still has the season that it found.
pub live is_lost = @slot.is_unreadable and @slot.found is none

// Another tab may have saved while this one was frozen, or while a question was open. The player's
// choice wasn't about that season, so this tab only catches up with it.
pub fn save_over(seen: Game, next: Game) {
  @slot.change(newest => if newest == seen { newest = next })
  saved_best.retry_if_failed()
  renew_spare()
}

// Puts back a season that a crash took. If the spare was slow to come, there may be later play that
// has failed to save, and then that stays.
pub fn restore(text: Str) {
  if not @slot.has_failed and json.try_decode<Game>(text) is some(lost) { @slot.set(lost) }
}

// The spare copies local storage, so a tab whose season never got there has nothing new for it.
pub fn renew_spare() {
  if not @slot.has_failed { spare.renew() }
}

pub fn new_seed() -> u32 { u32(Random.below(1_000_000_000)) }

// A refused save stays in place until the first move, so its text gives every tab the same seed.
fn choose_stand_in() -> u32 {
  refused = Storage.get(:local, season_key) else return new_seed()
  crc.crc32(0, refused)
}

// Without this, a reload before the first move would bring a different visitor.
pub fn settle_stand_in() {
  if @slot.found is not none { return }
  @stand_in_seed = choose_stand_in()
  if not @slot.is_unreadable { @slot.set(@game) }
}

// A change from outside may have removed or damaged the save. And the tab that made it may be an
// older version of the page, or may close before its spare is written.
fn settle_and_renew_spare() {
  settle_stand_in()
  renew_spare()
}
