// Opens the shop, once whatever a crash took has been brought back from the spare.
import ./saved_best
import ./saved_season
import ./spare { Spare }

// No move can be made until the spare has been read, since a crash may have left the save behind.
pub var is_under_way = true

task open_at_start { open_season() }

action open_season() {
  skip if running

  reading = await spare.read()
  spare.note_reading(reading)
  if reading is :found(kept) { bring_back(kept) }
  saved_season.settle_stand_in()
  match reading {
    :found(kept) => if not kept.is_up_to_date() { saved_season.renew_spare() }
    :damaged | :missing => saved_season.renew_spare()
    :refused => {}
  }

  @is_under_way = false
}

// A browser that never answers mustn't keep the shop shut.
task stop_waiting {
  run while @is_under_way

  await sleep(5s)
  @is_under_way = false
}

fn bring_back(kept: Spare) {
  if kept.best?.to_int() is some(best) { saved_best.raise(best) }
  if kept.is_ahead() and kept.season is some(text) { saved_season.restore(text) }
}
