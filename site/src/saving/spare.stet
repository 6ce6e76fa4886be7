// A spare copy of what's saved. Local storage reaches the disk up to a minute late, so a killed
// browser loses the end of it. The spare is a file, which goes there at once.
import json { Json }
import ./keys { best_key, season_key, spare_key, stamp_key }

// Each save leaves a higher stamp in local storage, and the same one on its spare.
pub data Spare { stamp: Size, season: Text?, best: Text? }
Spare is Json { is_saved = true }

// The latest save is known to have a spare. None is, until the spare has been read or written.
var is_confirmed = false

// The latest save has no stamp of its own, so a crash that took it would go unnoticed.
var is_unstamped = false

pub live is_in_doubt = not @is_confirmed or @is_unstamped

var stamp_at_opening: Size = 0

fn stored_stamp() -> Size? { Size.of(try Storage.get(:local, stamp_key)?.to_int()) }

fn as_stored() -> Spare {
  Spare {
    stamp: stored_stamp() else 0,
    season: Storage.get(:local, season_key),
    best: Storage.get(:local, best_key),
  }
}

// Local storage has gone back to before this was written, as only a crash makes it do.
pub fn Spare.is_ahead(self) -> Bool { @stamp > (stored_stamp() else 0) }

pub fn Spare.is_up_to_date(self) -> Bool { self == as_stored() }

// A damaged spare is one that the browser did hand over, and a refused one is one that it wouldn't.
pub type Reading = found(Spare) | damaged | missing | refused

pub fn read() -> Reading {
  text = match await Storage.get_file(spare_key) {
    :found(file) => await Files.read_text(file)
    :missing => return :missing
    :failed(_) => none
  }

  :found(json.try_decode<Spare>(text else return :refused) else return :damaged)
}

// Takes in what the opening's read showed: whether the disk answers, and how far the stamps have
// got. If the read was so slow that a write has begun, that has the last word on the disk.
pub fn note_reading(reading: Reading) {
  if reading is :found(kept) { @stamp_at_opening = kept.stamp }
  if reading is not :missing and not write.running { @is_confirmed = reading is not :refused }
}

// Call this once a season is in local storage. The stamp goes by the clock where it can, so that
// it's also higher than that of a spare which the browser refused to read.
pub fn renew() {
  stamp = max(Clock.now().ms(), max(stored_stamp() else 0, @stamp_at_opening) + 1)
  @is_unstamped = not Storage.set(:local, stamp_key, "{stamp}")
  if not @is_unstamped { write() }
}

// A move is either safe within two seconds, or else the player is told.
task give_up_on_slow_write {
  run while write.running

  await sleep(1500ms)
  @is_confirmed = false
}

// It goes round again if any tab has saved meanwhile, so that the last write is of the last save.
action write() {
  skip if running

  loop {
    spare = as_stored()
    file = Files.from_bytes(spare_key, "application/json", json.encode(spare))
    is_written = await Storage.set_file(spare_key, file)
    if spare.is_up_to_date() {
      @is_confirmed = is_written
      return
    }
  }
}
