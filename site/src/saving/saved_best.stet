// The largest fortune that an earlier season ended with.
import storage
import ./keys { best_key }

live slot = storage.slot(best_key, 0, shows_notice: false)

pub live fortune = @slot.found
pub live has_failed = @slot.has_failed

// After a failed save the slot's own `change` would refuse for good, if another tab had saved
// since.
pub fn raise(reached: Int) {
  stored = Storage.get(:local, best_key)?.to_int() else 0
  if reached > stored or @slot.has_failed { @slot.set(max(reached, max(stored, @slot.value))) }
}

pub fn retry_if_failed() {
  if @slot.has_failed { raise(@slot.value) }
}
