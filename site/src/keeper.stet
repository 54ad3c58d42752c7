// Saves a family's sitting in the browser, and notices when another tab has changed it.
import json
import storage
import ./rules/family { Family }
import ./rules/kept { Kept, nothing_kept }

pub helper keeper(family: Family, on.outside_change) {
  // Each family has a key of its own, so that no save can touch another's.
  live key = "sitting/{family.occasion.name}/{family.number}"
  live slot = storage.slot(@key, nothing_kept, shows_notice: false)
  live other_tabs = storage.watch(@key, on.outside_change: _ = catch_up())

  // What this tab last read or saved. A move that couldn't be saved isn't in it.
  pub var kept = @slot.value
  pub var has_failed = false

  // Gives true if another tab has changed what's kept, once `on.outside_change` has run. A tab may
  // not have heard yet, so every move asks first. This reads the storage itself, since a slot stops
  // following other tabs once a save has failed.
  pub fn catch_up() -> Bool {
    text = Storage.get(:local, @key) else return false
    latest = json.try_decode<Kept>(text) else return false
    if latest == @kept { return false }
    @kept = latest
    @has_failed = false
    on.outside_change()
    true
  }

  pub fn keep(sitting: Kept) {
    @slot.set(sitting)
    @has_failed = @slot.has_failed
    if not @has_failed { @kept = sitting }
  }
}
