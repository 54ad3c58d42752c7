// Holds a family's sitting, saves it in the browser, and brings back what another tab has saved.
// Nothing outside this file can change the sitting, so no move can skip the catching up or the
// save.
import json
import storage
import ./rules/family { Family }
import ./rules/kept { Kept, nothing_kept }
import ./rules/play { Move, Play }

pub helper keeper(family: Family, on.catch_up) {
  // Each family has a key of its own, so that no save can touch another's.
  live key = "sitting/{family.occasion.name}/{family.number}"
  live slot = storage.slot(@key, nothing_kept, shows_notice: false)
  live other_tabs = storage.watch(@key, on.outside_change: _ = catch_up())

  // What this tab last read or saved. A move that couldn't be saved isn't in it.
  var kept = @slot.value
  pub var play = Play(family, @kept)
  pub var save_has_failed = false

  // Catches up, moves, and then keeps. Gives false if the move wasn't made. A tab may not have
  // heard of another's save yet, and the player then chose the move for a sitting that has gone.
  pub fn make(move: Move) -> Bool {
    seen = @play.sitting
    if catch_up() and not move.still_counts(seen, @play.sitting) { return false }
    if not @play.allows(move) { return false }
    if @play.make(move) { keep() }
    true
  }

  // These two aren't moves, so they neither catch up nor save.
  pub fn tick() { @play.tick() }
  pub fn pick(gap: Size) { @play.pick(gap) }

  // If another tab has changed what's kept, this opens that as a reload would, and gives true. It
  // reads the storage itself, since a slot stops following other tabs once a save has failed.
  fn catch_up() -> Bool {
    text = Storage.get(:local, @key) else return false
    latest = json.try_decode<Kept>(text) else return false
    if latest == @kept { return false }
    @kept = latest
    @play = Play(family, latest)
    @save_has_failed = false
    on.catch_up()
    true
  }

  fn keep() {
    latest = @play.sitting.kept()
    @slot.set(latest)
    @save_has_failed = @slot.has_failed
    if not @save_has_failed { @kept = latest }
  }
}
