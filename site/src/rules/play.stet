// A sitting as one tab plays it, and the moves that the player can make.
import ./family { Family }
import ./kept { Kept }
import ./pictures { Press }
import ./planner { Hint, hint }
import ./sitting { Sitting }

// Asking to start again changes nothing. It's a move so that the tab catches up before it asks.
pub type Move =
  | shutter
  | left
  | right
  | swap(gap: Size)
  | swap_at_pick
  | pause
  | step
  | hint
  | heart(frame: Size)
  | ask_to_start_again
  | start_again

const no_hint = Hint { press: none, out_of_reach: [] }

// Only the sitting is kept when the player leaves. The hint is this exposure's: its press lifts the
// fog, and what's out of reach is said until a swap.
pub type Play {
  pub readonly sitting: Sitting,
  pub readonly gap: Size,
  pub readonly is_paused: Bool,
  pub readonly hint: Hint = no_hint,
}

// Opens a family from what's kept. It starts afresh if that couldn't have been played.
pub fn Play.new(family: Family, kept: Kept) -> Play {
  tempers = family.tempers()
  sitting = Sitting.resume(tempers, family.requests, kept) else Sitting(tempers, family.requests)
  gap = sitting.current_press()?.gap else tempers.size
  Play { gap, is_paused: sitting.has_begun(), sitting }
}

// Whether a press now would be the one that the hint chose.
pub fn Play.is_on_cue(self) -> Bool { @hint.press == Press { second: @sitting.now, gap: @gap } }

pub fn Play.tick(edit self) { @sitting.tick() }

pub fn Play.pick(edit self, gap: Size) { @gap = gap }

pub fn Play.allows(self, move: Move) -> Bool {
  match move {
    :shutter => @sitting.phase is :aiming | :reviewing
    :left => @sitting.phase == :aiming and @gap > 0
    :right => @sitting.phase == :aiming and @gap < @sitting.scene.tempers.size
    :swap(gap) => @sitting.can_swap(gap)
    :swap_at_pick => @sitting.can_swap(@gap)
    :pause | :step | :hint => @sitting.phase == :aiming
    :heart(frame) => frame < @sitting.pictures.size
    :ask_to_start_again | :start_again =>
      @sitting.phase is not :counting(_) and (@sitting.had_hint or @sitting.has_begun())
  }
}

// Gives true if the sitting is then to be saved.
pub fn Play.make(edit self, move: Move) -> Bool {
  require @allows(move)

  // No move changes what's kept without asking for a save.
  claim result or @sitting.kept() == old @sitting.kept()

  match move {
    :shutter => if @sitting.phase == :aiming { @sitting.press(@gap) } else { @wind_on() }
    :left => @pick(@gap - 1)
    :right => @pick(@gap + 1)
    :swap(gap) => @swap(gap)
    :swap_at_pick => @swap(@gap)
    :pause => @is_paused = not @is_paused
    :step => @step()
    :hint => return @take_hint()
    :heart(frame) => @sitting.toggle_favorite(frame)
    :ask_to_start_again => return false
    :start_again => @start_again()
  }

  move is not :left | :right | :pause | :step
}

fn Play.wind_on(edit self) {
  @sitting.wind_on()
  @hint = no_hint
}

fn Play.swap(edit self, gap: Size) {
  @sitting.swap(gap)
  @is_paused = true
  @hint.out_of_reach = []
}

fn Play.step(edit self) {
  @sitting.tick()
  @is_paused = true
}

// Skips ahead to a good moment, and leaves the player to press the button. A hint that can win
// nothing only says so, and gives false.
fn Play.take_hint(edit self) -> Bool {
  found = hint(@sitting)
  @hint = Hint { ..found, press: found.press else @hint.press }
  press = found.press else return false
  while @sitting.now < press.second { @sitting.tick() }

  @sitting.note_hint()
  @pick(press.gap)
  @is_paused = true
  true
}

fn Play.start_again(edit self) {
  fresh = Sitting(@sitting.scene.tempers, @sitting.requests)
  self = Play { sitting: fresh, gap: @gap, is_paused: @is_paused }
}

// Whether a move that was chosen for the sitting `seen` still counts, once another tab has changed
// that to `latest`. Only a heart can, since it's about one picture.
pub fn Move.still_counts(self, seen: Sitting, latest: Sitting) -> Bool {
  :heart(frame) = self else return false
  latest.pictures.get(frame) == seen.pictures[frame]
    and (latest.favorite == frame) == (seen.favorite == frame)
}
