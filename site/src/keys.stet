// The keys, and the moves that they make.
import widgets/shortcuts { Command }
import ./rules/play { Move }

pub type Key = move(Move) | help

pub const commands: List<Command<Key>> = [
  Command { id: :move(:shutter), label: "Press the camera's button", keys: "s" },
  Command { id: :move(:left), label: "One gap to the left", keys: "left" },
  Command { id: :move(:right), label: "One gap to the right", keys: "right" },
  Command { id: :move(:swap_at_pick), label: "Swap the two beside the gap", keys: "x" },
  Command { id: :move(:pause), label: "Pause or resume", keys: "p" },
  Command { id: :move(:step), label: "Wait one second", keys: "w" },
  Command { id: :move(:hint), label: "Take a hint", keys: "h" },
  Command { id: :help, label: "How to play", keys: "?" },
]

pub helper keyboard(on.move: Move, on.help) {
  var listener = shortcuts.Listener()

  pub fn press(event: KeyEvent) {
    key = @listener.press(event, commands) else return
    match key {
      :help => on.help()

      // A held key would waste the next exposure, or swap back.
      :move(:shutter | :swap_at_pick) if event.repeat => return
      :move(move) => on.move(move)
    }
  }
}
