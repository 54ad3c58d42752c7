// Counts a sitting's seconds.
import ./rules/sitting { Phase }

// A pause is for thinking before a press, and doesn't hold up the timer.
pub helper clock(phase: Phase, is_paused: Bool, on.second) {
  pub live is_running = phase is :counting(_) or (phase == :aiming and not is_paused)

  task count_seconds {
    run while @is_running
    restart on phase  // A press starts a fresh second, so the timer takes ten whole ones.

    loop {
      await sleep(1s)
      on.second()
    }
  }
}
