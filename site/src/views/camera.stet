// The camera's display and buttons.
import icons { Icon }
import ../rules/pictures { timer_seconds }
import ../rules/play { Move }
import ../rules/sitting { Sitting, exposures }

pub view Camera(sitting: Sitting, is_paused: Bool, on.move: Move) {
  live film = exposures - sitting.pictures.size
  live frame = sitting.pictures.size - (if sitting.phase == :reviewing { 1 } else { 0 })
  live is_aiming = sitting.phase == :aiming
  live is_counting = sitting.phase is :counting(_)
  live seconds_left = if sitting.current_press() is some(press) {
    press.shutter_second() - sitting.now
  } else {
    timer_seconds
  }

  <section
    class="camera"
    class.counting={@is_counting}
    class.hurry={@is_counting and @seconds_left <= 3}
    aria-label="Camera"
  >
    <div class="display">
      <span class="lamp"></span>
      <span class="seconds" role="timer">{@seconds_left}<small>"s"</small></span>
      <span class="film">
        "{@film} "
        <span>
          if @film == 1 { "exposure " } else { "exposures " }
        </span>
        "left"
      </span>
    </div>
    // The button stays put and has the focus, so Space can play a whole sitting. A double press or
    // a held key would wind on and then waste an exposure. So each exposure has a button of its
    // own, since Stet drops the rest of a double tap that lands on a new control.
    <button
      key={@frame}
      id="shutter"
      class="shutter plain"
      autofocus
      aria-disabled={@is_counting}
      on.click={if event.click_count <= 1 { on.move(:shutter) }}
      on.keydown.enter={if event.repeat { event.prevent_default() }}
    >
      {shutter_label(sitting)}
    </button>
    <div class="tools">
      <button disabled={not @is_aiming} on.click={on.move(:pause)}>
        if is_paused {
          <Icon name={icons.play}/>"Resume"
        } else {
          <Icon name={icons.pause}/>"Pause"
        }
      </button>
      <button disabled={not @is_aiming} on.click={on.move(:step)}>
        <Icon name={icons.step_forward}/>"Wait 1 s"
      </button>
      <button
        disabled={not @is_aiming}
        data-tip="Finds a good moment and lifts the fog, but costs the third star"
        on.click={on.move(:hint)}
      >
        <Icon name={icons.lightbulb}/>"Hint"
      </button>
    </div>
  </section>
}

fn shutter_label(sitting: Sitting) -> Str {
  match sitting.phase {
    :aiming => "Start the timer"
    :counting(_) => "Say cheese…"
    else => if sitting.is_over() { "Open the album" } else { "Wind the film on" }
  }
}
