// One sitting, with the clock that drives it.
import ../art/group { frame_width }
import ../rules/family { Family }
import ../rules/sitting { Sitting }
import ../progress
import ../rules/pictures { Press, timer_seconds }
import ../rules/planner { hint }
import ../rules/stars { stars_for }
import ./album { Album }
import ./camera { Camera }
import ./cards { Cards }
import ./chart { Chart }
import ./coach { Coach }
import ./requests { Requests, Roll }
import ./stage { Stage }

pub view Game(family: Family) {
  var sitting = Sitting(family.tempers(), family.requests)
  var gap: Size = family.relatives.size
  var is_paused = false
  var had_hint = false

  // The press that a hint chose for this exposure. A hint also lifts the fog until the next one.
  var hinted: Press? = none
  live stars = stars_for(@sitting.pictures, family.requests, family.occasion.par, @had_hint)

  // A pause is for thinking before a press, and doesn't hold up the timer.
  task run_clock {
    run while @sitting.stage is :counting(_) or (@sitting.stage == :aiming and not @is_paused)
    restart on @sitting.stage  // A press starts a fresh second, so the timer takes ten whole ones.

    loop {
      await sleep(1s)
      @sitting.tick()
      if @sitting.stage == :reviewing { progress.record(family.occasion, @stars) }
    }
  }

  fn use_shutter_button() {
    match @sitting.stage {
      :aiming => @sitting.press(@gap)
      :reviewing => {
        @sitting.go_on()
        @hinted = none
      }
      else => return
    }
  }

  fn replay() {
    @sitting = Sitting(family.tempers(), family.requests)
    @had_hint = false
  }

  // Skips ahead to a good moment, and leaves the player to press the button.
  fn take_hint() {
    if @sitting.stage != :aiming { return }
    press = hint(@sitting) else return
    while @sitting.now < press.second { @sitting.tick() }

    @gap = press.gap
    @hinted = press
    @had_hint = true
    @is_paused = true
  }

  fn step() {
    @is_paused = true
    @sitting.tick()
  }

  if @sitting.stage == :finished {
    <Album family={family} sitting={@sitting} stars={@stars} on.replay={replay()}/>
    return
  }

  <main
    class="game"
    style.--lanes={family.relatives.size + 1}
    style.--frame-width={frame_width(family)}
  >
    <section class="board" aria-label="The family">
      <Stage family={family} sitting={@sitting} gap={edit @gap}/>
      <Cards family={family}/>
      <Chart
        family={family}
        sitting={@sitting}
        gap={@gap}
        foresight={if @hinted is none { family.occasion.foresight } else { timer_seconds }}
      />
    </section>
    <aside>
      <Camera
        sitting={@sitting}
        is_paused={@is_paused}
        on.shutter={use_shutter_button()}
        on.pause={@is_paused = not @is_paused}
        on.step={step()}
        on.hint={take_hint()}
      />
      <Coach
        family={family}
        sitting={@sitting}
        is_on_cue={@hinted == Press { second: @sitting.now, gap: @gap }}
      />
      <Requests family={family} pictures={@sitting.pictures}/>
      <Roll family={family} pictures={@sitting.pictures}/>
    </aside>
  </main>
}
