// One sitting, with the clock that drives it.
import ../art/group { frame_width }
import ../rules/family { Family }
import ../rules/sitting { Sitting }
import ../progress
import ../rules/stars { stars_for }
import ./album { Album }
import ./camera { Camera }
import ./cards { Cards }
import ./chart { Chart }
import ./coach { Coach }
import ./requests { Requests, Roll }
import ./stage { Stage }

pub view Game(family: Family) {
  var sitting = Sitting(family.tempers(), family.requests)
  var gap: Size = family.relatives.size
  var is_paused = false
  live stars = stars_for(@sitting.pictures, family.requests, family.occasion.par, false)

  // A pause is for thinking before a press, and doesn't hold up the timer.
  task run_clock {
    run while @sitting.stage is :counting(_) or (@sitting.stage == :aiming and not @is_paused)
    restart on @sitting.stage  // A press starts a fresh second, so the timer takes ten whole ones.

    loop {
      await sleep(1s)
      @sitting.tick()
      if @sitting.stage == :reviewing { progress.record(family.occasion, @stars) }
    }
  }

  fn use_shutter_button() {
    if @sitting.stage == :aiming { @sitting.press(@gap) } else { @sitting.go_on() }
  }

  fn replay() { @sitting = Sitting(family.tempers(), family.requests) }

  fn step() {
    @is_paused = true
    @sitting.tick()
  }

  if @sitting.stage == :finished {
    <Album family={family} sitting={@sitting} stars={@stars} on.replay={replay()}/>
    return
  }

  <main
    class="game"
    style.--lanes={family.relatives.size + 1}
    style.--frame-width={frame_width(family)}
  >
    <section class="board" aria-label="The family">
      <Stage family={family} sitting={@sitting} gap={edit @gap}/>
      <Cards family={family}/>
      <Chart family={family} sitting={@sitting} gap={@gap} foresight={family.occasion.foresight}/>
    </section>
    <aside>
      <Camera
        sitting={@sitting}
        is_paused={@is_paused}
        on.shutter={use_shutter_button()}
        on.pause={@is_paused = not @is_paused}
        on.step={step()}
      />
      <Coach family={family} sitting={@sitting}/>
      <Requests family={family} pictures={@sitting.pictures}/>
      <Roll family={family} pictures={@sitting.pictures}/>
    </aside>
  </main>
}
