// Lays out one family's page, and joins its controls to the keeper, the clock and the keys.
import icons { Icon }
import widgets/dialog
import widgets/tooltips
import ../art/group { drawing_width }
import ../clock { clock }
import ../focus { focus_after, focus_in_view, focus_on_pick }
import ../keeper { keeper }
import ../keys { keyboard }
import ../progress
import ../rules/family { Family }
import ../rules/pictures { timer_seconds }
import ../rules/play { Move }
import ../rules/stars { stars_for }
import ../sound
import ./album { Album }
import ./camera { Camera }
import ./cards { Cards }
import ./chart { Chart }
import ./coach { Coach, advice_for }
import ./help { Help }
import ./masthead { Masthead }
import ./requests { Requests, Roll }
import ./stage { Stage }
import ./swaps { Swaps }

pub view Game(family: Family) {
  live game = keeper(family, on.catch_up: {
    start_again.stop()
    focus_on_pick(@play.gap)
  })

  live play = @game.play
  live sitting = @play.sitting
  live stars = stars_for(@sitting.pictures, family.requests, family.occasion.par, @sitting.had_hint)
  live advice = advice_for(family, @sitting, @play.is_on_cue(), @play.hint.out_of_reach)
  var is_reading_help = false

  // The family also holds still behind the help, and behind the question about starting again.
  live holds_still = @play.is_paused or @is_reading_help or start_again.running
  live time = clock(@sitting.phase, @holds_still, on.second: pass_a_second())
  live keys = keyboard(on.move: make(value), on.help: @is_reading_help = true)
  live focus = focus_in_view(@game.save_has_failed, @advice)

  // This also runs as the family is opened, for a picture whose timer was left running.
  task record_stars {
    restart on @stars

    progress.record(family.occasion, @stars)
  }

  fn pass_a_second() {
    @game.tick()
    sound.accompany(@sitting)
  }

  fn make(move: Move) {
    if not @game.make(move) { return }
    if move == :shutter and @sitting.phase is :counting(_) {
      progress.note_press(family.occasion, family.number)
      sound.accompany(@sitting)
    }

    focus_after(move, @play)
  }

  action start_again() {
    skip if running

    if not @sitting.pictures.is_empty() {
      if not @game.make(:ask_to_start_again) { return }
      if not await agrees_to_drop(@sitting.pictures.size) { return }
    }

    make(:start_again)
  }

  <div class="app light" on.keydown={@keys.press(event)}>
    <Masthead family={family} on.help={@is_reading_help = true}/>
    if @game.save_has_failed {
      <p class="unsaved" role="alert">
        "This browser can't save, so your pictures won't be kept when you leave."
      </p>
    }
    if @sitting.phase == :finished {
      <Album
        family={family}
        sitting={@sitting}
        stars={@stars}
        on.heart={make(:heart(value))}
        on.replay={start_again()}
      />
    } else {
      <main
        class="game"
        style.--lanes={family.relatives.size + 1}
        style.--drawing-width={drawing_width(family)}
      >
        <section class="board" aria-label="The family">
          <Stage
            family={family}
            sitting={@sitting}
            is_moving={@time.is_running}
            gap={@play.gap}
            on.pick={@game.pick(value)}
          />
          <Cards family={family} row={@sitting.row()}/>
          <Swaps family={family} sitting={@sitting} on.swap={make(:swap(value))}/>
          <Chart
            family={family}
            sitting={@sitting}
            gap={@play.gap}
            foresight={
              if @play.hint.press is none { family.occasion.foresight } else { timer_seconds }
            }
          />
        </section>
        <aside>
          <Camera sitting={@sitting} is_paused={@play.is_paused} on.move={make(value)}/>
          <Coach advice={@advice}/>
          <Requests family={family} pictures={@sitting.pictures}/>
          <Roll
            family={family}
            pictures={@sitting.pictures}
            favorite={@sitting.favorite}
            on.heart={make(:heart(value))}
          />
          if @play.allows(:start_again) {
            <button id="again" class="again" on.click={start_again()}>
              <Icon name={icons.rotate_ccw}/>"Try this family again"
            </button>
          }
        </aside>
      </main>
    }
    if @is_reading_help {
      <Help par={family.occasion.par} on.close={@is_reading_help = false}/>
    }
    <dialog.ConfirmDialog/>
    <tooltips.Tooltips/>
  </div>
}

fn agrees_to_drop(pictures: Size) -> Bool {
  await dialog.confirm(
    "Drop {pictures.with_noun("picture", "pictures")} and start again?",
    detail: "You get a fresh roll of film, and your best stars stay.",
    accept: "Start again",
    decline: "Keep my pictures",
    is_destructive: true,
  )
}
