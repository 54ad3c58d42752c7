// One sitting, with the clock that drives it and all that the player can do.
import icons { Icon }
import widgets/dialog
import widgets/shortcuts
import widgets/tooltips
import ../art/group { drawing_width }
import ../keeper { keeper }
import ../progress
import ../rules/family { Family }
import ../rules/kept { Kept }
import ../rules/pictures { Press, Request, timer_seconds }
import ../rules/planner { hint }
import ../rules/sitting { Sitting }
import ../rules/stars { stars_for }
import ../sound
import ./album { Album }
import ./camera { Camera }
import ./cards { Cards }
import ./chart { Chart }
import ./coach { Coach, advice_for }
import ./help { Help, Move }
import ./masthead { Masthead }
import ./requests { Requests, Roll }
import ./stage { Stage }
import ./swaps { Swaps }

fn brought_back(family: Family, kept: Kept) -> Sitting {
  Sitting.resume(family.tempers(), family.requests, kept)
    else Sitting(family.tempers(), family.requests)
}

fn first_gap(sitting: Sitting) -> Size {
  sitting.current_press()?.gap else sitting.scene.tempers.size
}

pub view Game(family: Family) {
  live saves = keeper(family, on.outside_change: bring_back())
  var sitting = brought_back(family, @saves.kept)
  var gap = first_gap(@sitting)
  var is_paused = @sitting.has_begun()
  var is_reading_help = false
  var keys = shortcuts.Listener()

  // The press that a hint chose for this exposure. A hint also lifts the fog until the next one.
  var hinted: Press? = none

  // What a hint found that this row can't give. It's said until a swap or the next exposure.
  var out_of_reach: List<Request> = []
  live stars = stars_for(@sitting.pictures, family.requests, family.occasion.par, @sitting.had_hint)

  live is_on_cue = @hinted == Press { second: @sitting.now, gap: @gap }
  live advice = advice_for(family, @sitting, @is_on_cue, @out_of_reach)

  live can_start_again =
    @sitting.phase is not :counting(_) and (@sitting.had_hint or @sitting.has_begun())

  // A pause is for thinking before a press, and doesn't hold up the timer.
  live is_clock_running = match @sitting.phase {
    :aiming => not @is_paused and not @is_reading_help and not start_again.running
    :counting(_) => true
    else => false
  }

  task run_clock {
    run while @is_clock_running
    restart on @sitting.phase  // A press starts a fresh second, so the timer takes ten whole ones.

    loop {
      await sleep(1s)
      @sitting.tick()
      sound.accompany(@sitting)
    }
  }

  // This also runs as the family is opened, for a picture whose timer was left running.
  task record_stars {
    restart on @stars

    progress.record(family.occasion, @stars)
  }

  // Scrolls to the control that the keyboard has reached, unless that's on the camera.
  fn show_focus() {
    for (id, _) in Window.find("main [id]:focus-visible:not(.camera *)", "id") {
      Window.scroll_into_view(id)
    }
  }

  // The browser scrolls to a control as it gets the focus, but not if the warning, the advice or a
  // resize then moves it.
  task keep_focus_in_view {
    restart on @saves.has_failed, @advice

    await next_draw()  // The same move may be sending the focus somewhere else.
    loop {
      show_focus()
      await Window.wait_for(["resize"])
    }
  }

  // If a gap has the focus, that follows, or Space would pick the old gap again.
  fn pick(gap: Size) {
    @gap = gap
    if Window.find(".gaps input", "id").any(((_, has_focus)) => has_focus) {
      Window.focus("gap-{gap}")
    }
  }

  // Takes up another tab's sitting, as a reload would.
  fn bring_back() {
    start_again.stop()
    @sitting = brought_back(family, @saves.kept)
    pick(first_gap(@sitting))
    @is_paused = @sitting.has_begun()
    @hinted = none
    @out_of_reach = []
  }

  // Only the player's own moves call this, and each catches up first. If that brings back another
  // sitting the move is dropped, since the player chose it for the one that they saw.
  fn keep() { @saves.keep(@sitting.kept()) }

  fn use_shutter_button() {
    match @sitting.phase {
      :aiming => {
        @sitting.press(@gap)
        keep()
        progress.note_press(family.occasion, family.number)
        sound.accompany(@sitting)
      }
      :reviewing => {
        @sitting.wind_on()
        keep()
        @hinted = none
        @out_of_reach = []
      }
      else => return
    }
  }

  action start_again() {
    skip if running

    if @saves.catch_up() { return }
    if not @sitting.pictures.is_empty() {
      agrees = await dialog.confirm(
        "Drop {@sitting.pictures.size.with_noun("picture", "pictures")} and start again?",
        detail: "You get a fresh roll of film, and your best stars stay.",
        accept: "Start again",
        decline: "Keep my pictures",
        is_destructive: true,
      )
      if not agrees or @saves.catch_up() { return }
    }

    @sitting = Sitting(family.tempers(), family.requests)
    @hinted = none
    @out_of_reach = []
    keep()
    Window.focus("shutter")
  }

  // Skips ahead to a good moment, and leaves the player to press the button. A hint that can win
  // nothing only says so.
  fn take_hint() {
    found = hint(@sitting)
    @out_of_reach = found.out_of_reach
    if not @out_of_reach.is_empty() { Window.scroll_into_view("coach") }
    press = found.press else return show_focus()
    while @sitting.now < press.second { @sitting.tick() }

    @sitting.note_hint()
    keep()
    pick(press.gap)
    @hinted = press
    @is_paused = true
    Window.focus("shutter")
  }

  fn step() {
    @is_paused = true
    @sitting.tick()
  }

  fn swap(gap: Size) {
    if not @sitting.can_swap(gap) { return }
    @is_paused = true
    @sitting.swap(gap)
    @out_of_reach = []
    keep()
  }

  // The button that was pressed is replaced, and the last swap disables them all.
  fn use_swap_button(gap: Size) {
    if @saves.catch_up() { return }
    swap(gap)
    Window.focus(if @sitting.can_swap(gap) { "swap-{gap}" } else { "shutter" })
  }

  // A heart is about one picture, so it's only dropped if another tab has changed that one.
  fn use_heart(frame: Size) {
    (picture, is_favorite) = (@sitting.pictures[frame], @sitting.favorite == frame)
    _ = @saves.catch_up()
    if @sitting.pictures.get(frame) != picture or (@sitting.favorite == frame) != is_favorite {
      return
    }

    @sitting.toggle_favorite(frame)
    keep()
  }

  fn use_key(event: KeyEvent) {
    move = @keys.press(event, help.commands) else return
    if not (event.repeat and move is :shutter | :swap) { make_move(move) }
  }

  fn make_move(move: Move) {
    match move {
      :help => @is_reading_help = true
      _ if @saves.catch_up() => return
      :shutter => use_shutter_button()
      _ if @sitting.phase != :aiming => return
      :left => if @gap > 0 { pick(@gap - 1) }
      :right => if @gap < family.relatives.size { pick(@gap + 1) }
      :swap => swap(@gap)
      :pause => @is_paused = not @is_paused
      :step => step()
      :hint => take_hint()
    }
  }

  <div class="app light" on.keydown={use_key(event)}>
    <Masthead family={family} on.help={make_move(:help)}/>
    if @saves.has_failed {
      <p class="unsaved" role="alert">
        "This browser can't save, so your pictures won't be kept when you leave."
      </p>
    }
    if @sitting.phase == :finished {
      <Album
        family={family}
        sitting={@sitting}
        stars={@stars}
        on.heart={use_heart(value)}
        on.replay={start_again()}
      />
    } else {
      <main
        class="game"
        style.--lanes={family.relatives.size + 1}
        style.--drawing-width={drawing_width(family)}
      >
        <section class="board" aria-label="The family">
          <Stage family={family} sitting={@sitting} is_moving={@is_clock_running} gap={edit @gap}/>
          <Cards family={family} row={@sitting.row()}/>
          <Swaps family={family} sitting={@sitting} on.swap={use_swap_button(value)}/>
          <Chart
            family={family}
            sitting={@sitting}
            gap={@gap}
            foresight={if @hinted is none { family.occasion.foresight } else { timer_seconds }}
          />
        </section>
        <aside>
          <Camera sitting={@sitting} is_paused={@is_paused} on.move={make_move(value)}/>
          <Coach advice={@advice}/>
          <Requests family={family} pictures={@sitting.pictures}/>
          <Roll
            family={family}
            pictures={@sitting.pictures}
            favorite={@sitting.favorite}
            on.heart={use_heart(value)}
          />
          if @can_start_again {
            <button id="again" class="again" on.click={start_again()}>
              <Icon name={icons.rotate_ccw}/>"Try this family again"
            </button>
          }
        </aside>
      </main>
    }
    if @is_reading_help {
      <Help par={family.occasion.par} on.close={@is_reading_help = false}/>
    }
    <dialog.ConfirmDialog/>
    <tooltips.Tooltips/>
  </div>
}
