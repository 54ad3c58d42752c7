// Where the keyboard's focus goes, and what's scrolled into view.
import ./rules/play { Move, Play }

pub fn focus_after(move: Move, play: Play) {
  match move {
    :left | :right => focus_on_pick(play.gap)

    // The button that was pressed is replaced, and the last swap disables them all.
    :swap(gap) => Window.focus(if play.sitting.can_swap(gap) { "swap-{gap}" } else { "shutter" })
    :hint => focus_after_hint(play)
    :start_again => Window.focus("shutter")
    else => return
  }
}

// A hint that can win nothing has no moment to press at, so it leaves the focus where it is.
fn focus_after_hint(play: Play) {
  if not play.hint.out_of_reach.is_empty() { Window.scroll_into_view("coach") }
  if not play.is_on_cue() { return show_focus() }
  focus_on_pick(play.gap)
  Window.focus("shutter")
}

// If a gap has the focus, that follows the pick, or Space would pick the old gap again.
pub fn focus_on_pick(gap: Size) {
  if Window.find(".gaps input", "id").any(((_, has_focus)) => has_focus) {
    Window.focus("gap-{gap}")
  }
}

// The browser scrolls to a control as it gets the focus, but not if the warning, the advice or a
// resize then moves it.
pub helper focus_in_view(has_warning: Bool, advice: Str) {
  task keep_in_view {
    restart on has_warning, advice

    await next_draw()  // The same move may be sending the focus somewhere else.
    loop {
      show_focus()
      await Window.wait_for(["resize"])
    }
  }
}

// Scrolls to the control that the keyboard has reached, unless that's on the camera.
fn show_focus() {
  for (id, _) in Window.find("main [id]:focus-visible:not(.camera *)", "id") {
    Window.scroll_into_view(id)
  }
}
