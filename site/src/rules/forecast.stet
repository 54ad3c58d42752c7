// What the chart shows: the ten seconds from a press to its picture, as far as they can be
// foreseen. Its seconds count from the press.
import ./acts { Act }
import ./pictures { Press, run_seconds, timer_seconds }
import ./scene { Scene }
import ./temper { Delay }

// An act that began this long ago can still set off a reaction.
const lookback_seconds = 3

// The chart looks back far enough for any cause, and for any act that's still going on.
claim every delay: Delay { delay <= lookback_seconds }
claim every act: Act { act.seconds - 1 <= lookback_seconds }

// An act in a relative's column. Acts that overlap share the column, in `tracks` side by side.
// `is_from_run` means that it only happens because of this press.
pub data Bar {
  who: Size,
  act: Act,
  second: Int,
  is_from_run: Bool,
  track: Size = 0,
  tracks: Size = 1,
}

pub fn Bar.end(self) -> Int { @second + @act.seconds }

// With no `from`, the cause is the photographer's landing.
pub data Link { from: Bar?, to: Bar }

pub data Forecast { bars: List<Bar>, links: List<Link> }

// Habits are shown for all ten seconds, and reactions only if they begin by `clear_until`.
pub fn Forecast.new(scene: Scene, press: Press, clear_until: Size) -> Forecast {
  earlier = scene.landings.filter(landing => landing.second < press.second)
  without_run = Scene { ..scene, landings: earlier }
  with_run = Scene { ..scene, landings: earlier + [press.landing()] }
  var bars = List<Bar>()
  for who, temper in scene.tempers {
    var column = List<Bar>()
    for second in -lookback_seconds..=timer_seconds {
      at = press.second + second
      for act in Act.all {
        is_habit = temper.habit.act == act and temper.habit.begins_at(at)
        if is_habit or (second <= clear_until and with_run.begins(who, act, at)) {
          column.push(Bar { who, act, second, is_from_run: not without_run.begins(who, act, at) })
        }
      }
    }

    // What has already ended is only kept for the arrows that come from it.
    bars.append(column.filter(bar => bar.end() <= 0))
    column.retain(bar => bar.end() > 0)
    assign_tracks(edit column)
    bars.append(column)
  }

  reactions = bars.filter(bar => 0 <= bar.second <= clear_until)
  Forecast { links: reactions.flat_map(bar => links_to(bar, bars, scene, press)), bars }
}

// Lays out a column as a calendar does, where the bars are in order of when they begin.
fn assign_tracks(edit column: [Bar]) {
  var group_start = 0, track_ends = List<Int>()
  for at in 0..column.size {
    (second, end) = (column[at].second, column[at].end())
    if track_ends.all(track_end => track_end <= second) {
      group_start = at
      track_ends.clear()
    }

    track = track_ends.find_where(track_end => track_end <= second) else track_ends.size
    if track == track_ends.size { track_ends.push(end) } else { track_ends[track] = end }
    column[at].track = track
    for member in group_start..=at { column[member].tracks = track_ends.size }
  }
}

fn links_to(to: Bar, bars: [Bar], scene: Scene, press: Press) -> List<Link> {
  var links = List<Link>()
  for reaction in scene.tempers[to.who].reactions {
    if reaction.act != to.act { continue }
    second = to.second - reaction.delay

    // What counts is where they stood as the cause began, which a swap may since have changed.
    place = scene.place_of(to.who, press.second + second)
    if reaction.cause == :bump and second == run_seconds and press.landing().is_beside(place) {
      links.push(Link { from: none, to })
    }

    for from in bars {
      if from.act == reaction.cause
          and from.second == second
          and (scene.place_of(from.who, press.second + second) - place).abs() == 1 {
        links.push(Link { from, to })
      }
    }
  }

  links
}
