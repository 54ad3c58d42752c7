// The claims stop at the rules. This plays a whole sitting at each occasion, both on the page and
// by the rules alone, to see that the views pass on what the rules say.
import test_tabs { BrowserTab, css, open_tab, wait }
import ./art/group { gap_x, relative_x }
import ./player { shoot, stage, stars }
import ./rules/album { choose_frames }
import ./rules/captions { caption }
import ./rules/family { Family }
import ./rules/forecast { Forecast }
import ./rules/helpers { shoot_on_a_hint }
import ./rules/occasions { Occasion }
import ./rules/pictures { Press, is_met }
import ./rules/sitting { Sitting }
import ./rules/words { describe, doing, gap_name, summary }

with test_tabs

fn check_stage(tab: BrowserTab, family: Family, sitting: Sitting) {
  expect stage(tab) == describe(family, sitting.row(), sitting.scene.poses(sitting.now))
  for place, who in sitting.row() {
    shouts =
      sitting.scene.acts(who, sitting.now).map(act => act.word + if act.is_loud { "!" } else { "" })
    bubbles = css(".stage [transform^='translate({relative_x(family, place)} '] .bubble text")
    expect tab.texts(bubbles).sorted() == shouts.sorted()
  }
}

fn check_chart(tab: BrowserTab, family: Family, chart: Forecast) {
  bars = chart.bars.filter(bar => bar.end() > 0)
  expect tab.count(css(".bar")) == bars.size and tab.count(css(".chart line")) == chart.links.size
  for bar in bars {
    layer = if bar.is_from_run { ".from-run" } else { ".sliding" }
    label = "{family.name(bar.who)} is {doing(bar.act)} from {bar.second} to {bar.end() - 1}"
    expect tab.count(css("{layer} .act-{bar.act.name}[aria-label=\"{label}\"]")) == 1
  }
}

fn check_requests(tab: BrowserTab, family: Family, sitting: Sitting) {
  for request in family.requests {
    state = if is_met(request, sitting.pictures) { ".met" } else { ":not(.met)" }
    expect tab.count(css("li{state}[aria-label^='{summary(family, [request])}:']")) == 1
  }

  for frame, picture in sitting.pictures {
    expect tab.attribute(css(".roll li:nth-child({frame + 1}) .print"), "aria-label")
      == describe(family, picture.row, picture.poses)
    place = "[transform^='translate({gap_x(family, picture.press.gap)} ']"
    expect tab.count(css(".roll li:nth-child({frame + 1}) .photographer{place}")) == 1
  }
}

fn check_album(tab: BrowserTab, family: Family, sitting: Sitting) {
  frames = choose_frames(sitting.pictures, family.requests)
  expect tab.texts(css(".caption"))
    == frames.map(frame => caption(family, sitting.pictures[frame], frame))
  for page, frame in frames {
    expect tab.attribute(css(".page:nth-child({page + 1}) .print"), "aria-label")
      == describe(family, sitting.pictures[frame].row, sitting.pictures[frame].poses)
  }

  spares =
    List.filled_by(sitting.pictures.size, frame => Size(frame)).filter(it => not frames.has(it))
  expect tab.count(css(".shoebox figure")) == spares.size
  for place, frame in spares {
    expect tab.attribute(css(".shoebox figure:nth-child({place + 1}) .print"), "aria-label")
      == describe(family, sitting.pictures[frame].row, sitting.pictures[frame].poses)
  }
}

test "the page shows what the rules say, from the first second to the album" {
  set_time_limit(120s)
  occasion = each(Occasion.all)
  family = Family(occasion, 42)
  var sitting = Sitting(family.tempers(), family.requests)
  tab = open_tab("/?occasion={occasion.name}&family=42")
  tab.click("Mute")
  tab.click("Pause")
  turns: List<(Int, List<Size>, Size)> = [
    (3, [], 0),
    (0, [1, 2], 2),
    (1, [], occasion.size),
    (5, [occasion.size - 1], 1),
  ]
  for (pause, swaps, gap) in turns {
    for _ in 0..pause {
      tab.click("Wait 1 s")
      sitting.tick()
    }

    for swap in swaps {
      tab.click(
        "Swap {family.name(sitting.row()[swap - 1])} and {family.name(sitting.row()[swap])}"
      )
      sitting.swap(swap)
      check_stage(tab, family, sitting)
    }

    tab.click(gap_name(family, sitting.row(), gap))
    press = Press { second: sitting.now, gap }
    check_chart(tab, family, Forecast(sitting.scene, press, occasion.foresight))
    tab.click("Start the timer")
    sitting.press(gap)
    wait(100ms)
    for _ in 0..10 {
      wait(1s)
      sitting.tick()
      check_stage(tab, family, sitting)
    }

    check_chart(tab, family, Forecast(sitting.scene, press, 10))
    check_requests(tab, family, sitting)
    sitting.wind_on()
    tab.click(if sitting.phase == :finished { "Open the album" } else { "Wind the film on" })
  }

  check_album(tab, family, sitting)
}

test "a player who finds a plan unaided gets three stars, at any occasion" {
  set_time_limit(120s)
  family = Family(each(Occasion.all), 42)
  var sitting = Sitting(family.tempers(), family.requests)
  tab = open_tab("/?occasion={family.occasion.name}&family=42")
  tab.click("Mute")
  while sitting.phase == :aiming {
    before = sitting.now
    shoot_on_a_hint(edit sitting)
    press = sitting.current_press() else panic("no picture")
    sitting.wind_on()
    wait(1s * (press.second - before) + 100ms)
    shoot(tab, 0, gap_name(family, sitting.row(), press.gap))
    tab.click(css("#shutter"))
  }

  expect stars(tab, ".album") == "3 of 3 stars"
  expect stars(tab, "nav [aria-current]") == "3 of 3 stars"
}
