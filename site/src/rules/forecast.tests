import ./family { Family }
import ./helpers { shoot, three_tempers, tick_for }
import ./occasions { FamilyNumber, Occasion }
import ./row { Swap }
import ./sitting { Sitting }

fn label(bar: Bar) -> Text { "{bar.act.name}@{bar.second}" }

fn forecast(gap: Size, clear_until: Size) -> Forecast {
  Forecast(Scene { tempers: three_tempers() }, Press { second: 36, gap }, clear_until)
}

test "the fog hides reactions, but not habits" {
  expect forecast(3, 10).bars.map(label).join(" ")
    == "bark@0 wail@2 laugh@6 blink@8 clown@3 snore@6 laugh@8"
  expect forecast(3, 5).bars.map(label).join(" ") == "bark@0 wail@2 blink@8 clown@3 snore@6"
}

test "each reaction is linked to its cause" {
  links = forecast(3, 10).links.map(link => "{link.from.map(label) else "you"}>{label(link.to)}")
  expect links == ["bark@0>wail@2", "clown@3>laugh@6", "wail@2>clown@3", "you>laugh@8"]
}

test "a reaction keeps its arrow when its cause began three seconds ago, and is over" {
  links = Forecast(Scene { tempers: three_tempers() }, Press { second: 42, gap: 0 }, 0).links
  expect links.map(link => "{link.from.map(label) else "you"}>{label(link.to)}")
    == ["clown@-3>laugh@0"]
}

test "an arrow comes from whoever caused it, though they've since been swapped apart" {
  scene = Scene { tempers: three_tempers(), swaps: [Swap { second: 37, gap: 2 }] }
  links = Forecast(scene, Press { second: 37, gap: 2 }, 1).links
  expect links.map(link => "{link.from.map(name_of) else "you"}>{name_of(link.to)}")
    == ["0:bark@-1>1:wail@1"]
}

test "the run's own ripples are told from the rest" {
  from_run = forecast(0, 10).bars.filter(bar => bar.is_from_run)
  expect from_run.map(label) == ["bark@6", "wail@8", "clown@9"]
}

test "acts that overlap get tracks of their own" {
  toddler = forecast(0, 10).bars.filter(bar => bar.who == 1)
  expect toddler.map(bar => "{label(bar)} {bar.track}/{bar.tracks}")
    == ["wail@2 0/1", "laugh@6 0/3", "wail@8 1/3", "blink@8 2/3"]
}

test "with no fog, the last row is what the camera gets, even with an earlier run's ripples" {
  family = Family(:winter, each(1..4))
  var sitting = Sitting(family.tempers(), family.requests)
  shoot(edit sitting, each(0, 3, 7))
  sitting.wind_on()
  press = Press { second: sitting.now, gap: each(0..=7) }
  bars = Forecast(sitting.scene, press, 10).bars
  shoot(edit sitting, press.gap)
  for who in 0..7 {
    shown = bars.filter(bar => bar.who == who and bar.end() > 10).map(bar => bar.act)
    expect Set.of(shown) == Set.of(sitting.scene.acts(who, sitting.now))
  }
}

// Each act that anyone might begin, from five seconds before a press to its picture.
fn moments(size: Size) -> List<(Size, Act, Int)> {
  var all = List<(Size, Act, Int)>()
  for second in -5..=10 {
    for who in 0..size {
      for act in Act.all { all.push((who, act, second)) }
    }
  }

  all
}

fn name(who: Int, act: Act, second: Int) -> Text { "{who}:{act.name}@{second}" }
fn name_of(bar: Bar) -> Text { name(bar.who, bar.act, bar.second) }

// This works forward from each cause, where the chart works back from each reaction.
fn true_arrows(scene: Scene, press: Press, clear_until: Size) -> List<Text> {
  var arrows = List<Text>()
  for place, who in scene.row(press.second + 5) {
    if scene.tempers[who].reaction_to(:bump) is some(it) and press.gap - place is 0 | 1 {
      if 5 + it.delay <= clear_until { arrows.push("you>{name(who, it.act, 5 + it.delay)}") }
    }
  }

  for (who, act, second) in moments(scene.tempers.size) {
    if not scene.begins(who, act, press.second + second) { continue }
    row = scene.row(press.second + second)
    place = row.find(who) else panic("not in the row")
    for beside in [place - 1, place + 1] {
      neighbor = row.get(beside) else continue
      it = scene.tempers[neighbor].reaction_to(act) else continue
      if 0 <= second + it.delay <= clear_until {
        arrows.push("{name(who, act, second)}>{name(neighbor, it.act, second + it.delay)}")
      }
    }
  }

  arrows
}

data Trial {
  occasion: Occasion,
  number: FamilyNumber,
  wait: Int where 0 <= it < 12,
  gaps: [u8; 2],
  swaps: [u8; 2],
  wait_after_swaps: Int where 0 <= it < 4,
  clear_until: Size where it <= 10,
}

// Takes one picture, waits, and swaps unless the gap is at an end. Gives the sitting just before
// the next press, and that press.
fn Trial.set_up(self) -> (Sitting, Press) {
  family = Family(@occasion, @number)
  var sitting = Sitting(family.tempers(), family.requests)
  shoot(edit sitting, @gaps[0] % (@occasion.size + 1))
  sitting.wind_on()
  tick_for(edit sitting, @wait)
  for gap in @swaps { sitting.swap(gap % (@occasion.size + 1)) }

  tick_for(edit sitting, @wait_after_swaps)
  press = Press { second: sitting.now, gap: @gaps[1] % (@occasion.size + 1) }
  (sitting, press)
}

test "the chart has just the acts and causes that then happen, apart from the fog" (trial: Trial) {
  (before, press) = trial.set_up()
  chart = Forecast(before.scene, press, trial.clear_until)
  var after = copy before
  after.press(press.gap)
  expect Forecast(after.scene, press, trial.clear_until) == chart

  var true_bars = List<Text>()
  for (who, act, second) in moments(trial.occasion.size) {
    at = press.second + second
    habit = after.scene.tempers[who].habit
    is_shown =
      second <= trial.clear_until or (act == habit.act and at % habit.period == habit.first)
    if after.scene.begins(who, act, at) and second + act.seconds > 0 and is_shown {
      true_bars.push("{name(who, act, second)} {not before.scene.begins(who, act, at)}")
    }
  }

  shown = chart.bars.filter(bar => bar.end() > 0)
  expect shown.map(bar => "{name_of(bar)} {bar.is_from_run}").sorted() == true_bars.sorted()

  arrows = chart.links.map(link => "{link.from.map(name_of) else "you"}>{name_of(link.to)}")
  expect arrows.sorted() == true_arrows(after.scene, press, trial.clear_until).sorted()
}

test "no bar covers another, or leaves its column" (trial: Trial) {
  (sitting, press) = trial.set_up()
  shown = Forecast(sitting.scene, press, trial.clear_until).bars.filter(bar => bar.end() > 0)
  for at, one in shown {
    expect one.track < one.tracks
    for other in shown[..at] {
      if one.who == other.who and one.second < other.end() and other.second < one.end() {
        expect one.track != other.track and one.tracks == other.tracks
      }
    }
  }
}
