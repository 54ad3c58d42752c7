import ./helpers { temper_of, three_tempers }
import ./temper { Delay, Habit }

fn story(scene: Scene, who: Size, from: Int) -> Text {
  List.filled_by(12, at => scene.pose(who, from + at)?.name else ".").join(" ")
}

test "the dog sets off the toddler, who sets off Grandpa" {
  from = each(0, 12, 12_000_000_000)
  scene = Scene { tempers: three_tempers() }
  expect story(scene, 0, from) == "bark bark . . . . . . . . . ."
  expect story(scene, 1, from) == ". . wail wail . . laugh laugh blink blink . ."
  expect story(scene, 2, from) == ". . . clown clown . snore snore . . . ."
}

test "a landing bumps the relatives on both sides of the gap, and no others" {
  gap = each(0..4)
  scene = Scene { tempers: three_tempers(), landings: [Landing { second: 5, gap }] }
  bumped = List.filled_by(3, who => scene.disturbs(who, :bump, 5))
  expect bumped == [gap <= 1, gap == 1 or gap == 2, gap >= 2]
  expect not scene.disturbs(1, :bump, 4) and not scene.disturbs(1, :bump, 6)
}

test "a relative who is busy still reacts, and a fidget hides a smile" {
  scene = Scene { tempers: three_tempers(), landings: [Landing { second: 4, gap: 3 }] }
  expect scene.acts(2, 7) == [Act.snore, Act.laugh]
  expect story(scene, 2, 0) == ". . . clown clown . snore snore laugh laugh . ."
}

test "a reaction that was set off before a swap still comes, and the new neighbors notice it" {
  // The toddler heard the bark of 0 beside the dog, and wails at the far end.
  scene = Scene { tempers: three_tempers(), swaps: [Swap { second: 1, gap: 2 }] }
  expect scene.row(0) == [0, 1, 2] and scene.row(1) == [0, 2, 1]
  expect story(scene, 1, 0) == ". . wail wail . . laugh laugh blink blink . ."
  expect story(scene, 2, 0) == ". . . clown clown . snore snore . . . ."
  expect story(scene, 1, 12) == ". . . . . . . . blink blink . ."
}

test "nobody reacts to an act that was under way when they arrived" {
  // The toddler is back beside the dog for the second half of its bark.
  swaps = [Swap { second: 12, gap: 2 }, Swap { second: 13, gap: 2 }]
  scene = Scene { tempers: three_tempers(), swaps }
  expect story(scene, 1, 12) == ". . . . . . . . blink blink . ."
  expect story(scene, 1, 24) == story(scene, 1, 0)
}

test "a landing bumps whoever has come to stand beside the gap" {
  scene = Scene {
    tempers: three_tempers(),
    landings: [Landing { second: 5, gap: 3 }],
    swaps: [Swap { second: 1, gap: 1 }, Swap { second: 2, gap: 2 }],
  }

  expect scene.row(5) == [1, 2, 0]
  expect List.filled_by(3, who => scene.disturbs(who, :bump, 5)) == [true, false, false]
}

data Deed { who: Int, act: Act }

// A plain model, which plays the seconds in order and keeps a diary of what's due to begin.
fn play_forward(scene: Scene, until: Int) -> Map<Int, List<Deed>> {
  var diary = Map<Int, List<Deed>>(), line = List.filled_by(scene.tempers.size, who => who)
  for second in 0..until {
    for swap in scene.swaps {
      if swap.second == second { line.swap(swap.gap - 1, swap.gap) }
    }

    expect scene.row(second) == line
    var deeds: List<Deed> = diary.get(second) else []
    for who, temper in scene.tempers {
      habit = temper.habit
      if second % habit.period == habit.first { deeds.push(Deed { who, act: habit.act }) }
    }

    for place, who in line {
      bumps = scene.landings.any(it => it.second == second and it.gap - place is 0 | 1)
      neighbors = [line.get(place - 1), line.get(place + 1)]
      for reaction in scene.tempers[who].reactions {
        hears = deeds.any(it => it.act == reaction.cause and neighbors.any(one => one == it.who))
        if hears or (bumps and reaction.cause == :bump) {
          diary.get_or_insert(second + reaction.delay, []).push(Deed { who, act: reaction.act })
        }
      }
    }

    diary[second] = deeds
  }

  diary
}

type Below12 = Int where 0 <= it < 12

test "a scene agrees with playing it forward" (
  people: [(Habit, [(Act, Delay, Act); 12]); 4],
  landings: [(Below12, Below12); 2],
  swaps: List<(Below12, Below12)>,
) {
  tempers = people.map(
    ((habit, wishes)) => temper_of(
      habit,
      wishes.filter_map(((cause, delay, act)) => if cause.is_loud and Int(cause) < Int(act) {
        some(Reaction { cause, delay, act })
      } else {
        none
      }),
    )
  )
  scene = Scene {
    tempers,
    landings: landings.map(((second, gap)) => Landing { second, gap: gap % 5 }),
    swaps: swaps.sorted().map(((second, gap)) => Swap { second, gap: 1 + gap % 3 }),
  }

  diary = play_forward(scene, 24)
  for second in 0..24 {
    deeds: List<Deed> = diary.get(second) else []
    for who in 0..4 {
      for act in Act.all {
        expect scene.begins(who, act, second) == deeds.has(Deed { who, act })
      }
    }
  }
}
