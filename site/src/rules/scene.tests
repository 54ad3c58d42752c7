import ./helpers { temper_of, three_tempers }
import ./temper { Delay, Habit }

fn story(scene: Scene, who: Size, from: Int) -> Text {
  List.filled_by(12, at => scene.pose(who, from + at)?.name else ".").join(" ")
}

test "the dog sets off the toddler, who sets off Grandpa" {
  from = each(0, 12, 12_000_000_000)
  scene = Scene { tempers: three_tempers() }
  expect story(scene, 0, from) == "bark bark . . . . . . . . . ."
  expect story(scene, 1, from) == ". . wail wail . . laugh laugh blink blink . ."
  expect story(scene, 2, from) == ". . . clown clown . snore snore . . . ."
}

test "a landing bumps the relatives on both sides of the gap, and no others" {
  gap = each(0..4)
  scene = Scene { tempers: three_tempers(), landings: [Landing { second: 5, gap }] }
  bumped = List.filled_by(3, who => scene.disturbs(who, :bump, 5))
  expect bumped == [gap <= 1, gap == 1 or gap == 2, gap >= 2]
  expect not scene.disturbs(1, :bump, 4) and not scene.disturbs(1, :bump, 6)
}

test "a relative who is busy still reacts, and a fidget hides a smile" {
  scene = Scene { tempers: three_tempers(), landings: [Landing { second: 4, gap: 3 }] }
  expect scene.acts(2, 7) == [Act.snore, Act.laugh]
  expect story(scene, 2, 0) == ". . . clown clown . snore snore laugh laugh . ."
}

data Deed { who: Int, act: Act }

// A plain model, which plays the seconds in order and keeps a diary of what's due to begin.
fn play_forward(scene: Scene, until: Int) -> Map<Int, List<Deed>> {
  var diary = Map<Int, List<Deed>>()
  for second in 0..until {
    var deeds: List<Deed> = diary.get(second) else []
    for who, temper in scene.tempers {
      habit = temper.habit
      if second % habit.period == habit.first { deeds.push(Deed { who, act: habit.act }) }
    }

    for who, temper in scene.tempers {
      bumps = scene.landings.any(it => it.second == second and it.gap - who is 0 | 1)
      for reaction in temper.reactions {
        hears = deeds.any(it => it.act == reaction.cause and (it.who - who).abs() == 1)
        if hears or (bumps and reaction.cause == :bump) {
          diary.get_or_insert(second + reaction.delay, []).push(Deed { who, act: reaction.act })
        }
      }
    }

    diary[second] = deeds
  }

  diary
}

type Below12 = Int where 0 <= it < 12

test "a scene agrees with playing it forward" (
  people: [(Habit, [(Act, Delay, Act); 12]); 4],
  landings: [(Below12, Below12); 2],
) {
  tempers = people.map(
    ((habit, wishes)) => temper_of(
      habit,
      wishes.filter_map(((cause, delay, act)) => if cause.is_loud and Int(cause) < Int(act) {
        some(Reaction { cause, delay, act })
      } else {
        none
      }),
    )
  )
  scene = Scene {
    tempers,
    landings: landings.map(((second, gap)) => Landing { second, gap: gap % 5 }),
  }

  diary = play_forward(scene, 24)
  for second in 0..24 {
    deeds: List<Deed> = diary.get(second) else []
    for who in 0..4 {
      for act in Act.all {
        expect scene.begins(who, act, second) == deeds.has(Deed { who, act })
      }
    }
  }
}
