import ./album { choose_frames }
import ./family { Family }
import ./helpers { everyone, shoot, shoot_on_a_hint, three_tempers, tick_for, tick_until }
import ./occasions { FamilyNumber, Occasion }
import ./pictures { is_met }
import ./stars { stars_for }

test "there's a picture for every second of the cycle and every gap" {
  expect possible_pictures(three_tempers()).size == 12 * 4
}

test "a plan is as short as it can be" {
  choices = possible_pictures(three_tempers())
  expect shortest_plan(choices, [])?.size == 0
  expect shortest_plan(choices, [:well(0), :well(1), :well(2)])?.size == 1
}

test "there's no plan to make a dog smile who never does" {
  expect shortest_plan(possible_pictures(three_tempers()), [:together(0, 1)]) is none
}

expect wait_for(Press { second: 41, gap: 0 }, 50) == 36 + 3

table Face | letter: Str {
  smiling  | "s"
  posing   | "."
  blinking | "x"
}

// The album's search is written another way, and is proved to find the fewest.
test "a plan takes as few pictures as an album of the same choices" (faces: [[Face; 5]; 6]) {
  choices = List.filled_by(faces.size, at => Picture {
    ..helpers.picture(faces[at].map(face => Text(face.letter)).join("")),
    press: Press { second: at, gap: 0 },
  })

  requests = everyone(5) + [:together(0, 1)]
  if not requests.all(request => is_met(request, choices)) {
    expect shortest_plan(choices, requests) is none
  }

  possible = requests.filter(request => is_met(request, choices))
  plan = shortest_plan(choices, possible) else panic("no plan")
  expect plan.size == choose_frames(choices, possible).size
  expect possible.all(request => plan.any(press => choices[press.second].meets(request)))
}

type Wait = Int where 0 <= it < 12
type Gap = Int where 0 <= it <= 7

// What the player cares about: the stars that a hint leaves within reach, and then the requests.
fn outcome(pictures: [Picture], requests: [Request]) -> (Int, Size) {
  (stars_for(pictures, requests, 0, true), requests.count(request => is_met(request, pictures)))
}

// Tries every way to fill the roll. Of the choices that would add the same requests, one will do.
fn best_outcome(pictures: [Picture], choices: [Picture], requests: [Request]) -> (Int, Size) {
  var best = outcome(pictures, requests)
  if pictures.size == 4 { return best }
  unmet = requests.filter(request => not is_met(request, pictures))
  distinct = Map.of(choices, choice => (unmet.filter(it => choice.meets(it)), choice)).values()
  for choice in distinct {
    if best.1 == requests.size { break }
    best = max(best, best_outcome(pictures + [choice], distinct, requests))
  }

  best
}

test "with one exposure left, a hint gets the most that any press would" (
  occasion: Occasion,
  number: FamilyNumber,
  wait: Wait,
  gap: Gap,
) {
  family = Family(occasion, number)
  var sitting = Sitting(family.tempers(), family.requests)

  // Three pictures at the same second of the cycle leave much to do, and fresh ripples.
  for pause in [wait, 2, 2] {
    tick_for(edit sitting, pause)
    shoot(edit sitting, gap % (occasion.size + 1))
    sitting.wind_on()
  }

  if sitting.phase == :finished { return }
  choices = possible_pictures(family.tempers())
  best = best_outcome(sitting.pictures, choices, family.requests)
  shoot_on_a_hint(edit sitting)
  expect choices.any(choice => choice.poses == sitting.pictures[3].poses)
  expect outcome(sitting.pictures, family.requests) == best
}

test "in the first family, a hint goes for the picture with four of the five requests" {
  family = Family(:garden, 1)
  var sitting = Sitting(family.tempers(), family.requests)
  shoot_on_a_hint(edit sitting)

  // Waffles and Mimi smile while Grandpa poses. The plan's other picture meets only three.
  expect sitting.unmet() == [Request.together(1, 2)]
}

test "a hint for the last exposure saves the first star, if only that can be won" {
  family = Family(:beach, 1)
  var sitting = Sitting(family.tempers(), family.requests)
  for pause in [0, 2, 2] {
    tick_for(edit sitting, pause)
    shoot(edit sitting, 5)
    sitting.wind_on()
  }

  // No picture has both pairs. One has Juno smiling with Mom, but Dad is fidgeting in it.
  (juno, dad, mom) = (Size(0), Size(3), Size(4))
  expect sitting.unmet()
    == [Request.together(dad, mom), :together(juno, mom), :well(juno), :well(dad)]
  shoot_on_a_hint(edit sitting)
  expect stars_for(sitting.pictures, family.requests, 2, true) == 1
  expect sitting.unmet() == [Request.together(juno, mom)]
}

test "whenever a player turns to the hints, no other presses would have done better" (
  occasion: Occasion,
  number: FamilyNumber,
  presses: [(Wait, Gap); 3],
) {
  set_time_limit(120s)
  family = Family(occasion, number)
  choices = possible_pictures(family.tempers())
  var sitting = Sitting(family.tempers(), family.requests)
  for (wait, gap) in presses {
    tick_for(edit sitting, wait)
    shoot(edit sitting, gap % (occasion.size + 1))
    sitting.wind_on()

    var hinted = copy sitting
    while hinted.phase == :aiming {
      shoot_on_a_hint(edit hinted)
      hinted.wind_on()
    }

    expect outcome(hinted.pictures, family.requests)
      == best_outcome(sitting.pictures, choices, family.requests)
  }
}

test "a hint names what the row puts out of reach, and wins the rest" {
  family = Family(:garden, 1)
  var sitting = Sitting(family.tempers(), family.requests)
  expect hint(sitting).out_of_reach.is_empty()
  sitting.swap(1)
  expect hint(sitting).out_of_reach == [Request.together(1, 2)]
  shoot_on_a_hint(edit sitting)
  sitting.wind_on()
  expect sitting.unmet() == [Request.together(1, 2)]
  expect hint(sitting) == Hint { press: none, out_of_reach: sitting.unmet() }
}

// Waits for the family to settle, and really takes each picture, where the planner works it out.
fn settled_pictures(sitting: Sitting) -> List<Picture> {
  var pictures = List<Picture>(), waiting = copy sitting
  for second in 0..48 {
    if second >= 36 {
      for gap in 0..=sitting.scene.tempers.size {
        var trial = copy waiting
        shoot(edit trial, gap)
        pictures.push(trial.pictures[sitting.pictures.size])
      }
    }

    waiting.tick()
  }

  pictures
}

test "in any row, hints win all that any presses could, and say just what none can" (
  occasion: Occasion,
  number: FamilyNumber,
  turns: [(Gap, Gap, Wait, Gap); 4],
) {
  set_time_limit(120s)
  family = Family(occasion, number)
  var sitting = Sitting(family.tempers(), family.requests)
  for (one, other, wait, gap) in turns {
    if sitting.phase == :finished { return }
    for place in [one, other] { sitting.swap(1 + place % (occasion.size - 1)) }

    choices = settled_pictures(sitting)
    var hinted = copy sitting
    while hinted.phase == :aiming {
      (found, unmet) = (hint(hinted), hinted.unmet())
      expect found.out_of_reach == unmet.filter(it => choices.all(choice => not choice.meets(it)))
      expect (found.press is none) == (found.out_of_reach == unmet)
      if found.press is none { break }
      shoot_on_a_hint(edit hinted)
      expect hinted.unmet().size < unmet.size
      hinted.wind_on()
    }

    expect outcome(hinted.pictures, family.requests)
      == best_outcome(sitting.pictures, choices, family.requests)

    tick_for(edit sitting, wait)
    shoot(edit sitting, gap % (occasion.size + 1))
    sitting.wind_on()
  }
}

test "hints make the most of three exposures, in a row that needs four" {
  family = Family(:winter, 28)
  var sitting = Sitting(family.tempers(), family.requests)
  for gap in [1, 3] { sitting.swap(gap) }

  choices = settled_pictures(sitting)
  worst = choices.min_by(it => family.requests.count(request => it.meets(request)))
    else panic("no choices")
  tick_until(edit sitting, worst.press.second)
  shoot(edit sitting, worst.press.gap)
  sitting.wind_on()
  expect shortest_plan(choices, sitting.unmet())?.size == 4
  best = best_outcome(sitting.pictures, choices, family.requests)
  for _ in 0..3 {
    shoot_on_a_hint(edit sitting)
    sitting.wind_on()
  }

  expect outcome(sitting.pictures, family.requests) == best
}
