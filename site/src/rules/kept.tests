import ./family { Family }
import ./helpers { shoot, three_tempers }
import ./pictures { Request }
import ./sitting { Sitting, end_of_time }

// Nobody can smile with the dog, so these are never all met.
const requests: List<Request> = [:well(0), :well(1), :well(2), :together(0, 1)]

fn resume(presses: [(Size, Size)], is_wound_on: Bool, wanted: [Request] = requests) -> Sitting? {
  kept = Kept {
    presses: presses.map(((second, gap)) => Press { second, gap }),
    is_wound_on,
    had_hint: false,
  }

  Sitting.resume(three_tempers(), wanted, kept)
}

test "a sitting comes back at its last picture, at the stage that it had reached" {
  two: List<(Size, Size)> = [(36, 3), (46, 0)]
  expect resume([], true) == Sitting(three_tempers(), requests)
  expect resume(two, false)?.stage == :reviewing and resume(two, false)?.now == 56
  expect resume(two, true)?.stage == :aiming and resume(two, true)?.now == 56
  expect resume(two + [(56, 0), (99, 1)], false)?.stage == :reviewing
  expect resume(two + [(56, 0), (99, 1)], true)?.stage == :finished
  expect resume([(36, 3)], true, wanted: requests[..3])?.stage == :finished
}

test "what couldn't have been played doesn't come back" {
  is_wound_on = each(true, false)
  expect resume([(36, 0), (46, 0), (56, 0), (66, 0), (76, 0)], is_wound_on) is none
  expect resume([(36, 4)], is_wound_on) is none and resume([(36, 0), (46, 4)], is_wound_on) is none
  expect resume([(35, 0)], is_wound_on) is none
  expect resume([(36, 0), (45, 0)], is_wound_on) is none
  expect resume([(60, 0), (36, 0)], is_wound_on) is none
  expect resume([(36, 3), (46, 0)], is_wound_on, wanted: requests[..3]) is none
  expect resume([(1 << 56, 0), (1 << 56, 0)], is_wound_on) is none
  expect resume([], false) is none
}

test "a press comes back at once, however long the wait before it" {
  expect resume([(end_of_time, 3)], true)?.now == end_of_time + 10
}

test "whatever was kept either is refused, or is kept the same way again" (kept: Kept) {
  if Sitting.resume(three_tempers(), requests, kept) is some(sitting) {
    expect sitting.kept() == kept
  }
}

const garden = Family(:garden, 1)
const birthday = Family(:birthday, 1)

type Wait = Int where 0 <= it <= 14
type Gap = Int where 0 <= it <= 3
type Leaving = aiming | counting(Wait) | reviewing | wound_on
data Exposure { wait: Wait, gap: Gap, takes_hint: Bool, leaves: List<Leaving> }

fn come_back(edit sitting: Sitting) {
  kept = json.decode<Kept>(json.encode(sitting.kept()))
  sitting = Sitting.resume(sitting.scene.tempers, sitting.requests, kept) else panic("it was lost")
}

test "a sitting that's left at any points is the one that's played straight through" (
  plan: [Exposure; 4],
) {
  family = each(garden, birthday)
  var straight = Sitting(family.tempers(), family.requests), left = copy straight
  for exposure in plan {
    if straight.stage == :finished { break }
    for _ in 0..exposure.wait { straight.tick() }

    if exposure.takes_hint {
      straight.note_hint()
      left.note_hint()
    }

    if exposure.leaves.has(:aiming) {
      for _ in 0..exposure.wait { left.tick() }

      come_back(edit left)
    }

    while left.now < straight.now { left.tick() }

    shoot(edit straight, exposure.gap)
    left.press(exposure.gap)
    for second in 0..10 {
      if exposure.leaves.has(:counting(second)) { come_back(edit left) }
      left.tick()
    }

    if exposure.leaves.has(:reviewing) { come_back(edit left) }
    expect left == straight
    straight.go_on()
    left.go_on()
    if exposure.leaves.has(:wound_on) { come_back(edit left) }
    expect left == straight
  }
}
