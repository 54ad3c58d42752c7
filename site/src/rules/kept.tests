import ./family { Family }
import ./helpers { shoot, three_tempers, tick_for, tick_until }

// Nobody can smile with the dog, so these are never all met.
const requests: List<Request> = [:well(0), :well(1), :well(2), :together(0, 1)]

fn resume(
  presses: [(Size, Size)],
  is_wound_on: Bool,
  wanted: [Request] = requests,
  swaps: [(Size, Size)] = [],
  favorite: Size? = none,
) -> Sitting? {
  kept = Kept {
    presses: presses.map(((second, gap)) => Press { second, gap }),
    is_wound_on,
    had_hint: false,
    swaps: swaps.map(((second, gap)) => Swap { second, gap }),
    favorite,
  }

  Sitting.resume(three_tempers(), wanted, kept)
}

test "a sitting comes back at its last picture, in the phase that it had reached" {
  two: List<(Size, Size)> = [(36, 3), (46, 0)]
  expect resume([], true) == Sitting(three_tempers(), requests)
  expect resume(two, false)?.phase == :reviewing and resume(two, false)?.now == 56
  expect resume(two, true)?.phase == :aiming and resume(two, true)?.now == 56
  expect resume(two + [(56, 0), (99, 1)], false)?.phase == :reviewing
  expect resume(two + [(56, 0), (99, 1)], true)?.phase == :finished
  expect resume([(36, 3)], true, wanted: requests[..3])?.phase == :finished
}

test "what couldn't have been played doesn't come back" {
  is_wound_on = each(true, false)
  expect resume([(36, 0), (46, 0), (56, 0), (66, 0), (76, 0)], is_wound_on) is none
  expect resume([(36, 4)], is_wound_on) is none and resume([(36, 0), (46, 4)], is_wound_on) is none
  expect resume([(35, 0)], is_wound_on) is none
  expect resume([(36, 0), (45, 0)], is_wound_on) is none
  expect resume([(60, 0), (36, 0)], is_wound_on) is none
  expect resume([(36, 3), (46, 0)], is_wound_on, wanted: requests[..3]) is none
  expect resume([(1 << 56, 0), (1 << 56, 0)], is_wound_on) is none
  expect resume([], false) is none
}

fn standing(sitting: Sitting?) -> (Size, List<Size>, Int)? {
  sitting.map(it => (it.now, it.row(), it.swaps_left()))
}

test "a sitting comes back at its last swap, unless a picture came after that" {
  expect standing(resume([], true, swaps: [(40, 1)])) == (40, [1, 0, 2], 1)
  expect standing(resume([], true, swaps: [(37, 1), (38, 2)])) == (38, [1, 2, 0], 0)
  expect standing(resume([(38, 0)], true, swaps: [(37, 1), (38, 2)])) == (48, [1, 2, 0], 2)
  expect standing(resume([(38, 0)], true, swaps: [(37, 1), (38, 2), (49, 1)])) == (49, [2, 1, 0], 1)
}

test "a swap that couldn't have been made doesn't come back" {
  // It's at the end of the row, before the first second has passed, or beyond the end of time.
  for swap in [(37, 3), (36, 1), (end_of_time + 1, 1)] {
    expect resume([], true, swaps: [swap]) is none
  }

  // Two are in the same second, or out of order.
  for second in [40, 39] {
    expect resume([], true, swaps: [(40, 1), (second, 2)]) is none
  }

  // It's the third before an exposure.
  three: List<(Size, Size)> = [(50, 1), (51, 1), (60, 2)]
  expect resume([], true, swaps: three) is none
  for second in [36, 60] { expect resume([(second, 0)], true, swaps: three) is none }

  // The timer was running, the picture was under review, or the album was open.
  for second in 41..=50 { expect resume([(40, 0)], true, swaps: [(second, 1)]) is none }

  expect resume([(40, 0)], false, swaps: [(51, 1)]) is none
  expect resume([(36, 3)], true, wanted: requests[..3], swaps: [(47, 1)]) is none
  expect resume([(36, 0), (46, 0), (56, 0), (66, 0)], true, swaps: [(77, 1)]) is none
}

test "a favorite comes back only if it's one of the pictures" {
  is_wound_on = each(true, false)
  expect resume([(36, 3), (46, 0)], is_wound_on, favorite: 1)?.favorite == 1
  expect resume([(36, 3), (46, 0)], is_wound_on, favorite: 2) is none
  expect resume([], true, favorite: 0) is none
}

test "a press comes back at once, however long the wait before it" {
  expect resume([(end_of_time, 3)], true)?.now == end_of_time + 10
}

test "whatever was kept either is refused, or is kept the same way again" (kept: Kept) {
  // Hardly any generated sitting could have been played, so its parts are also tried on their own.
  presses = [Press { second: 36, gap: 3 }, Press { second: 46, gap: 0 }]
  for tried in [kept, Kept { ..kept, favorite: none }, Kept { ..kept, presses, swaps: [] }] {
    if Sitting.resume(three_tempers(), requests, tried) is some(sitting) {
      expect sitting.kept() == tried
    }
  }
}

const garden = Family(:garden, 1)
const birthday = Family(:birthday, 1)

type Wait = Int where 0 <= it <= 14
type Gap = Int where 0 <= it <= 3
type Frame = Int where 0 <= it <= 3
type Leaving = aiming | counting(Wait) | reviewing | wound_on

data Exposure {
  swaps: [(Wait, Gap, Bool); 3],
  wait: Wait,
  gap: Gap,
  takes_hint: Bool,
  heart: Frame?,
  leaves: List<Leaving>,
}

fn come_back(edit sitting: Sitting) {
  kept = json.decode<Kept>(json.encode(sitting.kept()))
  sitting = Sitting.resume(sitting.scene.tempers, sitting.requests, kept) else panic("it was lost")
}

test "a sitting that's left at any points is the one that's played straight through" (
  plan: [Exposure; 4],
) {
  family = each(garden, birthday)
  var straight = Sitting(family.tempers(), family.requests), left = copy straight
  for exposure in plan {
    if straight.phase == :finished { break }
    for (wait, gap, leaves) in exposure.swaps {
      tick_for(edit straight, wait)
      tick_until(edit left, straight.now)
      straight.swap(gap)
      left.swap(gap)
      if leaves { come_back(edit left) }
      expect left.row() == straight.row() and left.swaps_left() == straight.swaps_left()
    }

    tick_for(edit straight, exposure.wait)
    if exposure.takes_hint {
      straight.note_hint()
      left.note_hint()
    }

    if exposure.leaves.has(:aiming) {
      tick_for(edit left, exposure.wait)
      come_back(edit left)
    }

    tick_until(edit left, straight.now)
    shoot(edit straight, exposure.gap)
    left.press(exposure.gap)
    for second in 0..10 {
      if exposure.leaves.has(:counting(second)) { come_back(edit left) }
      left.tick()
    }

    if exposure.heart is some(frame) and frame < straight.pictures.size {
      straight.toggle_favorite(frame)
      left.toggle_favorite(frame)
    }

    if exposure.leaves.has(:reviewing) { come_back(edit left) }
    expect left == straight
    straight.wind_on()
    left.wind_on()
    if exposure.leaves.has(:wound_on) { come_back(edit left) }
    expect left == straight
  }
}
