import ./acts { Act, Pose }
import ./helpers { shoot, three_tempers, tick_for }

const requests: List<Request> = [:well(0), :well(1), :well(2), :together(1, 2)]

fn sitting_after(wait: Int) -> Sitting {
  var sitting = Sitting(three_tempers(), requests)
  tick_for(edit sitting, wait)
  sitting
}

test "the shutter fires ten seconds after the press, and not before" {
  var sitting = sitting_after(0)
  sitting.press(3)
  tick_for(edit sitting, 9)
  expect sitting.pictures.is_empty()
  sitting.tick()

  // Grandpa was bumped at 5, and laughs from 8 to 10.
  expected: List<Pose> = [none, none, Act.laugh]
  expect sitting.pictures.map(picture => picture.poses) == [expected]
  expect sitting.unmet() == [Request.together(1, 2)]
}

test "a pair has to smile in the same picture" {
  var sitting = sitting_after(0)
  shoot(edit sitting, 3)
  sitting.wind_on()
  tick_for(edit sitting, 10)
  shoot(edit sitting, 2)
  expect sitting.pictures[0].look(2) == :smiling and sitting.pictures[1].look(1) == :smiling
  expect sitting.unmet() == [Request.together(1, 2)]
}

test "a second press doesn't restart the timer or bump anyone else" {
  var sitting = sitting_after(0)
  sitting.press(3)
  sitting.tick()
  before = sitting
  sitting.press(0)
  expect sitting == before
}

test "winding on does nothing while the timer counts" {
  var sitting = sitting_after(0)
  sitting.press(3)
  for _ in 0..10 {
    sitting.wind_on()
    sitting.tick()
  }

  expect sitting.phase == :reviewing and sitting.pictures.size == 1
}

test "the sitting ends with the fourth exposure" {
  var sitting = sitting_after(0)
  for _ in 0..4 {
    expect sitting.phase == :aiming
    shoot(edit sitting, 0)
    sitting.wind_on()
  }

  shoot(edit sitting, 0)
  expect sitting.phase == :finished and sitting.pictures.size == 4
}

test "the sitting ends early once every request is met" {
  var sitting = Sitting(three_tempers(), requests[..3])
  shoot(edit sitting, 3)
  expect sitting.phase == :reviewing
  sitting.wind_on()
  expect sitting.phase == :finished
}

test "a swap takes a second, and there are two before each exposure" {
  var sitting = sitting_after(0)
  expect sitting.swaps_left() == 2
  sitting.swap(1)
  expect sitting.row() == [1, 0, 2] and sitting.now == 37 and sitting.swaps_left() == 1
  expect sitting.scene.row(36) == [0, 1, 2]
  sitting.swap(1)
  expect sitting.row() == [0, 1, 2] and sitting.swaps_left() == 0
  before = sitting
  sitting.swap(2)
  expect sitting == before
}

test "the row carries over to the next exposure, but an unused swap doesn't" {
  var sitting = sitting_after(0)
  sitting.swap(2)
  shoot(edit sitting, 0)
  sitting.wind_on()
  expect sitting.row() == [0, 2, 1] and sitting.swaps_left() == 2
}

test "nobody can be swapped at either end, while the timer runs or during the review" {
  var sitting = sitting_after(0)
  for gap in [0, 3, 4] { sitting.swap(gap) }

  expect sitting == sitting_after(0)
  sitting.press(0)
  for _ in 0..=10 {
    before = sitting
    sitting.swap(1)
    expect sitting == before
    sitting.tick()
  }
}

test "a picture keeps the row that it was taken in, even if a swap follows at once" {
  var sitting = sitting_after(0)
  sitting.swap(1)
  for gap in [2, 1] {
    shoot(edit sitting, 0)
    sitting.wind_on()
    sitting.swap(gap)
  }

  expect sitting.pictures.map(picture => picture.row) == [[1, 0, 2], [1, 2, 0]]
  expect sitting.pictures.all(picture => picture == Picture(sitting.scene, picture.press))
}

test "marking moves the one heart or clears it, and changes nothing else, even as the timer runs" {
  var sitting = sitting_after(0)
  for _ in 0..2 {
    shoot(edit sitting, 0)
    sitting.wind_on()
  }

  sitting.press(0)
  before = sitting
  sitting.toggle_favorite(0)
  expect sitting.favorite == 0
  sitting.toggle_favorite(1)
  expect sitting == Sitting { ..before, favorite: 1 }
  sitting.toggle_favorite(1)
  expect sitting == before and sitting.favorite is none
}
