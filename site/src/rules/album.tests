import ./helpers { everyone, picture }

test "the picture with the most in it is left out if two others do the job" {
  roll = ["..x..x", "...xxx", "xxx..."].map(picture)
  expect choose_frames(roll, everyone(6)) == [1, 2]
}

test "a request that was never met doesn't keep a picture in" {
  roll = [".xx", "..x", "xxx"].map(picture)
  expect choose_frames(roll, everyone(3) + [:together(0, 1)]) == [1]
}

test "a pair's smile keeps in a picture that nobody else needs" {
  roll = ["...", "s.s", "ssx"].map(picture)
  expect choose_frames(roll, everyone(3) + [:together(0, 1)]) == [0, 2]
}

test "of two pictures that are as good, the first is kept" {
  expect choose_frames(["x.", "..", ".."].map(picture), everyone(2)) == [1]
}

expect choose_frames([], everyone(2)).is_empty()
expect choose_frames([picture("xx")], everyone(2)).is_empty()
