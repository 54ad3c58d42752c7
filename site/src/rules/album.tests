import ./helpers { everyone, picture }

test "the picture with the most in it is left out if two others do the job" {
  roll = ["..x..x", "...xxx", "xxx..."].map(picture)
  expect choose_frames(roll, everyone(6)) == [1, 2]
}

test "a request that was never met doesn't keep a picture in" {
  roll = [".xx", "..x", "xxx"].map(picture)
  expect choose_frames(roll, everyone(3) + [:together(0, 1)]) == [1]
}

test "a pair's smile keeps in a picture that nobody else needs" {
  roll = ["...", "s.s", "ssx"].map(picture)
  expect choose_frames(roll, everyone(3) + [:together(0, 1)]) == [0, 2]
}

test "of two pictures that are as good, the first is kept" {
  expect choose_frames(["x.", "..", ".."].map(picture), everyone(2)) == [1]
}

expect choose_frames([], everyone(2)).is_empty()
expect choose_frames([picture("xx")], everyone(2)).is_empty()

// A choice of frames is a number with a bit for each. Of two choices, the smaller number does
// without the last picture in which they differ.
fn frames_of(choice: Int) -> List<Size> {
  List.filled_by(4, frame => Size(frame)).filter(frame => ((choice >> frame) & 1) == 1)
}

test "on every roll of four pictures of three people, a tie goes against the later picture" {
  sketches = ["...", "..x", ".x.", ".xx", "x..", "x.x", "xx.", "xxx"]
  for number in 0..8.pow(4) {
    roll = List.filled_by(4, frame => picture(sketches[number / 8.pow(frame) % 8]))
    met = everyone(3).filter(request => roll.any(it => it.meets(request)))
    albums = List.filled_by(16, frames_of)
      .filter(frames => met.all(request => frames.any(frame => roll[frame].meets(request))))
    expect albums.min_by(frames => frames.size) == choose_frames(roll, everyone(3))
  }
}
