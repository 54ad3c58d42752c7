import ./helpers { everyone, picture }

test "the picture with the most in it is left out if two others do the job" {
  roll = ["..x..x", "...xxx", "xxx..."].map(picture)
  expect choose_frames(roll, everyone(6)) == [1, 2]
}

test "a request that was never met doesn't keep a picture in" {
  roll = [".xx", "..x", "xxx"].map(picture)
  expect choose_frames(roll, everyone(3) + [:together(0, 1)]) == [1]
}

test "a pair's smile keeps in a picture that nobody else needs" {
  roll = ["...", "s.s", "ssx"].map(picture)
  expect choose_frames(roll, everyone(3) + [:together(0, 1)]) == [0, 2]
}

test "of two pictures that are as good, the first is kept" {
  expect choose_frames(["x.", "..", ".."].map(picture), everyone(2)) == [1]
}

expect choose_frames([], everyone(2)).is_empty()
expect choose_frames([picture("xx")], everyone(2)).is_empty()

fn layout_of(sketches: [Str], favorite: Size?) -> (List<Size>, Size?, List<Size>) {
  layout = lay_out(sketches.map(picture), everyone(3), favorite)
  (layout.pages, layout.apart, layout.shoebox)
}

test "a favorite takes the place of a picture that's as good, in the order taken" {
  roll = ["..x", "xx.", "..x"]
  expect layout_of(roll, none) == ([0, 1], none, [2])
  expect layout_of(roll, 2) == ([1, 2], none, [0])
}

test "a favorite can bring a different partner in with it" {
  expect layout_of(["..x", "xx.", ".xx", "x.."], 2) == ([2, 3], none, [0, 1])
}

test "a favorite that would make the album longer is shown apart, and displaces nothing" {
  expect layout_of(["..x", "xx.", "..."], 0) == ([2], 0, [1])
  expect layout_of(["xxx", "xxx"], 1) == ([], 1, [0])
}

// A choice of frames is a number with a bit for each. Of two choices, the smaller number does
// without the last picture in which they differ.
fn frames_of(choice: Int) -> List<Size> {
  List.filled_by(4, frame => Size(frame)).filter(frame => ((choice >> frame) & 1) == 1)
}

// These are all the rolls of four pictures of three people. Of albums that are as short, `min_by`
// takes the first, which is the one that does without the later picture.
test "an album is the shortest, then has the favorite, and then does without the later picture" {
  set_time_limit(120s)
  sketches = ["...", "..x", ".x.", ".xx", "x..", "x.x", "xx.", "xxx"]
  favorites: List<Size?> = [none, 0, 1, 2, 3]
  for number in 0..8.pow(4) {
    roll = List.filled_by(4, frame => picture(sketches[number / 8.pow(frame) % 8]))
    met = everyone(3).filter(request => roll.any(it => it.meets(request)))
    albums = List.filled_by(16, frames_of)
      .filter(frames => met.all(request => frames.any(frame => roll[frame].meets(request))))
    expect albums.min_by(frames => frames.size) == choose_frames(roll, everyone(3))
    for favorite in favorites {
      layout = lay_out(roll, everyone(3), favorite)
      expect albums.min_by(frames => (frames.size, not frames.any(frame => favorite == frame)))
        == layout.pages
      expect layout.apart is none or layout.apart == favorite
      expect not layout.shoebox.any(frame => favorite == frame)
      var shown = layout.pages + layout.shoebox
      if layout.apart is some(frame) { shown.push(frame) }
      expect shown.sorted() == [0, 1, 2, 3]
    }
  }
}
