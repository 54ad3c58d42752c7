// Chooses the pictures for the album. A frame is a picture's position on the roll.
import ./pictures { Picture, Request, is_met }

// Whether these frames have a picture for each of the requests.
pub spec fn covers(frames: [Size], pictures: [Picture], requests: [Request]) -> Bool {
  every request in requests {
    any frame in frames { frame < pictures.size and pictures[frame].meets(request) }
  }
}

// Where each picture is shown. A favorite that would make the album longer is shown apart from it.
pub data Layout { pages: List<Size>, apart: Size?, shoebox: List<Size> }

pub fn lay_out(pictures: [Picture], requests: [Request], favorite: Size?) -> Layout {
  require if favorite is some(frame) { frame < pictures.size }

  pages = if favorite is some(frame) {
    choose_frames_with(frame, pictures, requests)
  } else {
    choose_frames(pictures, requests)
  }

  roll = List.filled_by(pictures.size, frame => Size(frame))
  Layout {
    pages,
    apart: if favorite is some(frame) and not pages.has(frame) { frame } else { none },
    shoebox: roll.filter(frame => not pages.has(frame) and favorite != frame),
  }
}

// Builds the album around the favorite, unless that makes it longer.
fn choose_frames_with(favorite: Size, pictures: [Picture], requests: [Request]) -> List<Size> {
  require favorite < pictures.size

  usual = choose_frames(pictures, requests)
  left = requests.filter(request => not pictures[favorite].meets(request))
  others = choose_frames(pictures, left)
  if others.size >= usual.size { return usual }
  (others + [favorite]).sorted()
}

// The fewest frames that cover every request that was met, in the order that they were taken.
pub fn choose_frames(pictures: [Picture], requests: [Request]) -> List<Size> {
  spec met = requests.filter(request => is_met(request, pictures))
  claim covers(result, pictures, met)
  claim every rival: List<Size> {
    if covers(rival, pictures, met) { result.size <= rival.size }
  }

  claim never panics except ["deep recursion"]  // It goes a call deeper for each picture.
  claim every frame in result { frame < pictures.size }
  claim every at in 1..result.size { result[at - 1] < result[at] }

  // Nobody who looked well in some picture is left without a good one in the album.
  claim every who: Size {
    if requests.has(:well(who)) and (any picture in pictures { picture.look(who) != :spoiled }) {
      any frame in result { pictures[frame].look(who) != :spoiled }
    }
  }

  wanted = requests.filter(request => is_met(request, pictures))
  spec whole_roll = List.filled_by(pictures.size, frame => Size(frame))
  prove covers(whole_roll, pictures[..pictures.size], wanted)
  fewest(pictures, pictures.size, wanted) else panic("the whole roll covers what it met")
}

// Covers the requests from the first `count` frames, by trying the last of those in and out. It
// stays out in a tie, so the album prefers earlier pictures.
fn fewest(pictures: [Picture], count: Size, wanted: [Request]) -> List<Size>? {
  require count <= pictures.size
  claim if result is some(frames) {
    covers(frames, pictures, wanted)
      and (every frame in frames { frame < count })
      and (every at in 1..frames.size { frames[at - 1] < frames[at] })
  }

  claim every rival: List<Size> {
    if covers(rival, pictures[..count], wanted) {
      result is some(frames) and frames.size <= rival.size
    }
  }

  decreases count

  if wanted.is_empty() { return List<Size>() }
  if count == 0 { return none }
  last = count - 1
  left = wanted.filter(request => not pictures[last].meets(request))
  without_last = fewest(pictures, last, wanted)
  before_last = fewest(pictures, last, left)

  // A rival either does without the last frame, or covers what that leaves with fewer.
  prove every rival: List<Size> {
    if covers(rival, pictures[..count], wanted) {
      (without_last is some(frames) and frames.size <= rival.size)
        or (before_last is some(others) and others.size < rival.size)
    }
  } by {
    if rival.has(last) {
      rest = rival.filter(frame => frame != last)
      prove covers(rest, pictures[..last], left)
    }
  }

  earlier = before_last else return without_last
  if without_last is some(frames) and frames.size <= earlier.size + 1 { return frames }
  earlier + [last]
}
