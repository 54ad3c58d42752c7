// Chooses the pictures for the album. A frame is a picture's position on the roll.
import ./pictures { Picture, Request, is_met }

// Whether these frames have a picture for each of the requests.
pub spec fn covers(frames: [Size], pictures: [Picture], requests: [Request]) -> Bool {
  every request in requests {
    any frame in frames { frame < pictures.size and pictures[frame].meets(request) }
  }
}

// Where each picture is shown. A favorite that would make the album longer is shown apart from it.
pub data Layout { pages: List<Size>, apart: Size?, shoebox: List<Size> }

pub fn lay_out(pictures: [Picture], requests: [Request], favorite: Size?) -> Layout {
  require if favorite is some(frame) { frame < pictures.size }

  // Whatever the favorite, the pages are the fewest that cover what was met, in the order taken.
  spec met = requests.filter(request => is_met(request, pictures))
  claim covers(result.pages, pictures, met)
  claim every rival: List<Size> {
    if covers(rival, pictures, met) { result.pages.size <= rival.size }
  }

  claim every at in 1..result.pages.size { result.pages[at - 1] < result.pages[at] }

  // They have the favorite if any album that short does, and are otherwise as they'd be with none.
  claim if favorite is some(frame) {
    every rival: List<Size> {
      if covers(rival, pictures, met) and rival.has(frame) and rival.size <= result.pages.size {
        result.pages.has(frame)
      }
    }
  }

  claim if favorite is none or result.apart is not none {
    result.pages == choose_frames(pictures, requests)
  }

  // No picture is lost, made up or shown twice, and the favorite is never in the shoebox.
  claim every frame: Size {
    result.pages.count(it => it == frame)
        + result.shoebox.count(it => it == frame)
        + (if result.apart == frame { 1 } else { 0 })
      == (if frame < pictures.size { 1 } else { 0 })
  } by {
    has_no_repeats(result.pages, frame)
    has_no_repeats(result.shoebox, frame)
  }

  claim every frame in result.shoebox { favorite != frame }
  claim result.apart is none or result.apart == favorite

  // A favorite never costs anyone who looked well in some picture their good one in the album.
  claim every who: Size {
    if requests.has(:well(who)) and (any picture in pictures { picture.look(who) != :spoiled }) {
      any frame in result.pages { pictures[frame].look(who) != :spoiled }
    }
  }

  pages = if favorite is some(frame) {
    choose_frames_with(frame, pictures, requests)
  } else {
    choose_frames(pictures, requests)
  }

  roll = List.filled_by(pictures.size, frame => Size(frame))
  Layout {
    pages,
    apart: if favorite is some(frame) and not pages.has(frame) { frame } else { none },
    shoebox: roll.filter(frame => not pages.has(frame) and favorite != frame),
  }
}

proof fn has_no_repeats(frames: [Size], frame: Size) {
  require every at in 1..frames.size { frames[at - 1] < frames[at] }
  claim frames.count(it => it == frame) == (if frames.has(frame) { 1 } else { 0 })

  if frames.size > 0 { has_no_repeats(frames[..frames.size - 1], frame) }
}

// Builds the album around the favorite, unless that makes it longer.
fn choose_frames_with(favorite: Size, pictures: [Picture], requests: [Request]) -> List<Size> {
  require favorite < pictures.size
  spec met = requests.filter(request => is_met(request, pictures))
  claim covers(result, pictures, met) and result.size <= choose_frames(pictures, requests).size
  claim every frame in result { frame < pictures.size }
  claim every at in 1..result.size { result[at - 1] < result[at] }
  claim result.has(favorite) or result == choose_frames(pictures, requests)
  claim every rival: List<Size> {
    if covers(rival, pictures, met) and rival.has(favorite) and rival.size <= result.size {
      result.has(favorite)
    }
  }

  usual = choose_frames(pictures, requests)
  left = requests.filter(request => not pictures[favorite].meets(request))
  others = choose_frames(pictures, left)
  spec met_left = left.filter(request => is_met(request, pictures))

  // A rival with the favorite has to cover what that leaves with its other frames.
  prove every rival: List<Size> {
    if covers(rival, pictures, met) and rival.has(favorite) { others.size < rival.size }
  } by {
    rest = rival.filter(frame => frame != favorite)
    prove covers(rest, pictures, met_left)
  }

  if others.size >= usual.size { return usual }
  prove covers(others + [favorite], pictures, met)
  prove not others.has(favorite)
  (others + [favorite]).sorted()
}

// The fewest frames that cover every request that was met, in the order that they were taken.
pub fn choose_frames(pictures: [Picture], requests: [Request]) -> List<Size> {
  spec met = requests.filter(request => is_met(request, pictures))
  claim covers(result, pictures, met)
  claim every rival: List<Size> {
    if covers(rival, pictures, met) { result.size <= rival.size }
  }

  claim never panics except ["deep recursion"]  // It goes a call deeper for each picture.
  claim every frame in result { frame < pictures.size }
  claim every at in 1..result.size { result[at - 1] < result[at] }

  // Nobody who looked well in some picture is left without a good one in the album.
  claim every who: Size {
    if requests.has(:well(who)) and (any picture in pictures { picture.look(who) != :spoiled }) {
      any frame in result { pictures[frame].look(who) != :spoiled }
    }
  }

  wanted = requests.filter(request => is_met(request, pictures))
  spec whole_roll = List.filled_by(pictures.size, frame => Size(frame))
  prove covers(whole_roll, pictures[..pictures.size], wanted)
  fewest(pictures, pictures.size, wanted) else panic("the whole roll covers what it met")
}

// Covers the requests from the first `count` frames, by trying the last of those in and out. It
// stays out in a tie, so the album prefers earlier pictures.
fn fewest(pictures: [Picture], count: Size, wanted: [Request]) -> List<Size>? {
  require count <= pictures.size
  claim if result is some(frames) {
    covers(frames, pictures, wanted)
      and (every frame in frames { frame < count })
      and (every at in 1..frames.size { frames[at - 1] < frames[at] })
  }

  claim every rival: List<Size> {
    if covers(rival, pictures[..count], wanted) {
      result is some(frames) and frames.size <= rival.size
    }
  }

  decreases count

  if wanted.is_empty() { return List<Size>() }
  if count == 0 { return none }
  last = count - 1
  left = wanted.filter(request => not pictures[last].meets(request))
  without_last = fewest(pictures, last, wanted)
  before_last = fewest(pictures, last, left)

  // A rival either does without the last frame, or covers what that leaves with fewer.
  prove every rival: List<Size> {
    if covers(rival, pictures[..count], wanted) {
      (without_last is some(frames) and frames.size <= rival.size)
        or (before_last is some(others) and others.size < rival.size)
    }
  } by {
    if rival.has(last) {
      rest = rival.filter(frame => frame != last)
      prove covers(rest, pictures[..last], left)
    }
  }

  earlier = before_last else return without_last
  if without_last is some(frames) and frames.size <= earlier.size + 1 { return frames }
  earlier + [last]
}
