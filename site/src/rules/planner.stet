// Finds a way to meet the requests. The generator uses it to refuse families that can't be pleased,
// and it's where hints come from.
import ./pictures { Picture, Press, Request, is_met }
import ./row { Swap }
import ./scene { Scene, settling_seconds }
import ./sitting { Sitting, exposures }
import ./temper { Temper, cycle_seconds }

// Every picture that one press can take of a family that has settled down, in the row that these
// swaps leave it in.
pub fn possible_pictures(tempers: [Temper], swaps: [Swap] = []) -> List<Picture> {
  long_ago = swaps.map(swap => Swap { ..swap, second: 0 })
  var pictures = List<Picture>()
  for wait in 0..cycle_seconds {
    for gap in 0..=tempers.size {
      press = Press { second: settling_seconds + wait, gap }
      scene = Scene { tempers: copy tempers, landings: [press.landing()], swaps: copy long_ago }
      pictures.push(Picture(scene, press))
    }
  }

  pictures
}

// The shortest list of presses that meets all the requests, if there is one. This is a
// breadth-first search, in which a set of requests is a number with a bit for each.
pub fn shortest_plan(choices: [Picture], requests: [Request]) -> List<Press>? {
  require requests.size < 32

  moves = Map.of(choices, picture => (bits_met(picture, requests), picture.press))
  goal = (1 << requests.size) - 1
  var seen = Set<Int>(), queue = Deque<(Int, List<Press>)>()
  queue.push_back((0, []))
  while queue.pop_front() is some((met, plan)) {
    if met == goal { return plan }
    for bits, press in moves {
      if seen.has(met | bits) { continue }
      seen.add(met | bits)
      queue.push_back((met | bits, plan + [press]))
    }
  }

  none
}

fn bits_met(picture: Picture, requests: [Request]) -> Int {
  var bits = 0
  for at, request in requests {
    if picture.meets(request) { bits |= 1 << at }
  }

  bits
}

// How long to wait from `now` to make a planned press. The wait is long enough for the ripples of
// earlier runs and rows to die down, since the plan didn't count on them.
fn wait_for(press: Press, now: Size) -> Size {
  claim result >= settling_seconds and (now + result - press.second) % cycle_seconds == 0

  settling_seconds + (press.second - now).floor_mod(cycle_seconds)
}

fn most_useful(pictures: [Picture], wanted: [Request]) -> Picture? {
  claim (result is none) == pictures.is_empty()
  claim if result is some(best) {
    pictures.has(best) and every other in pictures {
      wanted.count(it => other.meets(it)) <= wanted.count(it => best.meets(it))
    }
  }

  pictures.max_by(picture => wanted.count(it => picture.meets(it)))
}

// How far short a sitting must fall if it takes this picture, and then makes the best of `film`
// more. Less is better: first whether it loses the star for looking well, then how much it misses.
fn shortfall(picture: Picture, film: Size, choices: [Picture], wanted: [Request]) -> (Bool, Size) {
  left = wanted.filter(request => not picture.meets(request))
  if film == 0 { return (left.any(request => request is :well(_)), left.size) }

  // Of the choices that would add the same requests, one will do. An awkward row can make three
  // exposures too few, and there are up to 96^3 ways to use those.
  distinct = Map.of(choices, next => (bits_met(next, left), next)).values()
  distinct.map(next => shortfall(next, film - 1, distinct, left)).min() else panic("no choices")
}

// There's no press if everything that's still wanted is out of reach in this row.
pub data Hint { press: Press?, out_of_reach: List<Request> }

// The most useful press of a shortest plan for what's still wanted, and within reach of the row as
// it stands. If the film is too short for that plan, it's the press that saves the most.
pub fn hint(sitting: Sitting) -> Hint {
  require sitting.phase == :aiming

  unmet = sitting.unmet()
  film = exposures - sitting.pictures.size
  choices = possible_pictures(sitting.scene.tempers, swaps: sitting.scene.swaps)
  out_of_reach = unmet.filter(request => not is_met(request, choices))
  within_reach = unmet.filter(request => is_met(request, choices))
  if within_reach.is_empty() { return Hint { press: none, out_of_reach } }
  plan = shortest_plan(choices, within_reach) else panic("each of these has a picture")
  best = if plan.size <= film {
    most_useful(choices.filter(picture => plan.has(picture.press)), unmet)?.press
  } else {
    choices.min_by(picture => shortfall(picture, film - 1, choices, unmet))?.press
  }

  press = best else panic("a plan for a request has a press")
  second = sitting.now + wait_for(press, sitting.now)
  Hint { press: Press { second, gap: press.gap }, out_of_reach }
}
