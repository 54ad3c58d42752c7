// What's kept of a sitting when the player leaves, and whether a save could have been played.
// Nothing in a scene is random, so the pictures and the ripples can all be made again from the
// presses and the swaps.
import json { Json }
import ./pictures { Picture, Press, Request, is_met }
import ./row { Swap, stands_still }
import ./scene { settling_seconds }
import ./sitting { Phase, Sitting, exposures, swaps_per_exposure }

// No sitting lasts these nine million years, and a kept one that did could overflow the clock.
pub const end_of_time = 1 << 48

// A press is kept from the moment that it's made, so a timer that's running is kept as the review
// that it leads to. With no press, the film is wound on to its first exposure. A sitting from
// before there were swaps or favorites has no such fields.
pub data Kept {
  presses: List<Press>,
  is_wound_on: Bool,
  had_hint: Bool,
  swaps: List<Swap> = [],
  favorite: Size? = none,
}

pub Kept is Json

pub const nothing_kept = Kept { presses: [], is_wound_on: true, had_hint: false }

// With no picture or no swap, these give the sitting's first second.
pub fn Kept.last_click(self) -> Size { @presses.last()?.shutter_second() else settling_seconds }
pub fn Kept.last_swap(self) -> Size { @swaps.last()?.second else settling_seconds }

// The first half of a save's check, which has to pass before its pictures can be made.
pub fn Kept.has_possible_moves(self, family_size: Size) -> Bool {
  @presses.size <= exposures
    and are_possible_presses(@presses, family_size)
    and are_possible_swaps(@swaps, @presses, family_size)
    and not (@favorite is some(frame) and frame >= @presses.size)
}

// The second half. Gives the phase that a save comes back in, or none if its pictures show that
// play couldn't have got there.
pub fn Kept.phase(self, pictures: [Picture], requests: [Request]) -> Phase? {
  if pictures.is_empty() {
    return if @is_wound_on { Phase.aiming } else { none }
  }

  // The album would have opened before the last press.
  earlier = pictures[..pictures.size - 1]
  if not earlier.is_empty() and requests.all(request => is_met(request, earlier)) { return none }
  is_over = pictures.size == exposures or requests.all(request => is_met(request, pictures))
  if @is_wound_on and not is_over { return Phase.aiming }

  // Nobody can be swapped during a review, or once the album is open.
  if @last_swap() > @last_click() { return none }
  if @is_wound_on { Phase.finished } else { Phase.reviewing }
}

// Each press is for a gap that the family has, and comes once the camera is ready for it.
fn are_possible_presses(presses: [Press], family_size: Size) -> Bool {
  claim result == every at in 0..presses.size { is_possible_press(presses, at, family_size) }

  for at, press in presses {
    ready = if at == 0 { settling_seconds } else { presses[at - 1].shutter_second() }
    if press.gap > family_size or press.second < ready or press.second > end_of_time {
      return false
    }
  }

  true
}

// This and `is_possible_swap` say the rules again on purpose, with numbers of their own. If they
// shared the code's words or constants, one slip would change both.
spec fn is_possible_press(presses: [Press], at: Int, family_size: Size) -> Bool {
  require 0 <= at < presses.size

  presses[at].gap <= family_size
    and settling_seconds <= presses[at].second <= end_of_time
    and every earlier in 0..at { presses[earlier].second + 10 <= presses[at].second }
}

// Each swap is of two relatives, takes a second of its own while no timer runs, and has a press
// between it and the last swap but one.
fn are_possible_swaps(swaps: [Swap], presses: [Press], family_size: Size) -> Bool {
  claim result == every at in 0..swaps.size { is_possible_swap(swaps, at, presses, family_size) }

  for at, swap in swaps {
    previous = if at == 0 { settling_seconds } else { swaps[at - 1].second }
    if swap.gap >= family_size or swap.second <= previous or swap.second > end_of_time {
      return false
    }

    if presses.any(press => press.second < swap.second <= press.shutter_second()) { return false }
    if at >= swaps_per_exposure
        and not presses.any(
          press => swaps[at - swaps_per_exposure].second <= press.second < swap.second
        ) {
      return false
    }
  }

  true
}

spec fn is_possible_swap(swaps: [Swap], at: Int, presses: [Press], family_size: Size) -> Bool {
  require 0 <= at < swaps.size

  second = swaps[at].second
  swaps[at].gap < family_size
    and settling_seconds < second <= end_of_time
    and (every earlier in 0..at { swaps[earlier].second < second })
    and (every press in presses { not (press.second < second <= press.second + 10) })
    and (at < 2 or any press in presses { swaps[at - 2].second <= press.second < second })
}

spec fn after_leaving(left: Sitting) -> Sitting? {
  Sitting.resume(left.scene.tempers, left.requests, left.kept())
}

// Wherever a sitting is left, it comes back with the same ripples, swaps, pictures, favorite and
// record of a hint. A timer that was running has its picture, which a Sitting's own claims fix by
// the press.
pub proof fn comes_back_the_same(left: Sitting) {
  require left.now <= end_of_time
  claim after_leaving(left) is some(back)
    and identical(back.scene, left.scene)
    and back.requests == left.requests
    and back.had_hint == left.had_hint
    and back.favorite == left.favorite
    and back.now == max(
      if back.pictures.last() is some(last) { last.press.second + 10 } else { settling_seconds },
      left.scene.swaps.last()?.second else settling_seconds,
    )
    and if left.phase is :counting(press) {
      back.phase == :reviewing
        and back.pictures.size == left.pictures.size + 1
        and back.pictures[..left.pictures.size] == left.pictures
        and back.pictures[left.pictures.size].press == press
    } else {
      back.phase == left.phase
        and back.pictures == left.pictures
        and back.swaps_left() == left.swaps_left()
    }

  presses = left.presses()
  prove every at in 0..left.pictures.size { presses[at] == left.pictures[at].press }
  prove are_possible_presses(presses, left.scene.tempers.size)
  prove are_possible_swaps(left.scene.swaps, presses, left.scene.tempers.size)
  prove presses.map(press => press.landing()) == left.scene.landings
  prove every at in 0..left.pictures.size { Picture(left.scene, presses[at]) == left.pictures[at] }
}

// A sitting's clock is never before its last swap, so the same scene has the same row.
pub proof fn comes_back_in_the_same_row(left: Sitting, back: Sitting, place: Size) {
  require identical(back.scene, left.scene) and place < left.scene.tempers.size
  claim back.row()[place] == left.row()[place]

  stands_still(left.scene.swaps, place, left.now, back.now)
}

// Leaving never gives back an exposure or a swap, or takes back a hint.
pub proof fn gains_nothing_by_leaving(left: Sitting) {
  claim if after_leaving(left) is some(back) {
    back.pictures.size >= left.scene.landings.size
      and (back.had_hint or not left.had_hint)
      and back.scene.swaps == left.scene.swaps
      and (left.phase is :counting(_) or back.swaps_left() == left.swaps_left())
  }
}

// Whatever is saved can be read again.
pub proof fn reads_back(kept: Kept) { claim json.try_decode<Kept>(json.encode(kept)) == kept }
