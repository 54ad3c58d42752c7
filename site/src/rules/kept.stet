// What's kept of a sitting when the player leaves. Nothing in a scene is random, so the pictures
// and the ripples can all be made again from the presses and the swaps.
import json { Json }
import ./pictures { Picture, Press }
import ./row { Swap, stands_still }
import ./scene { settling_seconds }
import ./sitting { Sitting, are_possible, could_be_made, end_of_time }

// A press is kept from the moment that it's made, so a timer that's running is kept as the review
// that it leads to. With no press, the film is wound on to its first exposure. A sitting from
// before there were swaps or favorites has no such fields.
pub data Kept {
  presses: List<Press>,
  is_wound_on: Bool,
  had_hint: Bool,
  swaps: List<Swap> = [],
  favorite: Size? = none,
}

pub Kept is Json

pub const nothing_kept = Kept { presses: [], is_wound_on: true, had_hint: false }

spec fn after_leaving(left: Sitting) -> Sitting? {
  Sitting.resume(left.scene.tempers, left.requests, left.kept())
}

// Wherever a sitting is left, it comes back with the same ripples, swaps, pictures, favorite and
// record of a hint. A timer that was running has its picture, which a Sitting's own claims fix by
// the press.
pub proof fn comes_back_the_same(left: Sitting) {
  require left.now <= end_of_time
  claim after_leaving(left) is some(back)
    and identical(back.scene, left.scene)
    and back.requests == left.requests
    and back.had_hint == left.had_hint
    and back.favorite == left.favorite
    and back.now == max(
      if back.pictures.last() is some(last) { last.press.second + 10 } else { settling_seconds },
      left.scene.swaps.last()?.second else settling_seconds,
    )
    and if left.phase is :counting(press) {
      back.phase == :reviewing
        and back.pictures.size == left.pictures.size + 1
        and back.pictures[..left.pictures.size] == left.pictures
        and back.pictures[left.pictures.size].press == press
    } else {
      back.phase == left.phase
        and back.pictures == left.pictures
        and back.swaps_left() == left.swaps_left()
    }

  presses = left.presses()
  prove every at in 0..left.pictures.size { presses[at] == left.pictures[at].press }
  prove are_possible(presses, left.scene.tempers.size)
  prove could_be_made(left.scene.swaps, presses, left.scene.tempers.size)
  prove presses.map(press => press.landing()) == left.scene.landings
  prove every at in 0..left.pictures.size { Picture(left.scene, presses[at]) == left.pictures[at] }
}

// A sitting's clock is never before its last swap, so the same scene has the same row.
pub proof fn comes_back_in_the_same_row(left: Sitting, back: Sitting, place: Size) {
  require identical(back.scene, left.scene) and place < left.scene.tempers.size
  claim back.row()[place] == left.row()[place]

  stands_still(left.scene.swaps, place, left.now, back.now)
}

// Leaving never gives back an exposure or a swap, or takes back a hint.
pub proof fn gains_nothing_by_leaving(left: Sitting) {
  claim if after_leaving(left) is some(back) {
    back.pictures.size >= left.scene.landings.size
      and (back.had_hint or not left.had_hint)
      and back.scene.swaps == left.scene.swaps
      and (left.phase is :counting(_) or back.swaps_left() == left.swaps_left())
  }
}

// Whatever is saved can be read again.
pub proof fn reads_back(kept: Kept) { claim json.try_decode<Kept>(json.encode(kept)) == kept }
