// What's kept of a sitting when the player leaves. Nothing in a scene is random, so the pictures
// and the ripples can all be made again from the presses and the swaps.
import json { Json }
import ./pictures { Press }
import ./row { Swap }
import ./scene { settling_seconds }
import ./sitting { Sitting, end_of_time }

// A press is kept from the moment that it's made, so a timer that's running is kept as the review
// that it leads to. With no press, the film is wound on to its first exposure. A sitting from
// before there were swaps has no such field.
pub data Kept { presses: List<Press>, is_wound_on: Bool, had_hint: Bool, swaps: List<Swap> = [] }
pub Kept is Json

pub const nothing_kept = Kept { presses: [], is_wound_on: true, had_hint: false }

spec fn brought_back(left: Sitting) -> Sitting? {
  Sitting.resume(left.scene.tempers, left.requests, left.kept())
}

// Wherever a sitting is left, it comes back with the same ripples, pictures and record of a hint.
// A timer that was running has its picture, which a Sitting's own claims fix by the press.
pub proof fn comes_back_the_same(left: Sitting) {
  require left.now <= end_of_time
  claim brought_back(left) is some(back)
    and identical(back.scene, left.scene)
    and back.requests == left.requests
    and back.had_hint == left.had_hint
    and back.now
      == (if back.pictures.last() is some(last) {
        last.press.second + 10
      } else {
        settling_seconds
      })
    and if left.stage is :counting(press) {
      back.stage == :reviewing
        and back.pictures.size == left.pictures.size + 1
        and back.pictures[..left.pictures.size] == left.pictures
        and back.pictures[left.pictures.size].press == press
    } else {
      back.stage == left.stage and back.pictures == left.pictures
    }
}

// Leaving never gives back an exposure or takes back a hint.
pub proof fn gains_nothing_by_leaving(left: Sitting) {
  claim if brought_back(left) is some(back) {
    back.pictures.size >= left.scene.landings.size and (back.had_hint or not left.had_hint)
  }
}

// Whatever is saved can be read again.
pub proof fn reads_back(kept: Kept) { claim json.try_decode<Kept>(json.encode(kept)) == kept }
