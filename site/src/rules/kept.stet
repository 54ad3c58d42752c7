// What's kept of a sitting when the player leaves. Nothing in a scene is random, so the pictures
// and the ripples can all be made again from the presses.
import json { Json }
import ./pictures { Press }

// A press is kept from the moment that it's made, so a timer that's running is kept as the review
// that it leads to. With no press, the film is wound on to its first exposure.
pub data Kept { presses: List<Press>, is_wound_on: Bool, had_hint: Bool }
pub Kept is Json

pub const nothing_kept = Kept { presses: [], is_wound_on: true, had_hint: false }
