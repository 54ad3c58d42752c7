// How well a sitting went.
import ./album { choose_frames, covers }
import ./pictures { Picture, Request, is_met }

pub type Stars = Int where 0 <= it <= 3

// One star is for everyone looking well, and two for the pairs as well. The third is for doing
// that with an album of no more than `par` pictures, and without a hint.
pub fn stars_for(pictures: [Picture], requests: [Request], par: Size, had_hint: Bool) -> Stars {
  claim (result >= 1)
    == every request in requests { request is :together(_, _) or is_met(request, pictures) }
  claim (result >= 2) == every request in requests { is_met(request, pictures) }
  claim if had_hint { result < 3 }

  spec fits_in_par = any frames: List<Size> {
    frames.size <= par and covers(frames, pictures, requests)
  }

  claim (result == 3) == (fits_in_par and not had_hint)

  unmet = requests.filter(request => not is_met(request, pictures))
  if unmet.any(request => request is :well(_)) { return 0 }
  if not unmet.is_empty() { return 1 }
  if had_hint or choose_frames(pictures, requests).size > par { 2 } else { 3 }
}

// Whether the album gets a ribbon, for three stars in fewer pictures than par.
pub fn is_under_par(pictures: [Picture], requests: [Request], par: Size, had_hint: Bool) -> Bool {
  spec beats_par = any frames: List<Size> {
    frames.size < par and covers(frames, pictures, requests)
  }

  claim result == (beats_par and not had_hint)

  stars_for(pictures, requests, par, had_hint) == 3 and choose_frames(pictures, requests).size < par
}
