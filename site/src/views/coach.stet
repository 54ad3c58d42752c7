// A line that says what to do next, or how the picture came out.
import ../rules/family { Family }
import ../rules/pictures { Request, first_met_by }
import ../rules/sitting { Sitting }
import ../rules/words { beyond_this_row, summary }

// A hint doesn't look at the ripples just after a swap or a run, which may allow more than it says.
const settled = "Once the family settles,"

pub view Coach(advice: Str) {
  <p id="coach" class="coach" role="status">{advice}</p>
}

pub fn advice_for(
  family: Family,
  sitting: Sitting,
  is_on_cue: Bool,
  out_of_reach: [Request],
) -> Text {
  match sitting.phase {
    :aiming if out_of_reach == sitting.unmet() =>
      "{settled} a hint can win nothing new in this row."
    :aiming if not out_of_reach.is_empty() => "{settled} {beyond_this_row(family, out_of_reach)}"
      + if is_on_cue { " This is your moment for the rest, and your gap is picked." } else { "" }
    :aiming if is_on_cue => "This is your moment, and your gap is picked. Follow the arrows down to row 10, then start the timer."
    :aiming if sitting.pictures.is_empty() => "Pick a gap to run to, and choose your moment. Row 10 is the picture: use the cards to work out what the fog hides."
    :aiming => "Still to catch: {summary(family, sitting.unmet())}."
    :counting(_) => "Run! You land at 5, and the shutter clicks at 10."
    else => verdict(family, sitting)
  }
}

fn verdict(family: Family, sitting: Sitting) -> Text {
  news = first_met_by(sitting.pictures.size - 1, sitting.pictures, sitting.requests)
  if news.is_empty() {
    return "Nothing new in that one. The chart shows what happened."
  }

  "Click! You caught {summary(family, news)}."
}
