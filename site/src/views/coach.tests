import ../rules/helpers { shoot, tick_for }
import ../rules/occasions { FamilyNumber }
import ../rules/planner { hint }

type Wait = Int where 0 <= it <= 11
type Gap = Int where 0 <= it <= 3
type Between = Int where 1 <= it <= 2

// A hint looks only at a settled family, so what it leaves out may still be caught in the ripples.
test "advice calls nothing out of reach without first saying that it's for a settled family" (
  number: FamilyNumber,
  first: (Wait, Gap)?,
  swaps: [Between; 2],
  is_on_cue: Bool,
) {
  family = Family(:garden, number)
  var sitting = Sitting(family.tempers(), family.requests)
  if first is some((wait, gap)) {
    tick_for(edit sitting, wait)
    shoot(edit sitting, gap)
    sitting.wind_on()
  }

  for gap in swaps {
    if sitting.phase != :aiming { return }
    sitting.swap(gap)
    out_of_reach = hint(sitting).out_of_reach
    advice = advice_for(family, sitting, is_on_cue, out_of_reach)
    expect advice.starts_with("Once the family settles, ") == not out_of_reach.is_empty()
    expect advice.split_text("settles").list().size <= 2
  }
}
