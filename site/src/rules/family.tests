import ./helpers
import ./occasions { family_count }
import ./planner { hint }
import ./sitting { Sitting }

// Follows the hints in a real sitting, so that each press has the earlier runs behind it.
fn follow_hints(family: Family) -> Sitting {
  var sitting = Sitting(family.tempers(), family.requests)
  while sitting.stage == :aiming {
    press = hint(sitting) else panic("no hint")
    while sitting.now < press.second { sitting.tick() }

    helpers.shoot(edit sitting, press.gap)
    sitting.go_on()
  }

  sitting
}

test "every family that the page can show is pleased in par by following the hints" {
  set_time_limit(120s)
  occasion = each(Occasion.all)
  for number in 1..=family_count {
    sitting = follow_hints(Family(occasion, number))
    expect sitting.stage == :finished and sitting.unmet().is_empty()
    expect sitting.pictures.size == occasion.par
  }
}

test "in the first family, the dog sets off the toddler, who sets off Grandpa" {
  [dog, toddler, grandpa] = Family(:garden, 1).tempers() else panic("not three")
  expect dog.habit.act == :bark and toddler.reaction_to(:bark)?.act == :wail
  expect grandpa.reaction_to(:wail) is not none
}

test "everyone has a name of their own, and a request to look well" {
  family = Family(each(Occasion.all), 7)
  size = family.occasion.size
  expect Set.of(family.relatives.map(relative => relative.name)).size == size
  expect Set.of(family.requests).size == size + family.occasion.pairs
  for who in 0..size { expect family.requests.has(:well(who)) }
}

test "a number always gives the same family, and another number gives another" {
  expect Family(:beach, 12) == Family(:beach, 12)
  expect Family(:beach, 12).relatives != Family(:beach, 13).relatives
}
