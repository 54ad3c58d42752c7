import fnv
import ./helpers
import ./occasions { family_count }
import ./sitting { Sitting }

// Follows the hints in a real sitting, so that each press has the earlier runs behind it.
fn follow_hints(family: Family) -> Sitting {
  var sitting = Sitting(family.tempers(), family.requests)
  while sitting.phase == :aiming {
    helpers.shoot_on_a_hint(edit sitting)
    sitting.wind_on()
  }

  sitting
}

test "every family that the page can show is pleased in par by following the hints" {
  set_time_limit(120s)
  occasion = each(Occasion.all)
  for number in 1..=family_count {
    sitting = follow_hints(Family(occasion, number))
    expect sitting.phase == :finished and sitting.unmet().is_empty()
    expect sitting.pictures.size == occasion.par
  }
}

test "in the first family, the dog sets off the toddler, who sets off Grandpa" {
  [dog, toddler, grandpa] = Family(:garden, 1).tempers() else panic("not three")
  expect dog.habit.act == :bark and toddler.reaction_to(:bark)?.act == :wail
  expect grandpa.reaction_to(:wail) is not none
}

test "everyone has a name of their own, and a request to look well" {
  set_time_limit(120s)
  occasion = each(Occasion.all)
  size = occasion.size
  for number in 1..=family_count {
    family = Family(occasion, number)
    expect family.relatives.size == size
    expect Set.of(family.relatives.map(relative => relative.name)).size == size
    expect Set.of(family.requests).size == size + occasion.pairs
    for who in 0..size { expect family.requests.has(:well(who)) }
  }
}

// The dog is only drawn in these poses, and nobody else is drawn barking.
test "only the dog barks, and it does nothing that it can't be drawn doing" {
  dog_acts: List<Act> = [:bark, :sneeze, :blink, :smile]
  for role in Role.all {
    acts = roles.habits(role) + Act.all.flat_map(cause => roles.answers(role, cause))
    expect if role == :dog { acts.all(act => dog_acts.has(act)) } else { not acts.has(:bark) }
  }
}

test "a number always gives the same family, and another number gives another" {
  expect Family(:beach, 12) == Family(:beach, 12)
  expect Family(:beach, 12).relatives != Family(:beach, 13).relatives
}

// All that a player can see of a family.
fn written_out(family: Family) -> Text {
  var lines = List<Text>()
  for relative in family.relatives {
    habit = relative.temper.habit
    lines.push("{relative.name}, {relative.role.name}, looks {relative.looks}")
    lines.push("{habit.act.name} at {habit.first} of {habit.period}")
    for it in relative.temper.reactions { lines.push("{it.cause.name} +{it.delay} {it.act.name}") }
  }

  for request in family.requests {
    lines.push(match request {
      :well(who) => "{who} well"
      :together(one, other) => "{one} with {other}"
    })
  }

  lines.join("\n")
}

// These were recorded from the game's first version. A change that alters one has
// changed the puzzles behind links that people have already shared.
table published_fingerprint(occasion: Occasion) -> u32 {
  :garden   => 0x5fc0_3cc1
  :birthday => 0x94d7_6334
  :beach    => 0x04fb_a950
  :wedding  => 0x5793_0a5f
  :winter   => 0xc0b2_3ffb
}

fn fingerprint(occasion: Occasion) -> u32 {
  families = List.filled_by(family_count, at => written_out(Family(occasion, at + 1)))
  fnv.hash_32(families.join("\n\n"))
}

test "every link brings up the family that it always has" {
  set_time_limit(120s)
  occasion = each(Occasion.all)
  expect fingerprint(occasion) == published_fingerprint(occasion)
}
