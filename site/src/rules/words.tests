import ./acts { Act }
import ./helpers { everyone }

test "each pose is described as what it is" {
  expect Act.all.map(act => "{act.name}: {doing(act)}") == [
    "bump: barging in", "sneeze: sneezing", "snore: snoring", "bark: barking", "wail: wailing",
    "shush: shushing", "clown: making a face", "laugh: laughing", "blink: blinking",
    "phone: on the phone", "sulk: sulking", "smile: smiling",
  ]
}

test "each act has its own word on the cards, bars and bubbles" {
  expect Act.all.map(act => "{act.name}: {act.word}") == [
    "bump: Bump", "sneeze: Achoo", "snore: Snore", "bark: Woof", "wail: Waah", "shush: Shh",
    "clown: Bleh", "laugh: Haha", "blink: Blink", "phone: Phone", "sulk: Sulk", "smile: Smile",
  ]
}

fn summary_of(requests: [Request]) -> Text { summary(Family(:garden, 1), requests) }

expect summary_of([]) == ""
expect summary_of([:well(2)]) == "Grandpa looking well"
expect summary_of([:well(0), :well(2)]) == "Waffles and Grandpa looking well"
expect summary_of(everyone(3)) == "everyone looking well"

expect summary_of([:together(0, 2), :well(0), :well(2)])
  == "Waffles and Grandpa smiling together, and Waffles and Grandpa looking well"

expect listed(["Mom", "Dad", "Mimi"]) == "Mom, Dad and Mimi"

expect beyond_this_row(Family(:garden, 1), [:together(1, 2), :together(0, 1), :well(1)])
  == "Mimi and Grandpa can't be caught smiling together in this row. Nor can Waffles and Mimi. Mimi can't be caught looking well in this row."
