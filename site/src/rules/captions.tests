import ./acts { Act }
import ./helpers { picture, picture_of }
import ./occasions { FamilyNumber }

// This family asks for Waffles with Mimi, and Mimi with Grandpa.
fn caption_of(sketch: Str) -> Text { caption(Family(:garden, 1), picture(sketch), 0) }

expect caption_of("ssx") == "Waffles and Mimi, in on the same joke. Grandpa blinked."
expect caption_of("sxs") == "A good one of Waffles and Grandpa. Mimi blinked."
expect caption_of("...") == "All of us, on our best behavior. Nobody even blinked."
expect caption_of("xxx") == "The one we don't talk about. Waffles blinked."

test "a caption names people in the order in which they stood" {
  captions = ["ssx", "sxs"].map(
    sketch => caption(Family(:garden, 1), Picture { ..picture(sketch), row: [2, 1, 0] }, 0)
  )
  expect captions == [
    "Mimi and Waffles, in on the same joke. Grandpa blinked.",
    "A good one of Grandpa and Waffles. Mimi blinked.",
  ]
}

fn aside_when_mimi_does(act: Act) -> Text {
  aside(Family(:garden, 1), picture_of([none, act, none]), 0)
}

test aside_when_mimi_does {
  :sneeze => "Bless you, Mimi."
  :snore  => "Mimi slept through it."
  :bark   => "Mimi had something to add."
  :wail   => "Mimi was not consulted."
  :shush  => "Mimi was keeping order."
  :clown  => "Mimi was asked nicely not to."
  :blink  => "Mimi blinked."
  :phone  => "Mimi just had to check one thing."
  :sulk   => "Mimi would rather be anywhere else."
  :laugh  => "Nobody even blinked."
  :smile  => "Nobody even blinked."
}

test "each wording for a pair names the two who are smiling" {
  family = Family(:garden, 1)
  expect List.filled_by(4, frame => caption(family, picture(".ss"), frame)) == [
    "Mimi and Grandpa, in on the same joke. Nobody even blinked.",
    "Proof that Mimi and Grandpa get along. It lasted one second.",
    "Mimi and Grandpa, thick as thieves. Frame this one.",
    "Mimi and Grandpa, smiling at the same time for once. Yes, it's really us.",
  ]
}

type Frame = Size where it < 4

// Fidgets outnumber the good poses, so a good one is given two chances in three.
data Sitter { fidget: Act, odds: Int where 0 <= it < 3 }

fn Sitter.pose(self) -> Pose {
  match @odds {
    0 => if @fidget == :bump { none } else { @fidget }
    1 => Act.smile
    else => none
  }
}

test "a caption praises only those who look good, and blames one who doesn't for what they did" (
  number: FamilyNumber,
  sitters: [Sitter; 5],
  frame: Frame,
) {
  family = Family(:beach, number)
  poses = sitters.map(sitter => sitter.pose())
  everybody = List.filled_by(5, who => Size(who))
  smiling = everybody.filter(who => poses[who] is some(:smile | :laugh))
  well = everybody.filter(who => poses[who] is none | some(:smile | :laugh))
  culprits = everybody.filter(who => not well.has(who))

  good_part = praise(family, picture_of(poses), frame)
  praised = everybody.filter(who => good_part.contains(family.name(who)))
  pairs = family.requests.filter(
    request => request is :together(one, other) and smiling.has(one) and smiling.has(other)
  )
  if not pairs.is_empty() {
    expect praised.size == 2 and pairs.has(:together(praised[0], praised[1]))
  } else if culprits.is_empty() {
    expect good_part == "All of us, on our best behavior."
  } else {
    expect praised == well
  }

  bad_part = aside(family, picture_of(poses), frame)
  expect culprits.is_empty() == everybody.all(who => not bad_part.contains(family.name(who)))
  expect culprits.is_empty()
    or culprits.any(who => bad_part == excuse(family.name(who), poses[who]))
}
