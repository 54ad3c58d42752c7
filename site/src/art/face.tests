// A picture has to show the poses that it's judged on. These tests go by the shapes that are drawn,
// and not by a figure's label or class.
import test_tabs { BrowserTab, css, open_tab }
import ../player { shoot_and_wind_on }
import ../rules/family { Family }
import ../rules/sitting { Sitting }
import ./group { relative_x }

with test_tabs

// If you redraw a shape, look at the result before you change its selector.
table Feature   | selector: Str {
  open_eyes     | ".glint"
  shut_eyes     | "[d^='M-21-2q7 5 ']"
  squeezed_eyes | "[d^='M-21-7l12 5']"
  merry_eyes    | "[d^='M-21 0q7-11 ']"
  crossed_eyes  | ".pupil[cx='-10.5']"
  sideways_eyes | ".pupil[cx='17']"
  lowered_eyes  | ".lid"
  rolled_eyes   | ".pupil[cy='-7']"
  calm_mouth    | "[d^='M-9 19q9 7 ']"
  grin          | "[d^='M-17 15q'], [d^='M-19 14q']"
  teeth         | ".teeth"
  fangs         | ".fang"
  round_mouth   | "ellipse.throat"
  tongue        | ".tongue"
  frown         | "[d^='M-10 25q10-9 ']"
  wobbly_mouth  | "[d^='M-9 22q4-4 ']"
  flat_mouth    | "[d^='M-6 22h']"
  sparkles      | ".sparkle"
  tears         | "path.water"
  nose_bubble   | "circle.water"
  spray         | ".spray"
  finger        | "rect.skin"
  phone         | ".phone"
  wag           | ".wagging"
}

table person_features(pose: Pose) -> List<Feature> {
  none          => [:open_eyes, :calm_mouth]
  some(:smile)  => [:open_eyes, :grin, :sparkles]
  some(:laugh)  => [:merry_eyes, :teeth, :tongue, :sparkles]
  some(:blink)  => [:shut_eyes, :wobbly_mouth]
  some(:snore)  => [:shut_eyes, :round_mouth, :nose_bubble]
  some(:sneeze) => [:squeezed_eyes, :round_mouth, :spray]
  some(:wail)   => [:squeezed_eyes, :tongue, :tears]
  some(:clown)  => [:crossed_eyes, :tongue]
  some(:shush)  => [:sideways_eyes, :round_mouth, :finger]
  some(:phone)  => [:lowered_eyes, :flat_mouth, :phone]
  some(:sulk)   => [:rolled_eyes, :frown]
  else          => panic("no relative on two legs does that")
}

table dog_features(pose: Pose) -> List<Feature> {
  none          => [:open_eyes]
  some(:smile)  => [:open_eyes, :grin, :tongue, :sparkles, :wag]
  some(:blink)  => [:shut_eyes]
  some(:sneeze) => [:squeezed_eyes, :fangs, :round_mouth, :spray]
  some(:bark)   => [:sideways_eyes, :fangs, :round_mouth]
  else          => panic("no dog does that")
}

fn features(tab: BrowserTab, drawing: Str, family: Family, who: Size) -> List<Feature> {
  figure = "{drawing} [transform^='translate({relative_x(family, who)} '] > .figure"
  expect tab.count(css(figure)) == 1
  Feature.all.filter(feature => tab.count(css("{figure} :is({feature.selector})")) > 0)
}

// Steps through twelve seconds, checks each pose as it first appears, and counts the poses.
fn check_poses_on_stage(family: Family, of_dog: Bool) -> Size {
  tab = open_tab("/?occasion={family.occasion.name}&family={family.number}")
  var sitting = Sitting(family.tempers(), family.requests), seen = Set<Pose>()
  for _ in 0..12 {
    tab.click("Wait 1 s")
    sitting.tick()
    for who, pose in sitting.scene.poses(sitting.now) {
      if (family.relatives[who].role == :dog) != of_dog or seen.has(pose) { continue }
      seen.add(pose)
      expected = if of_dog { dog_features(pose) } else { person_features(pose) }
      expect features(tab, ".stage", family, who) == expected
    }
  }

  seen.size
}

test "each of a person's eleven poses is drawn as what it is" {
  set_time_limit(120s)
  expect check_poses_on_stage(Family(:winter, 75), false) == 11
}

test "each of the dog's five poses is drawn as what it is" {
  set_time_limit(120s)
  expect check_poses_on_stage(Family(:garden, 445), true) == 5
}

test "the print shows the blink that it's judged on, after the family has moved on" {
  set_time_limit(120s)
  family = Family(:winter, 75)
  tab = open_tab("/?occasion=winter&family=75")
  shoot_and_wind_on(tab, 1, "Right of Ash")
  tab.click("Wait 1 s")
  expect features(tab, ".roll", family, 1) == dog_features(:smile)
  expect features(tab, ".roll", family, 2) == person_features(none)
  expect features(tab, ".roll", family, 3) == person_features(:blink)
  expect tab.is_visible(css("[aria-label='Dad looking well: got it']"))
  expect tab.is_visible(css("[aria-label='Grandma looking well: not yet']"))
}
