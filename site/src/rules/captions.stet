// What's written under a picture. Every caption is true of the picture that it's for.
import ./acts { Pose }
import ./family { Family }
import ./pictures { Picture }
import ./words { listed }

// The best thing in the picture, and then the worst. The frame's number varies the wording.
pub fn caption(family: Family, picture: Picture, frame: Size) -> Text {
  "{praise(family, picture, frame)} {aside(family, picture, frame)}"
}

fn praise(family: Family, picture: Picture, frame: Size) -> Text {
  met = picture.credits(family.requests)
  if met.first_where(request => request is :together(_, _)) is some(:together(one, other)) {
    pair = "{family.name(one)} and {family.name(other)}"
    return match (family.number + frame) % 4 {
      0 => "{pair}, smiling at the same time for once."
      1 => "{pair}, in on the same joke."
      2 => "Proof that {pair} get along."
      else => "{pair}, thick as thieves."
    }
  }

  names = picture.row.filter(who => picture.meets(:well(who))).map(who => Text(family.name(who)))
  if names.is_empty() { return "The one we don't talk about." }
  if names.size == picture.poses.size { return "All of us, on our best behavior." }
  "A good one of {listed(names)}."
}

// This is about one of the relatives who spoiled the picture.
pub fn aside(family: Family, picture: Picture, frame: Size) -> Text {
  culprits = picture.row.filter(who => not picture.meets(:well(who)))
  if culprits.is_empty() {
    return [
      "Nobody even blinked.",
      "It lasted one second.",
      "Frame this one.",
      "Yes, it's really us.",
    ][frame % 4]
  }

  who = culprits[frame % culprits.size]
  excuse(family.name(who), picture.poses[who])
}

fn excuse(name: Str, pose: Pose) -> Text {
  match pose {
    some(:sneeze) => "Bless you, {name}."
    some(:snore) => "{name} slept through it."
    some(:bark) => "{name} had something to add."
    some(:wail) => "{name} was not consulted."
    some(:shush) => "{name} was keeping order."
    some(:clown) => "{name} was asked nicely not to."
    some(:phone) => "{name} just had to check one thing."
    some(:sulk) => "{name} would rather be anywhere else."
    some(:blink) => "{name} blinked."
    none | some(:bump | :smile | :laugh) => panic("only a fidget needs an excuse")
  }
}
