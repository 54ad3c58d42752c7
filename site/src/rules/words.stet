// Puts poses and requests into words.
import ./acts { Pose }
import ./family { Family }
import ./pictures { Request }

pub table doing(pose: Pose) -> Str {
  none          => "posing nicely"
  some(:bump)   => "barging in"
  some(:sneeze) => "sneezing"
  some(:snore)  => "snoring"
  some(:bark)   => "barking"
  some(:wail)   => "wailing"
  some(:shush)  => "shushing"
  some(:clown)  => "making a face"
  some(:laugh)  => "laughing"
  some(:blink)  => "blinking"
  some(:phone)  => "on the phone"
  some(:sulk)   => "sulking"
  some(:smile)  => "smiling"
}

// What everyone is doing, for those who can't see the drawing.
pub fn describe(family: Family, row: [Size], poses: [Pose]) -> Text {
  row.map(who => "{family.name(who)} is {doing(poses[who])}.").join(" ")
}

pub fn gap_name(family: Family, row: [Size], gap: Size) -> Text {
  names = row.map(who => Text(family.name(who)))
  if gap == 0 { return "Left of {names[0]}" }
  if gap == names.size { return "Right of {names[gap - 1]}" }
  "Between {names[gap - 1]} and {names[gap]}"
}

// Joins words as in "Mom, Dad and Mimi".
pub fn listed(words: [Text]) -> Text {
  last = words.last() else return ""
  if words.size == 1 { last } else { "{words[..words.size - 1].join(", ")} and {last}" }
}

// Sums up some requests, as in "Mom and Dad smiling together, and Mom and Mimi looking well".
pub fn summary(family: Family, requests: [Request]) -> Text {
  var parts = List<Text>(), looking_well = List<Text>()
  for request in requests {
    match request {
      :together(one, other) =>
        parts.push("{family.name(one)} and {family.name(other)} smiling together")
      :well(who) => looking_well.push(family.name(who))
    }
  }

  if looking_well.size == family.relatives.size { looking_well = ["everyone"] }
  if not looking_well.is_empty() { parts.push("{listed(looking_well)} looking well") }
  last = parts.pop() else return ""
  if parts.is_empty() { last } else { "{parts.join(", ")}, and {last}" }
}

// Says which requests a row puts out of reach.
pub fn beyond_this_row(family: Family, requests: [Request]) -> Text {
  var sentences = List<Text>(), last_wish = ""
  for request in requests {
    (names, wish) = match request {
      :together(one, other) => ("{family.name(one)} and {family.name(other)}", "smiling together")
      :well(who) => (Text(family.name(who)), "looking well")
    }

    sentences.push(
      if wish == last_wish {
        "Nor can {names}."
      } else {
        "{names} can't be caught {wish} in this row."
      }
    )
    last_wish = wish
  }

  sentences.join(" ")
}
