// Puts poses and requests into words.
import ./acts { Pose }
import ./family { Family }

pub table doing(pose: Pose) -> Str {
  none          => "posing nicely"
  some(:bump)   => "barging in"
  some(:sneeze) => "sneezing"
  some(:snore)  => "snoring"
  some(:bark)   => "barking"
  some(:wail)   => "wailing"
  some(:shush)  => "shushing"
  some(:clown)  => "making a face"
  some(:laugh)  => "laughing"
  some(:blink)  => "blinking"
  some(:phone)  => "on the phone"
  some(:sulk)   => "sulking"
  some(:smile)  => "smiling"
}

// What everyone is doing, for those who can't see the drawing.
pub fn describe(family: Family, poses: [Pose]) -> Text {
  List
    .filled_by(poses.size, who => "{family.relatives[who].name} is {doing(poses[who])}.")
    .join(" ")
}

pub fn gap_name(family: Family, gap: Size) -> Text {
  names = family.relatives.map(relative => relative.name)
  if gap == 0 { return "Left of {names[0]}" }
  if gap == names.size { return "Right of {names[gap - 1]}" }
  "Between {names[gap - 1]} and {names[gap]}"
}
