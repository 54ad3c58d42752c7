// The things that people do while they wait for the camera.

// How someone comes out in a picture. Anyone who is smiling also looks well.
pub type Look = spoiled | well | smiling

// An act can only set off one that's further down this table, so every chain of reactions ends.
// Only the photographer bumps. The neighbors notice a loud act, and may react to it.
pub table Act | seconds: Int | look: Look | is_loud: Bool | word: Str {
  bump        | 1            | :spoiled   | true          | "Bump"
  sneeze      | 2            | :spoiled   | true          | "Achoo"
  snore       | 2            | :spoiled   | true          | "Snore"
  bark        | 2            | :spoiled   | true          | "Woof"
  wail        | 2            | :spoiled   | true          | "Waah"
  shush       | 2            | :spoiled   | true          | "Shh"
  clown       | 2            | :spoiled   | true          | "Bleh"
  laugh       | 3            | :smiling   | true          | "Haha"
  blink       | 2            | :spoiled   | false         | "Blink"
  phone       | 2            | :spoiled   | false         | "Phone"
  sulk        | 2            | :spoiled   | false         | "Sulk"
  smile       | 3            | :smiling   | false         | "Smile"
}

// The help promises these lengths, and the player predicts by them.
claim every act: Act {
  act.seconds == match act {
    :bump => 1
    :smile | :laugh => 3
    else => 2
  }
}

// What someone's face and body show. With no act, they're posing nicely.
pub type Pose = Act?

pub fn look_of(pose: Pose) -> Look { pose?.look else :well }
