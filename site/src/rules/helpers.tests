import ./acts { Act, Pose }
import ./pictures { Picture, Press, Request }
import ./planner { hint }
import ./sitting { Sitting }
import ./temper { Habit, Reaction, Temper }

pub fn temper_of(habit: Habit, reactions: [Reaction]) -> Temper {
  var temper = Temper(habit)
  for reaction in reactions { temper.learn(reaction) }

  temper
}

// The dog sets off the toddler, who sets off Grandpa. Left alone, their twelve seconds go like
// this.
//
//     second    0     1     2     3     4     5     6     7     8     9     10    11
//     dog       bark  bark  .     .     .     .     .     .     .     .     .     .
//     toddler   .     .     wail  wail  .     .     .     .     blink blink .     .
//     Grandpa   .     .     .     clown clown .     snore snore .     .     .     .
//
// The toddler also laughs from 6 to 8 at Grandpa's clowning, though the blink hides the end of it.
pub fn three_tempers() -> List<Temper> {
  [
    temper_of(Habit { act: :bark, period: 12, first: 0 }, [
      Reaction { cause: :bump, delay: 1, act: :bark },
    ]),
    temper_of(Habit { act: :blink, period: 12, first: 8 }, [
      Reaction { cause: :bark, delay: 2, act: :wail },
      Reaction { cause: :clown, delay: 3, act: :laugh },
    ]),
    temper_of(Habit { act: :snore, period: 12, first: 6 }, [
      Reaction { cause: :wail, delay: 1, act: :clown },
      Reaction { cause: :bump, delay: 3, act: :laugh },
    ]),
  ]
}

pub fn tick_for(edit sitting: Sitting, seconds: Int) {
  for _ in 0..seconds { sitting.tick() }
}

pub fn tick_until(edit sitting: Sitting, second: Size) {
  tick_for(edit sitting, second - sitting.now)
}

// Presses the button at once, and waits for the picture.
pub fn shoot(edit sitting: Sitting, gap: Size) {
  sitting.press(gap)
  tick_for(edit sitting, 10)
}

// Waits for the press that a hint offers, and takes that picture.
pub fn shoot_on_a_hint(edit sitting: Sitting) {
  press = hint(sitting).press else panic("the hint can win nothing")
  tick_until(edit sitting, press.second)
  shoot(edit sitting, press.gap)
}

// In a sketch such as "s.x", the first relative smiles, the second poses and the third blinks.
pub fn picture(sketch: Str) -> Picture {
  var poses = List<Pose>()
  for letter in sketch.chars {
    poses.push(match letter {
      's' => Act.smile
      'x' => Act.blink
      else => none
    })
  }

  picture_of(poses)
}

// Everyone stands where they began.
pub fn picture_of(poses: [Pose]) -> Picture {
  Picture { press: Press { second: 0, gap: 0 }, poses, row: List.filled_by(poses.size, who => who) }
}

pub fn everyone(size: Size) -> List<Request> { List.filled_by(size, who => Request.well(who)) }
