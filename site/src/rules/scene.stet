// Who does what, and when. Nothing here is random, and nothing is stepped along: any second of the
// past or the future follows from the relatives' tempers and swaps, and the photographer's
// landings.
import ./acts { Act, Pose, look_of }
import ./row { Swap, has_one_each }
import ./temper { Delay, Reaction, Temper, cycle_seconds }

// The longest chain of reactions has played out this long after it began. It's a whole number of
// cycles, so waiting for it brings the family's habits back to the same point.
pub const settling_seconds = 36

// A chain goes down the table of acts, so at most `Int(act)` delays lead up to an act.
claim every act: Act {
  every delay: Delay { Int(act) * delay + act.seconds <= settling_seconds }
}

claim settling_seconds % cycle_seconds == 0

// Places are numbered from the left. Gap 0 is left of place 0, and gap 1 is to its right.
pub data Landing { second: Size, gap: Size }

// Tempers and poses are listed by relative, and not by place.
pub data Scene { tempers: List<Temper>, landings: List<Landing> = [], swaps: List<Swap> = [] }
  where swaps.all(swap => swap.gap < tempers.size)

pub fn Scene.place_of(self, who: Size, second: Int) -> Size { row.place_of(@swaps, who, second) }
pub fn Scene.who_at(self, place: Size, second: Int) -> Size { row.who_at(@swaps, place, second) }

// The relatives from left to right.
pub fn Scene.row(self, second: Int) -> List<Size> {
  claim result.size == @tempers.size
  claim every place in 0..@tempers.size { result[place] == @who_at(place, second) }

  List.filled_by(@tempers.size, place => @who_at(place, second))
}

// Whether a relative begins an act at exactly this second.
pub fn Scene.begins(self, who: Size, act: Act, second: Int) -> Bool {
  require who < @tempers.size
  decreases (Int(act), 0)

  if second < 0 { return false }  // The family hasn't arrived yet.
  temper = @tempers[who]
  if temper.habit.act == act and temper.habit.begins_at(second) { return true }
  temper.reactions.any(it => it.act == act and @disturbs(who, it.cause, second - it.delay))
}

// Whether an act begins next to a relative at exactly this second.
pub fn Scene.disturbs(self, who: Size, cause: Act, second: Int) -> Bool {
  require who < @tempers.size
  decreases (Int(cause), 1)

  place = @place_of(who, second)
  if cause == :bump {
    return @landings.any(it => it.second == second and it.is_beside(place))
  }

  (place > 0 and @begins(@who_at(place - 1, second), cause, second))
    or (place + 1 < @tempers.size and @begins(@who_at(place + 1, second), cause, second))
}

pub fn Landing.is_beside(self, place: Size) -> Bool { @gap == place or @gap == place + 1 }

// A fidget shows for two seconds and a smile for three, from the second in which it begins.
pub fn Scene.is_doing(self, who: Size, act: Act, second: Size) -> Bool {
  require who < @tempers.size
  claim result
    == (@begins(who, act, second)
      or @begins(who, act, second - 1)
      or (act is :smile | :laugh and @begins(who, act, second - 2)))

  for ago in 0..act.seconds {
    if @begins(who, act, second - ago) { return true }
  }

  false
}

// Acts can overlap, since being busy never stops a relative from reacting.
pub fn Scene.acts(self, who: Size, second: Size) -> List<Act> {
  require who < @tempers.size
  claim every act: Act { result.has(act) == @is_doing(who, act, second) }

  Act.all.filter(act => @is_doing(who, act, second))
}

// A fidget hides a smile.
pub fn Scene.pose(self, who: Size, second: Size) -> Pose {
  require who < @tempers.size
  claim if result is some(act) { @is_doing(who, act, second) }
  claim (result is none) == (every act: Act { not @is_doing(who, act, second) })
  claim (look_of(result) == :spoiled)
    == (any act: Act { act.look == :spoiled and @is_doing(who, act, second) })

  acts = @acts(who, second)
  acts.first_where(act => act.look == :spoiled) else acts.first()
}

pub fn Scene.poses(self, second: Size) -> List<Pose> {
  claim result.size == @tempers.size
  claim every who in 0..@tempers.size { result[who] == @pose(who, second) }

  List.filled_by(@tempers.size, who => @pose(who, second))
}

// Everyone is in the row exactly once, at the place from which they notice their neighbors.
pub proof fn has_everyone_once(scene: Scene, who: Size, second: Int) {
  require who < scene.tempers.size

  spec line = scene.row(second)
  claim line.size == scene.tempers.size and scene.place_of(who, second) < line.size
  claim every place in 0..line.size {
    (line[place] == who) == (place == scene.place_of(who, second))
  } by {
    has_one_each(scene.swaps, who, place, second)
  }
}

// The same disturbance always draws the same reaction from a relative, after the same delay,
// whatever the time and whatever else is going on.
pub proof fn reacts_every_time(scene: Scene, who: Size, reaction: Reaction, second: Size) {
  require who < scene.tempers.size and scene.tempers[who].reactions.has(reaction)
  require scene.disturbs(who, reaction.cause, second - reaction.delay)
  claim scene.begins(who, reaction.act, second)
}

// A relative is disturbed by the two who stand next to them in that second, and by a landing in the
// gap on either side. Nothing else reaches them, not even a swap.
pub proof fn notices_only_neighbors(scene: Scene, who: Size, cause: Act, second: Int) {
  require who < scene.tempers.size

  spec place = scene.place_of(who, second)
  spec is_bumped = any landing in scene.landings {
    landing.second == second and place <= landing.gap <= place + 1
  }

  spec hears = any other in 0..scene.tempers.size {
    scene.place_of(other, second) - place is -1 | 1 and scene.begins(other, cause, second)
  }

  claim scene.disturbs(who, cause, second) == (hears or (cause == :bump and is_bumped))

  prove every other in 0..scene.tempers.size {
    every beside in 0..scene.tempers.size {
      (scene.place_of(other, second) == beside) == (scene.who_at(beside, second) == other)
    }
  } by {
    has_one_each(scene.swaps, other, beside, second)
  }
}

// A habit comes round as often as its card says, whatever else is going on.
pub proof fn never_skips_a_habit(scene: Scene, who: Size, second: Size) {
  require who < scene.tempers.size

  spec habit = scene.tempers[who].habit
  claim if (second - habit.first) % habit.period == 0 { scene.begins(who, habit.act, second) }
}

// Nobody does anything that the player couldn't have predicted from their habit and reactions.
pub proof fn never_acts_without_cause(scene: Scene, who: Size, act: Act, second: Size) {
  require who < scene.tempers.size and scene.begins(who, act, second)

  spec temper = scene.tempers[who]
  spec is_habit =
    temper.habit.act == act and (second - temper.habit.first) % temper.habit.period == 0
  claim is_habit or any reaction in temper.reactions {
    reaction.act == act and scene.disturbs(who, reaction.cause, second - reaction.delay)
  }
}

// Whether two scenes have the same family, and the same landings and rows before this second.
pub spec fn agree_before(one: Scene, other: Scene, second: Int) -> Bool {
  identical(one.tempers, other.tempers)
    and (every it in one.landings { it.second >= second or other.landings.has(it) })
    and (every it in other.landings { it.second >= second or one.landings.has(it) })
    and every earlier in 0..second {
      every at in 0..one.tempers.size {
        one.place_of(at, earlier) == other.place_of(at, earlier)
          and one.who_at(at, earlier) == other.who_at(at, earlier)
      }
    }
}

// What begins by some second doesn't depend on any landing or swap from that second on.
proof fn ignores_the_future(
  one: Scene,
  other: Scene,
  until: Int,
  who: Size,
  act: Act,
  second: Int,
) {
  require agree_before(one, other, until) and who < one.tempers.size and second <= until
  require one.begins(who, act, second)
  claim other.begins(who, act, second)
  decreases Int(act)

  reactions = one.tempers[who].reactions
  if reactions.first_where(it => it.act == act and one.disturbs(who, it.cause, second - it.delay))
      is some(reaction) {
    (cause, earlier) = (reaction.cause, second - reaction.delay)
    place = one.place_of(who, earlier)
    if place > 0 and one.begins(one.who_at(place - 1, earlier), cause, earlier) {
      ignores_the_future(one, other, until, one.who_at(place - 1, earlier), cause, earlier)
    }

    if place + 1 < one.tempers.size and one.begins(one.who_at(place + 1, earlier), cause, earlier) {
      ignores_the_future(one, other, until, one.who_at(place + 1, earlier), cause, earlier)
    }
  }
}

pub proof fn keeps_acts(one: Scene, other: Scene, until: Int, who: Size, act: Act, second: Int) {
  require agree_before(one, other, until) and who < one.tempers.size and second <= until
  claim one.begins(who, act, second) == other.begins(who, act, second)

  if one.begins(who, act, second) { ignores_the_future(one, other, until, who, act, second) }
  if other.begins(who, act, second) { ignores_the_future(other, one, until, who, act, second) }
}

// So neither the photographer's next run nor a swap can alter a picture that has been taken.
pub proof fn keeps_picture(one: Scene, other: Scene, until: Int, second: Size) {
  require agree_before(one, other, until) and second <= until
  claim one.poses(second) == other.poses(second)
  claim if second < until { one.row(second) == other.row(second) }

  prove every who in 0..one.tempers.size { one.pose(who, second) == other.pose(who, second) } by {
    prove every act: Act {
      one.is_doing(who, act, second) == other.is_doing(who, act, second)
    } by {
      keeps_acts(one, other, until, who, act, second)
      keeps_acts(one, other, until, who, act, second - 1)
      keeps_acts(one, other, until, who, act, second - 2)
    }

    filter_same(
      Act.all,
      act => one.is_doing(who, act, second),
      act => other.is_doing(who, act, second),
    )
    prove one.acts(who, second) == other.acts(who, second)
  }
}
