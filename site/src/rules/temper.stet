// How one relative behaves: a habit that runs by itself, and reactions to the neighbors.
import ./acts { Act }

// Every habit fits a whole number of times into this many seconds.
pub const cycle_seconds = 12

pub type Period = Int where it == 4 or it == 6 or it == 12
pub type Delay = Int where 1 <= it <= 3

claim every period: Period { cycle_seconds % period == 0 }

// The habit begins at second `first`, and every `period` seconds after that.
pub data Habit { act: Act, period: Period, first: Int } where act != :bump and 0 <= first < period

pub data Reaction { cause: Act, delay: Delay, act: Act }
  where cause.is_loud and Int(cause) < Int(act)

pub type Temper { pub readonly habit: Habit, pub readonly reactions: List<Reaction> }
  // Nobody has two ways to react to the same disturbance.
  claim every one in @reactions {
    every other in @reactions { one.cause != other.cause or one == other }
  }

pub fn Temper.new(habit: Habit) -> Temper { Temper { habit, reactions: [] } }

// Adds a reaction, unless there's already one to its cause.
pub fn Temper.learn(edit self, reaction: Reaction) {
  spec is_new = every known in old @reactions { known.cause != reaction.cause }
  claim @reactions == if is_new { old @reactions + [reaction] } else { old @reactions }
  claim @habit == old @habit

  if @reaction_to(reaction.cause) is none { @reactions.push(reaction) }
}

pub fn Temper.reaction_to(self, cause: Act) -> Reaction? {
  @reactions.first_where(reaction => reaction.cause == cause)
}

pub fn Habit.begins_at(self, second: Int) -> Bool { second.floor_mod(@period) == @first }

pub fn Temper.can_do(self, act: Act) -> Bool {
  @habit.act == act or @reactions.any(reaction => reaction.act == act)
}
