// Invents families. An occasion and a number always give the same one, so it can be shared.
import random { Rng }
import ./acts { Act }
import ./occasions { FamilyNumber, Occasion }
import ./pictures { Picture, Press, Request, is_met }
import ./planner { possible_pictures, shortest_plan }
import ./roles { Role }
import ./scene { Scene, settling_seconds }
import ./temper { Habit, Period, Reaction, Temper, cycle_seconds }

// This many fit on a relative's card.
const max_reactions = 3

// The drawings choose colors and hair by `looks`, which is just a random number.
pub data Relative { name: Text, role: Role, temper: Temper, looks: Size }

pub data Family {
  occasion: Occasion,
  number: FamilyNumber,
  relatives: List<Relative>,
  requests: List<Request>,
}

pub fn Family.name(self, who: Size) -> Str { @relatives[who].name }

pub fn Family.tempers(self) -> List<Temper> { @relatives.map(relative => relative.temper) }

// Tries families at random until one makes a good puzzle, which can be solved in exactly par.
pub fn Family.new(occasion: Occasion, number: FamilyNumber) -> Family {
  var rng = random.stream(number, Int(occasion))
  cast = choose_cast(edit rng, occasion)
  loop {
    tempers = choose_tempers(edit rng, cast)
    requests = choose_requests(edit rng, tempers, occasion) else continue
    var relatives = List<Relative>()
    for who, role in cast {
      name = pick(edit rng, roles.names(role))
      relatives.push(Relative { name, role, temper: tempers[who], looks: rng.below(1_000_000) })
    }

    return Family { occasion, number, relatives, requests }
  }
}

fn choose_cast(edit rng: Rng, occasion: Occasion) -> List<Role> {
  var cast: List<Role> = [:dog, :toddler, :grandpa]
  if occasion.size == cast.size { return cast }
  cast.append(rng.sample(Role.all.filter(role => not cast.has(role)), occasion.size - cast.size))
  rng.shuffle(edit cast)
  cast
}

// A reaction is always further down the table of acts than its cause. So by going down that table,
// we know all who can make a noise by the time that we choose who reacts to it.
fn choose_tempers(edit rng: Rng, cast: [Role]) -> List<Temper> {
  var tempers = List<Temper>()
  for role in cast { tempers.push(Temper(choose_habit(edit rng, role))) }

  for cause in Act.all {
    for who, role in cast {
      answers = roles.answers(role, cause)
      has_room = tempers[who].reactions.size < max_reactions
      if has_room
          and not answers.is_empty()
          and can_hear(tempers, who, cause)
          and rng.below(10) < 8 {
        tempers[who].learn(Reaction {
          cause,
          delay: rng.between(1, 3),
          act: pick(edit rng, answers),
        })
      }
    }
  }

  tempers
}

// Loud habits are rarer, since their ripples would otherwise fill every second.
fn choose_habit(edit rng: Rng, role: Role) -> Habit {
  act = pick(edit rng, roles.habits(role))
  periods: List<Period> = if act.is_loud { [6, 12, 12] } else { [4, 6, 6] }
  period = pick(edit rng, periods)
  Habit { act, period, first: rng.below(period) }
}

fn can_hear(tempers: [Temper], who: Size, cause: Act) -> Bool {
  cause == :bump
    or (who > 0 and tempers[who - 1].can_do(cause))
    or (who + 1 < tempers.size and tempers[who + 1].can_do(cause))
}

// Returns none if these tempers would make a dull puzzle, or one that can't be solved in par.
fn choose_requests(edit rng: Rng, tempers: [Temper], occasion: Occasion) -> List<Request>? {
  if tempers.any(temper => temper.reactions.size < 2) { return none }
  if tempers.count(temper => temper.can_do(:laugh) or temper.can_do(:smile)) < 3 { return none }
  undisturbed = undisturbed_pictures(tempers)
  if not everyone_gets_some_peace(undisturbed, tempers.size) { return none }
  choices = possible_pictures(tempers)
  pairs = all_pairs(tempers.size).filter(pair => is_fair_challenge(pair, choices))
  if pairs.size < occasion.pairs { return none }
  requests =
    rng.sample(pairs, occasion.pairs) + List.filled_by(tempers.size, who => Request.well(who))

  // The photographer's run has to matter.
  if requests.all(request => is_met(request, undisturbed)) { return none }
  plan = try shortest_plan(choices, requests)
  if plan.size == occasion.par { requests } else { none }
}

fn all_pairs(size: Size) -> List<Request> {
  var pairs = List<Request>()
  for other in 0..size {
    for one in 0..other { pairs.push(:together(one, other)) }
  }

  pairs
}

// There has to be more than one way to catch a pair, but luck should seldom do it.
fn is_fair_challenge(pair: Request, choices: [Picture]) -> Bool {
  2 <= choices.count(picture => picture.meets(pair)) <= choices.size / 6
}

// A picture for each second of the cycle, as if the photographer stayed behind the camera.
fn undisturbed_pictures(tempers: [Temper]) -> List<Picture> {
  scene = Scene { tempers }
  List.filled_by(cycle_seconds, wait => Picture(scene, Press {
    second: settling_seconds + wait,
    gap: 0,
  }))
}

// A family that fidgets more than half of the time is too hard to read.
fn everyone_gets_some_peace(pictures: [Picture], size: Size) -> Bool {
  for who in 0..size {
    if pictures.count(picture => picture.meets(:well(who))) * 2 < pictures.size { return false }
  }

  true
}

fn pick<T: Copy>(edit rng: Rng, items: [T]) -> T { items[rng.below(items.size)] }
