// The five levels. `foresight` is how many seconds ahead the chart shows reactions, and `par` is
// the number of pictures that it takes to meet every request.
pub table Occasion | title: Str     | size: Size | pairs: Size | par: Size | foresight: Size {
  garden           | "Sunday Lunch" | 3          | 2           | 2         | 8
  birthday         | "Birthday"     | 4          | 2           | 2         | 8
  beach            | "Beach Day"    | 5          | 2           | 2         | 7
  wedding          | "Wedding"      | 6          | 3           | 3         | 6
  winter           | "Snow Day"     | 7          | 3           | 3         | 5
}

// The landing is always in the clear, and the picture's own row is always in the fog.
claim every occasion: Occasion { 5 <= occasion.foresight < 10 }

// Par leaves an exposure to spare.
claim every occasion: Occasion { 2 <= occasion.par <= 3 }

// Each occasion has one more relative than the one before, and is no easier in any other way.
claim every occasion: Occasion {
  if occasion.next() is some(next) {
    next.size == occasion.size + 1
      and next.foresight <= occasion.foresight
      and next.pairs >= occasion.pairs
      and next.par >= occasion.par
  }
}

pub const family_count = 999

pub type FamilyNumber = Int where 1 <= it <= family_count

// Counts on from a family, past `skipped` others, and goes round to 1 after the last.
pub fn family_after(number: FamilyNumber, skipped: Size) -> FamilyNumber {
  require skipped < family_count - 1
  claim result != number
  claim never panics

  (number + skipped) % family_count + 1
}

pub fn Occasion.next(self) -> Occasion? { Occasion.all.get(Int(self) + 1) }
