// The five levels. `foresight` is how many seconds ahead the chart shows reactions, and `par` is
// the number of pictures that it takes to meet every request.
pub table Occasion | title: Str     | size: Size | pairs: Size | par: Size | foresight: Size {
  garden           | "Sunday Lunch" | 3          | 2           | 2         | 8
  birthday         | "Birthday"     | 4          | 2           | 2         | 8
  beach            | "Beach Day"    | 5          | 2           | 2         | 7
  wedding          | "Wedding"      | 6          | 3           | 3         | 6
  winter           | "Snow Day"     | 7          | 3           | 3         | 5
}

pub const family_count = 999

pub type FamilyNumber = Int where 1 <= it <= family_count

pub fn Occasion.next(self) -> Occasion? { Occasion.all.get(Int(self) + 1) }
