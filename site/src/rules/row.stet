// Who stands where. A relative's number is the place that they had in the first row, counted from
// the left, and it stays theirs wherever they go.
import json { Json }

// From this second on, the two relatives beside this gap are in each other's places.
pub data Swap { second: Size, gap: Size } where gap > 0
pub Swap is Json

// Where a swap sends whoever was at this place, which is also where the newcomer there came from.
fn Swap.trade(self, place: Size) -> Size {
  if place == @gap { @gap - 1 } else if place == @gap - 1 { @gap } else { place }
}

pub fn place_of(swaps: [Swap], who: Size, second: Int) -> Size {
  decreases swaps.size

  last = swaps.last() else return who
  place = place_of(swaps[..swaps.size - 1], who, second)
  if last.second <= second { last.trade(place) } else { place }
}

pub fn who_at(swaps: [Swap], place: Size, second: Int) -> Size {
  decreases swaps.size

  last = swaps.last() else return place
  who_at(
    swaps[..swaps.size - 1],
    if last.second <= second { last.trade(place) } else { place },
    second,
  )
}
