// Who stands where. A relative's number is the place that they had in the first row, counted from
// the left, and it stays theirs wherever they go.
import json { Json }

// From this second on, the two relatives beside this gap are in each other's places.
pub data Swap { second: Size, gap: Size } where gap > 0
pub Swap is Json

// Where a swap sends whoever was at this place, which is also where the newcomer there came from.
fn Swap.trade(self, place: Size) -> Size {
  if place == @gap { @gap - 1 } else if place == @gap - 1 { @gap } else { place }
}

pub fn place_of(swaps: [Swap], who: Size, second: Int) -> Size {
  claim every size: Size {
    if who < size and swaps.all(swap => swap.gap < size) { result < size }
  }

  decreases swaps.size

  last = swaps.last() else return who
  place = place_of(swaps[..swaps.size - 1], who, second)
  if last.second <= second { last.trade(place) } else { place }
}

pub fn who_at(swaps: [Swap], place: Size, second: Int) -> Size {
  claim every size: Size {
    if place < size and swaps.all(swap => swap.gap < size) { result < size }
  }

  decreases swaps.size

  last = swaps.last() else return place
  who_at(
    swaps[..swaps.size - 1],
    if last.second <= second { last.trade(place) } else { place },
    second,
  )
}

// No two share a place, and nobody is in two.
pub proof fn has_one_each(swaps: [Swap], who: Size, place: Size, second: Int) {
  claim (place_of(swaps, who, second) == place) == (who_at(swaps, place, second) == who)
  decreases swaps.size

  if swaps.last() is some(last) {
    before = if last.second <= second { last.trade(place) } else { place }
    has_one_each(swaps[..swaps.size - 1], who, before, second)
  }
}

// Nobody moves except in the second of a swap.
pub proof fn stands_still(swaps: [Swap], place: Size, from: Int, to: Int) {
  require every swap in swaps { (swap.second <= from) == (swap.second <= to) }
  claim who_at(swaps, place, from) == who_at(swaps, place, to)
  decreases swaps.size

  if swaps.last() is some(last) {
    before = if last.second <= from { last.trade(place) } else { place }
    stands_still(swaps[..swaps.size - 1], before, from, to)
  }
}
