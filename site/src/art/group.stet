// The family in a row. Each relative has a lane, and there's half a lane to spare at each end.
import ../rules/acts { Pose }
import ../rules/family { Family }
import ./dog { Dog }
import ./person { Person }
import ./wardrobe { Outfit }

pub const ground_y = 286
pub const drawing_height = 306

// A small family spreads out, which gives their cards and columns more room.
fn lane_width(family: Family) -> Int {
  if family.relatives.size <= 4 { 170 } else { 140 }
}

pub fn drawing_width(family: Family) -> Int { lane_width(family) * (family.relatives.size + 1) }
pub fn relative_x(family: Family, place: Size) -> Int { lane_width(family) * (place + 1) }
pub fn gap_x(family: Family, gap: Size) -> Int { relative_x(family, gap) - lane_width(family) / 2 }

// No two relatives have the same shirt, and each family starts at a different one from the last.
pub fn outfit_of(family: Family, who: Size) -> Outfit {
  relative = family.relatives[who]
  Outfit(relative.role, relative.looks, family.number + who, family.occasion)
}

pub view Group(family: Family, row: [Size], poses: [Pose]) {
  for place, who in row key who {
    <g transform="translate({relative_x(family, place)} {ground_y})">
      <ellipse class="shadow" rx="48" ry="8"/>
      <Figure outfit={outfit_of(family, who)} pose={poses[who]}/>
    </g>
  }
}

pub view Figure(outfit: Outfit, pose: Pose) {
  <g class="figure pose-{pose?.name else "still"}">
    if outfit.role == :dog {
      <Dog outfit={outfit} pose={pose}/>
    } else {
      <Person outfit={outfit} pose={pose}/>
    }
  </g>
}
