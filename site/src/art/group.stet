// The family in a row. Each relative has a lane, and there's half a lane to spare at each end.
import ../rules/acts { Pose }
import ../rules/family { Family }
import ./dog { Dog }
import ./person { Person }
import ./wardrobe { Outfit }

pub const lane_width = 140
pub const ground_y = 286
pub const frame_height = 310

pub fn frame_width(family: Family) -> Int { lane_width * (family.relatives.size + 1) }
pub fn relative_x(who: Size) -> Int { lane_width * (who + 1) }
pub fn gap_x(gap: Size) -> Int { relative_x(gap) - lane_width / 2 }

pub fn outfit_of(family: Family, who: Size) -> Outfit {
  relative = family.relatives[who]
  Outfit(relative.role, relative.looks, family.number + who)
}

pub view Group(family: Family, poses: [Pose]) {
  for who, pose in poses key who {
    <g transform="translate({relative_x(who)} {ground_y})">
      <ellipse class="shadow" rx="48" ry="8"/>
      <Figure outfit={outfit_of(family, who)} pose={pose}/>
    </g>
  }
}

pub view Figure(outfit: Outfit, pose: Pose) {
  <g class="figure pose-{pose?.name else "still"}">
    if outfit.role == :dog {
      <Dog outfit={outfit} pose={pose}/>
    } else {
      <Person outfit={outfit} pose={pose}/>
    }
  </g>
}
