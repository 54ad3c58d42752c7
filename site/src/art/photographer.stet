// The player: seen from behind while running, and from the front after landing.
import ../rules/acts { Act }
import ../rules/occasions { Occasion }
import ./group { Figure, ground_y }
import ./wardrobe { Outfit, is_cold }
import ./woolens { Headwear, Scarf }

const everyday = Outfit {
  role: :teen,
  hair: :cap,
  skin: "#dca578",
  hair_color: "#c8402a",
  shirt: "#fffaf0",
  trousers: "#3d5a80",
}

fn outfit_for(occasion: Occasion) -> Outfit {
  if is_cold(occasion) {
    Outfit { ..everyday, shirt: "#d9c7a3", wool: "#3d5a80" }
  } else {
    everyday
  }
}

// The photographer squeezes in a step behind the others, so as not to hide a face.
const landed_scale = 0.86
const landed_y = F64(ground_y) - 8.0

// How much of the run is done after each second. Things move fastest close to the lens.
const progress = [0.0, 0.42, 0.64, 0.8, 0.92, 1.0]

pub view Photographer(occasion: Occasion, x: Int, is_bumping: Bool = false) {
  <g class="photographer" transform="translate({x} {landed_y}) scale({landed_scale})">
    <Figure outfit={outfit_for(occasion)} pose={if is_bumping { some(Act.bump) } else { none }}/>
  </g>
}

pub view Runner(occasion: Occasion, from_x: Int, to_x: Int, seconds: Int) {
  live outfit = outfit_for(occasion)
  live to_go = 1.0 - progress[seconds]
  live x = F64(to_x) + F64(from_x - to_x) * @to_go

  <g
    class="runner"
    style.translate="{@x}px {landed_y + 560.0 * @to_go}px"
    style.scale={landed_scale + 1.5 * @to_go}
  >
    <g class="stride" class.running={seconds > 0}>
      <path class="leg" d="M-22-70h19v70h-22z"/>
      <path class="leg other" d="M22-70h-19v70h22z"/>
      <path class="arm" fill={@outfit.shirt} d="M-20-124q-26 4-32 36l13 5q6-20 19-22z"/>
      <path class="arm other" fill={@outfit.shirt} d="M20-124q26 4 32 36l-13 5q-6-20-19-22z"/>
      <path fill={@outfit.shirt} d="M-12-130q-15 2-16 18v50q28 8 56 0v-50q-1-16-16-18z"/>
      if @outfit.wool is some(wool) { <g transform="translate(0 -161)"><Scarf wool={wool}/></g> }
      <path fill={@outfit.skin} d="M-34-164a7 7 0 1 0 2 12M34-164a7 7 0 1 1-2 12"/>
      <circle fill="#6b4226" cy="-161" r="34"/>
      <path fill={@outfit.hair_color} d="M-35-166q0-36 35-36t35 36h-25q-10-18-20 0z"/>
      if @outfit.wool is some(wool) {
        <g transform="translate(0 -161)"><Headwear hair={@outfit.hair} wool={wool}/></g>
      }
    </g>
  </g>
}
