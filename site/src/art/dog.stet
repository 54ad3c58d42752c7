// The dog, sitting on the origin. As with a person, the parts are drawn around the head.
import ../rules/acts { Pose, look_of }
import ./face { Eyes, Flourish }
import ./wardrobe { Outfit }
import ./woolens { Hat, Scarf }

pub view Dog(outfit: Outfit, pose: Pose) {
  live build = wardrobe.build(:dog)

  <g
    style.--skin={outfit.skin}
    transform="scale({@build.scale}) translate(0 {-@build.head_height()})"
  >
    <path
      class="patch tail"
      class.wagging={look_of(pose) == :smiling}
      d="M30 70q30 0 26-36q-10 22-28 22z"
    />
    <path class="coat" d="M-22 24q-8 18-8 28q-12 12-6 28h72q6-16-6-28q0-10-8-28z"/>
    <path class="pale" d="M-20 52v20q-6 8 2 8h14v-26M20 52v20q6 8-2 8h-14v-26"/>
    if outfit.wool is some(wool) {
      <path fill={outfit.shirt} d="M-22 24q-9 18-9 34q31 10 62 0q0-16-9-34z"/>
      <g transform="scale(.92)"><Scarf wool={wool}/></g>
    } else {
      <path fill={outfit.shirt} d="M-25 26l25 28l25-28z"/>
    }
    <g class="head">
      <ellipse class="coat" rx="34" ry="32"/>
      <path
        class="patch"
        class.perked={pose is some(:bark | :sneeze)}
        d="M-18-29q-26-8-32 34q2 14 14 8q6-22 18-42z"
      />
      <g transform="scale(-1 1)">
        <path
          class="patch"
          class.perked={pose is some(:bark | :sneeze)}
          d="M-18-29q-26-8-32 34q2 14 14 8q6-22 18-42z"
        />
      </g>
      if outfit.wool is some(wool) {
        <g transform="translate(0 -14) scale(.6)"><Hat wool={wool}/></g>
      }
      <g transform="translate(0 -5) scale(.92)"><Eyes pose={pose}/></g>
      <Muzzle pose={pose}/>
    </g>
    <Flourish pose={pose}/>
  </g>
}

view Muzzle(pose: Pose) {
  match pose {
    some(:bark | :sneeze) => {
      <ellipse class="throat" cy="25" rx="15" ry="17"/>
      <path class="pale fang" d="M-10 36l3-8l4 11zM10 36l-3-8l-4 11z"/>
    }
    some(:smile) => {
      <path class="throat" d="M-19 14q2 18 19 18t19-18z"/>
      <path class="tongue" d="M-8 22v13a8 8 0 0 0 16 0v-13zM0 24v11"/>
    }
    else => <path class="pale" d="M-12 20q12 16 24 0z"/>
  }
  <path class="pale" d="M0 2q-18 0-19 13q2 13 19 4q17 9 19-4q-1-13-19-13zM0 12v7"/>
  <ellipse class="nose" cy="8" rx="7" ry="4.5"/>
}
