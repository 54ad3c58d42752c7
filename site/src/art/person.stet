// A person, standing on the origin. The parts are drawn around the middle of the head.
import ../rules/acts { Pose }
import ./face { Eyes, Flourish, Mouth }
import ./wardrobe { Build, Outfit }
import ./woolens { Headwear, Scarf }

// This is the arm on the right of the picture. The other is drawn in a mirror.
data Arm { elbow: (F64, F64), hand: (F64, F64) }

fn arm(pose: Pose, build: Build, is_right: Bool) -> Arm {
  match pose {
    some(:clown) => Arm { elbow: (66.0, 44.0), hand: (48.0, 0.0) }
    some(:wail) => Arm { elbow: (50.0, 62.0), hand: (48.0, 34.0) }
    some(:sneeze | :bump) => Arm { elbow: (44.0, 52.0), hand: (56.0, 66.0) }
    some(:laugh) => Arm { elbow: (56.0, 70.0), hand: (18.0, 30.0 + build.torso * 0.85) }
    some(:sulk) => Arm { elbow: (50.0, 82.0), hand: (-16.0, if is_right { 66.0 } else { 74.0 }) }
    some(:phone) => Arm { elbow: (46.0, 86.0), hand: (13.0, 62.0) }
    some(:shush) if is_right => Arm { elbow: (46.0, 84.0), hand: (4.0, 38.0) }
    some(:smile) if is_right => Arm { elbow: (56.0, 62.0), hand: (53.0, 26.0) }
    else => Arm {
      elbow: (build.girth + 12.0, 56.0),
      hand: (build.girth + 7.0, 36.0 + build.torso * 0.72),
    }
  }
}

pub view Person(outfit: Outfit, pose: Pose) {
  live build = wardrobe.build(outfit.role)

  <g
    style.--skin={outfit.skin}
    class.gloved={outfit.wool is not none}
    style.--hair={outfit.hair_color}
    style.--shirt={outfit.shirt}
    style.--trousers={outfit.trousers}
    transform="scale({@build.scale}) translate(0 {-@build.head_height()})"
  >
    <g class="head"><path class="hair" d={outfit.hair.back}/></g>
    <Body build={@build}/>
    if outfit.wool is some(wool) { <Overcoat build={@build}/><Scarf wool={wool}/> }
    <g class="head"><Head outfit={outfit} pose={pose}/></g>
    if pose == :phone {
      <rect class="phone" x="-11" y="40" width="22" height="32" rx="4"/>
    }
    <g transform="scale(-1 1)"><Sleeve arm={arm(pose, @build, false)}/></g>
    <Sleeve arm={arm(pose, @build, true)}/>
    if pose == :shush {
      <rect class="skin hand" x="-3" y="13" width="7" height="20" rx="3.5"/>
    }
    <Flourish pose={pose}/>
  </g>
}

view Body(build: Build) {
  live hip = 36.0 + build.torso
  live ground = build.head_height()

  <path
    class="trousers"
    d="M-23 {@hip - 6.0}V{@ground - 6.0}h19V{@hip + 6.0}h8V{@ground - 6.0}h19V{@hip - 6.0}z"
  />
  <path class="shoes" d="M-3 {@ground}v-9h-19q-11 1-11 9zM3 {@ground}v-9h19q11 1 11 9z"/>
  <path
    class="shirt"
    d="M-12 32q-15 2-16 18L{-build.girth} {@hip}q{build.girth} 8 {build.girth * 2.0} 0L28 50q-1-16-16-18z"
  />
  <path class="collar" d="M-14 33l5 14l9-8l9 8l5-14z"/>
}

// Turns the shirt into a buttoned coat, and the shoes into boots.
view Overcoat(build: Build) {
  live hip = 36.0 + build.torso
  live ground = build.head_height()

  <path class="shoes" d="M-3 {@ground}v-14h-21v6q-9 1-9 8zM3 {@ground}v-14h21v6q9 1 9 8z"/>
  <path class="fleece" d="M-25 {@ground - 17.0}h23v6h-23zM2 {@ground - 17.0}h23v6h-23z"/>
  <path class="fine" d="M0 44V{@hip}"/>
  for button in 1..=2 {
    <circle class="fleece" cx="7" cy={46.0 + (@hip - 50.0) * F64(button) / 3.0} r="2.8"/>
  }
  <path
    class="fleece"
    d="M{-build.girth} {@hip - 6.0}q{build.girth} 8 {build.girth * 2.0} 0q5 4 0 9q{-build.girth} 8 {-build.girth * 2.0} 0q-5-5 0-9z"
  />
}

view Sleeve(arm: Arm) {
  live line = "M25 48Q{arm.elbow.0} {arm.elbow.1} {arm.hand.0} {arm.hand.1}"

  <path class="sleeve-edge" d={@line}/>
  <path class="sleeve" d={@line}/>
  <circle class="skin hand" cx={arm.hand.0} cy={arm.hand.1} r="8"/>
}

view Head(outfit: Outfit, pose: Pose) {
  <circle class="skin" cx="-35" cy="4" r="7"/>
  <circle class="skin" cx="35" cy="4" r="7"/>
  <ellipse class="skin" rx="35" ry="36"/>
  <path class="hair" d={outfit.hair.front}/>
  if outfit.wool is some(wool) { <Headwear hair={outfit.hair} wool={wool}/> }
  <Eyes pose={pose}/>
  <Mouth pose={pose}/>
  if outfit.role is :grandpa | :uncle {
    <path class="hair fine" d="M0 10q-13-3-19 7q12 2 19-3q7 5 19 3q-6-10-19-7z"/>
  }
  <path class="skin fine" class.sore={pose == :sneeze} d="M-4 5q-3 6 4 6t4-6"/>
  if outfit.role is :grandpa | :grandma {
    <path class="glasses" d="M-3-3a11 11 0 1 0 0 .1h6a11 11 0 1 0 0-.1M-25-4l-9-2M25-4l9-2"/>
  }
}
