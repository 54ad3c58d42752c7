// Expressions, drawn around the middle of a head that's about 70 units across.
import ../rules/acts { Pose, look_of }

type EyeShape = open | shut | squeezed | merry | crossed | sideways | lowered | rolled

table eye_shape(pose: Pose) -> EyeShape {
  some(:snore) or some(:blink) => :shut
  some(:sneeze) or some(:wail) => :squeezed
  some(:laugh)                 => :merry
  some(:clown)                 => :crossed
  some(:shush) or some(:bark)  => :sideways
  some(:phone)                 => :lowered
  some(:sulk)                  => :rolled
  else                         => :open
}

// The eyes alone tell a fidget from a good face. Only the photographer bumps, and isn't judged.
claim every pose: Pose {
  pose == :bump or (eye_shape(pose) is :open | :merry) == (look_of(pose) != :spoiled)
}

table brows(pose: Pose) -> Str {
  some(:shush) or some(:sulk) or some(:bark)   => "M-22-19l15 6M22-19l-15 6"
  some(:wail) or some(:sneeze)                 => "M-22-12l14-7M22-12l-14-7"
  some(:smile) or some(:laugh) or some(:clown) => "M-21-17q7-6 14-2M21-17q-7-6-14-2"
  else                                         => "M-20-15q6-3 12-1M20-15q-6-3-12-1"
}

pub view Eyes(pose: Pose) {
  <path class="line brows" d={brows(pose)}/>
  match eye_shape(pose) {
    :shut => <path class="line" d="M-21-2q7 5 14 0M21-2q-7 5-14 0"/>
    :squeezed => <path class="line" d="M-21-7l12 5l-12 4M21-7l-12 5l12 4"/>
    :merry => <path class="line" d="M-21 0q7-11 14 0M21 0q-7-11-14 0"/>
    :open => {
      <path class="pupil" d="M-18.5-2a4.5 6 0 1 0 0-.1M9.5-2a4.5 6 0 1 0 0-.1"/>
      <path class="glint" d="M-12.5-4.5h0M15.5-4.5h0"/>
    }
    :crossed => <Glance left={(-10.5, -5.5)} right={(10.5, 0.0)}/>
    :sideways => <Glance left={(-11.0, -3.0)} right={(17.0, -3.0)}/>
    :lowered => {
      <Glance left={(-13.0, 1.0)} right={(13.0, 1.0)}/>
      <path class="lid" d="M-21-2a7 8 0 0 1 14 0zM7-2a7 8 0 0 1 14 0z"/>
    }
    :rolled => <Glance left={(-12.0, -7.0)} right={(16.0, -7.0)}/>
  }
}

// `left` and `right` are where the pupils are.
view Glance(left: (F64, F64), right: (F64, F64)) {
  <ellipse class="white" cx="-14" cy="-3" rx="7" ry="7.5"/>
  <ellipse class="white" cx="14" cy="-3" rx="7" ry="7.5"/>
  <circle class="pupil" cx={left.0} cy={left.1} r="4"/>
  <circle class="pupil" cx={right.0} cy={right.1} r="4"/>
}

pub view Mouth(pose: Pose) {
  match pose {
    some(:smile) => <path class="white" d="M-17 15q17 4 34 0q-3 14-17 14t-17-14z"/>
    some(:laugh) => {
      <path class="throat" d="M-17 13q17 3 34 0q-2 19-17 19t-17-19z"/>
      <path class="tongue" d="M-9 28q9-8 18 0q-9 6-18 0z"/>
      <path class="teeth" d="M-14 15q14 2 28 0l-1 4h-26z"/>
    }
    some(:wail) => {
      <path class="throat" d="M-16 30q0-19 16-19t16 19q-16 4-32 0z"/>
      <path class="tongue" d="M-9 30q9-9 18 0z"/>
    }
    some(:clown) => {
      <path class="tongue" d="M-8 20v9a8 8 0 0 0 16 0v-9"/>
      <path class="line" d="M-15 20q7-4 15 0t15-2M0 21v8"/>
    }
    some(:sneeze | :bump) => <ellipse class="throat" cy="23" rx="9" ry="8"/>
    some(:snore) => <ellipse class="throat" cx="2" cy="23" rx="5" ry="6"/>
    some(:shush) => <ellipse class="throat" cy="22" rx="8" ry="4"/>
    some(:sulk) => <path class="line" d="M-10 25q10-9 20 0"/>
    some(:blink) => <path class="line" d="M-9 22q4-4 9 0t9-1"/>
    some(:phone) => <path class="line" d="M-6 22h12"/>
    else => <path class="line" d="M-9 19q9 7 18 0"/>
  }
}

// Tears, sparkles and the like, which go on top of everything else.
pub view Flourish(pose: Pose) {
  match pose {
    some(:smile | :laugh) => {
      <path class="blush" d="M-31 10a7 5 0 1 0 0-.1M17 10a7 5 0 1 0 0-.1"/>
      <path
        class="sparkle"
        d="M-50-34l3 8l8 3l-8 3l-3 8l-3-8l-8-3l8-3zM49-16l2 6l6 2l-6 2l-2 6l-2-6l-6-2l6-2z"
      />
    }
    some(:wail) => <path
      class="water"
      d="M-24 0q-22-10-30 14q10-9 30-14zM24 0q22-10 30 14q-10-9-30-14zM-58 20q-6 9 0 10t0-10zM58 20q6 9 0 10t0-10z"
    />
    some(:sneeze) => <path class="spray" d="M14 22l26-6M15 27l30 3M12 32l22 12M-14 26l-24 2"/>
    some(:snore) => <circle class="water bubble" cx="15" cy="13" r="10"/>
    else => {}
  }
}
