// The scenery of each occasion. It's centered on x = 0, and runs well past any drawing's edge.
import ../rules/occasions { Occasion }

pub view Backdrop(occasion: Occasion, center_x: Int) {
  <g transform="translate({center_x} 0)">
    match occasion {
      :garden => <Garden/>
      :birthday => <Birthday/>
      :beach => <Beach/>
      :wedding => <Wedding/>
      :winter => <Winter/>
    }
  </g>
}

// Fills everything from this height down.
view Band(top: Int, color: Literal) {
  <rect x="-1000" y={top} width="2000" height="700" fill={color}/>
}

view Cloud(x: Int, y: Int) {
  <path
    d="M{x} {y}a18 18 0 0 1 8-34a27 27 0 0 1 50-8a21 21 0 1 1 14 42z"
    fill="#fff"
    opacity=".85"
  />
}

view Tree(x: Int, leaves: Literal, fruit: Literal) {
  <g transform="translate({x} 240)">
    <path d="M-13 0l5-130h16l5 130z" fill="#a57a55"/>
    <path
      d="M-50-100a42 42 0 0 1-22-76a54 54 0 0 1 96-36a46 46 0 0 1 54 58a36 36 0 0 1-34 54z"
      fill={leaves}
    />
    <path
      class="dots"
      d="M-48-140h0M-12-190h0M34-168h0M4-128h0M52-128h0"
      stroke={fruit}
      stroke-width="13"
    />
  </g>
}

view Garden() {
  <Band top={-300} color="#cdeaf5"/>
  <Cloud x={-210} y={70}/><Cloud x={20} y={36}/><Cloud x={190} y={104}/>
  <path d="M-1000 190q250-90 500-20t500-10t500 0t500 10v200h-2000z" fill="#bfe0a8"/>
  <rect x="-1000" y="186" width="2000" height="9" fill="#eee3cf"/>
  for post in -22..=22 {
    <path d="M{post * 34 - 11} 240v-70l11-13l11 13v70z" fill="#fffaf0"/>
  }
  <Band top={232} color="#9ccf78"/>
  <Tree x={-385} leaves="#74b567" fruit="#e8654a"/><Tree x={400} leaves="#86bf6c" fruit="#f6c945"/>
  <path
    class="dots"
    d="M-440 282h0M-410 296h0M-335 266h0M330 292h0M372 268h0M440 288h0"
    stroke="#fff"
    stroke-width="8"
  />
}

const party_colors: List<Literal> = ["#f08a70", "#f7cf5e", "#7cc6bb", "#a79be0"]

view Bunting(colors: [Literal]) {
  for swag in -3..3 {
    <g transform="translate({swag * 280} 6)">
      <path d="M0 0q140 56 280 0" fill="none" stroke="#b79c82" stroke-width="2"/>
      for flag in 1..7 {
        <path
          transform="translate({flag * 40} {flag * (7 - flag) * 112 / 49}) rotate({(7 - 2 * flag) * 3})"
          d="M-14 0h28l-14 28z"
          fill={colors[flag % colors.size]}
        />
      }
    </g>
  }
}

view Birthday() {
  <Band top={-300} color="#fde5d4"/>
  for stripe in -12..=12 {
    <rect x={stripe * 64} y="-300" width="26" height="540" fill="#fbdac6"/>
  }
  <Bunting colors={party_colors}/>
  <Band top={222} color="#fffaf0"/>
  <Band top={236} color="#dfb384"/>
  <ellipse cy="284" rx="400" ry="36" fill="#a9d3cb"/>
  for at, color in party_colors key at {
    x = [-430, -385, 385, 432][at]
    y = [120, 90, 125, 86][at]
    <path
      d="M{x} {y}q-10 70 {if x < 0 { -405 - x } else { 405 - x }} {232 - y}"
      fill="none"
      stroke="#b79c82"
      stroke-width="2"
    />
    <ellipse cx={x} cy={y} rx="27" ry="33" fill={color}/>
    <rect
      x={x / 2 + (if x < 0 { -230 } else { 180 })}
      y={222 + at % 2 * 18}
      width="48"
      height="40"
      rx="4"
      fill={color}
    />
  }
}

view Beach() {
  <Band top={-300} color="#c4ebf7"/>
  <circle cx="290" cy="52" r="36" fill="#ffe58a"/>
  <Cloud x={-330} y={66}/><Cloud x={-30} y={44}/>
  <Band top={150} color="#6cc3d8"/>
  <path
    d="M-1000 178h2000M-960 198h2000"
    stroke="#b3e6ef"
    stroke-width="3"
    stroke-dasharray="44 96"
  />
  <path d="M-370 146v-44l28 44zM-374 146v-32l-18 32z" fill="#fff"/>
  <path d="M-398 149h62l-10 10h-42z" fill="#e8654a"/>
  <path
    d="M-1000 224q125-22 250 0t250 0t250 0t250 0t250 0t250 0t250 0t250 0v200h-2000z"
    fill="#f6e0ae"
    stroke="#fff"
    stroke-width="9"
  />
  <g transform="translate(410 262) rotate(8)">
    <path d="M0 0v-170" stroke="#a57a55" stroke-width="5"/>
    <path d="M-78-128a84 70 0 0 1 156 0z" fill="#f08a70"/>
    <path d="M-28-128q6-36 28-44q22 8 28 44z" fill="#fffaf0"/>
  </g>
}

view Wedding() {
  <Band top={-300} color="#fbe3e0"/>
  <path d="M-1000 170q250-70 500 0t500-20t500 10t500 0v200h-2000z" fill="#e2d3e8"/>
  <Band top={216} color="#b9d8a0"/>
  <path d="M-70 216h140l130 120h-400z" fill="#fff6ea"/>
  <Tree x={-470} leaves="#f6bfcd" fruit="#fff"/><Tree x={470} leaves="#f6bfcd" fruit="#fff"/>
  <g fill="none">
    <path d="M-210 230v-70a210 135 0 0 1 420 0v70" stroke="#9cc48a" stroke-width="24"/>
    <path
      class="dots"
      d="M-210 222v-62a210 135 0 0 1 420 0v70"
      stroke="#fff"
      stroke-width="21"
      stroke-dasharray="0 46"
    />
    <path
      class="dots"
      d="M-210 199v-39a210 135 0 0 1 420 0v70"
      stroke="#f29db4"
      stroke-width="17"
      stroke-dasharray="0 46"
    />
  </g>
}

view Winter() {
  <Band top={-300} color="#b9d0ea"/>
  <path
    d="M-1000 200l260-130l190 110l210-130l220 130l200-110l230 120l210-120l480 150v200h-2000z"
    fill="#dde8f6"
  />
  <Band top={222} color="#f7fafe"/>
  for x in [-590, -515, -345, -70, 215, 500, 575] {
    <g transform="translate({x} 232)">
      <path d="M-46-8l28-44h-16l22-38h-12l24-46l24 46h-12l22 38h-16l28 44z" fill="#7fae9f"/>
      <path d="M-14-109l14-27l14 27l-14 7z" fill="#fff"/>
    </g>
  }
  for flake in 0..60 {
    <circle
      cx={flake * 379 % 1400 - 700}
      cy={flake * flake * 37 % 300 - 70}
      r={2 + flake % 3}
      fill="#fff"
    />
  }
}
