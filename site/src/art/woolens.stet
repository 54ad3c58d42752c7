// Clothes for the snow, drawn around the middle of the head. They keep clear of the face.
import ./wardrobe { Hair }

// This goes on before the head, so that an open mouth or a tongue lies over it.
pub view Scarf(wool: Literal) {
  <g class="scarf" fill={wool}>
    <path d="M-22 40l-3 30h15l3-30z"/>
    <path class="stripe" d="M-22 56h12M-22.6 63h12"/>
    <path d="M-25 24q-7 8-2 18q27 14 54 0q5-10-2-18z"/>
  </g>
}

// Hair that wouldn't fit under a hat gets earmuffs.
pub view Headwear(hair: Hair, wool: Literal) {
  if hair is :curls | :bun | :bunches | :cap {
    <g class="earmuffs" fill={wool}>
      <path class="band-edge" d="M-38-4q-2-39 38-39t38 39"/>
      <path class="band" stroke={wool} d="M-38-4q-2-39 38-39t38 39"/>
      <ellipse cx="-39" cy="3" rx="9" ry="13"/>
      <ellipse cx="39" cy="3" rx="9" ry="13"/>
    </g>
  } else {
    <Hat wool={wool}/>
  }
}

pub view Hat(wool: Literal) {
  <g class="hat">
    <circle class="fleece" cx="21" cy="-51" r="7"/>
    <path fill={wool} d="M-34-29q2-23 34-23t34 23q-34-8-68 0z"/>
    <path class="fleece" d="M-35-19q35-17 70 0q4-5 0-11q-35-17-70 0q-4 6 0 11z"/>
  </g>
}
