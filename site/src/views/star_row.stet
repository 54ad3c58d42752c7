import icons { Icon }
import ../rules/stars { Stars }

pub view StarRow(stars: Stars) {
  <span class="stars" role="img" aria-label="{stars} of 3 stars">
    for star in 0..3 {
      <Icon name={icons.star} class={if star < stars { "won" } else { "missing" }}/>
    }
  </span>
}
