// The button that marks a picture as the favorite. It lies over the print's top corner.
import icons { Icon }

pub view Heart(frame: Size, favorite: Size?, on.heart: Size) {
  // A held key would flick the heart on and off.
  <button
    id="heart-{frame}"
    class="heart plain"
    aria-label="Favorite exposure {frame + 1}"
    aria-pressed={favorite == frame}
    on.click={on.heart(frame)}
    on.keydown.enter={if event.repeat { event.prevent_default() }}
  >
    <span><Icon name={icons.heart}/></span>
  </button>
}
