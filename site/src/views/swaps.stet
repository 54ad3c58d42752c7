// A button under each two neighbors' cards. The cards keep these well apart from the gaps.
import icons { Icon }
import ../rules/family { Family }
import ../rules/sitting { Sitting }

pub view Swaps(family: Family, sitting: Sitting, on.swap: Size) {
  live row = sitting.row()

  <div class="lanes swaps" role="group" aria-label="Swap neighbors">
    <p aria-hidden="true">"Swap"</p>
    // A double tap or a held key would swap back, and waste both swaps. So as with the camera's
    // button, the two in their new order get a new button.
    for gap in 1..@row.size key (@row[gap - 1], @row[gap]) {
      (left, right) = (family.name(@row[gap - 1]), family.name(@row[gap]))
      <button
        id="swap-{gap}"
        class="plain"
        aria-label="Swap {left} and {right}"
        disabled={not sitting.can_swap(gap)}
        on.click={if event.click_count <= 1 { on.swap(gap) }}
        on.keydown.enter={if event.repeat { event.prevent_default() }}
      >
        <span>{left}</span><Icon name={icons.arrow_left_right}/><span>{right}</span>
      </button>
    }
    <p class="swaps-left" role="status">
      if sitting.phase == :aiming { "{sitting.swaps_left().with_noun("swap", "swaps")} left" }
    </p>
  </div>
}
