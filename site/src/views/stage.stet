// The view through the lens.
import ../art/group { Group, frame_height, frame_width, ground_y, relative_x }
import ../art/wardrobe
import ../rules/acts { Act, Pose }
import ../rules/family { Family }
import ../rules/sitting { Sitting }
import ../rules/words { describe }

pub view Stage(family: Family, sitting: Sitting) {
  live poses = sitting.scene.poses(sitting.now)

  <div class="stage">
    <svg
      class="lanes"
      viewBox="0 0 {frame_width(family)} {frame_height}"
      role="img"
      aria-label={describe(family, @poses)}
    >
      <Group family={family} poses={@poses}/>
      for who, relative in family.relatives key who {
        build = wardrobe.build(relative.role)
        top = F64(ground_y) - build.scale * (build.head_height() + 66.0)
        for at, act in sitting.scene.acts(who, sitting.now) key act {
          <Bubble act={act} x={relative_x(who)} y={top - 25.0 * F64(at)}/>
        }
      }
    </svg>
  </div>
}

view Bubble(act: Act, x: Int, y: F64) {
  <g transform="translate({x} {y})">
    <g class="bubble act-{act.name}">
      <path d="M-26-13h52a13 13 0 0 1 0 26h-20l-6 7l-6-7h-20a13 13 0 0 1 0-26z"/>
      <text y="5.5">"{act.word}{if act.is_loud { "!" } else { "" }}"</text>
    </g>
  </g>
}
