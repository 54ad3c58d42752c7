// A picture as it comes back from the lab, and the small portraits that stand for a relative.
import ../rules/acts { Pose }
import ../rules/family { Family }
import ../rules/pictures { Picture }
import ../rules/words { describe }
import ./backdrop { Backdrop }
import ./group { Figure, Group, drawing_width, gap_x, outfit_of }
import ./photographer { Photographer }
import ./wardrobe

// A print is drawn from the picture's own row and poses, which are the ones that it's judged on.
pub view Print(family: Family, picture: Picture) {
  live width = drawing_width(family)
  live height = max(320, @width * 2 / 5)

  <svg
    class="print"
    viewBox="0 {315 - @height} {@width} {@height}"
    role="img"
    aria-label={describe(family, picture.row, picture.poses)}
  >
    <Backdrop occasion={family.occasion} center_x={@width / 2}/>
    <Photographer occasion={family.occasion} x={gap_x(family, picture.press.gap)}/>
    <Group family={family} row={picture.row} poses={picture.poses}/>
  </svg>
}

pub view Portrait(family: Family, who: Size, pose: Pose) {
  live outfit = outfit_of(family, who)
  live build = wardrobe.build(@outfit.role)

  <svg class="portrait" viewBox="-48 -52 96 96" aria-hidden="true">
    <g transform="translate(0 {@build.head_height()}) scale({1.0 / @build.scale})">
      <Figure outfit={@outfit} pose={pose}/>
    </g>
  </svg>
}
