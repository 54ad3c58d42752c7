// The view through the lens.
import icons { Icon }
import ../art/backdrop { Backdrop }
import ../art/group { Group, drawing_height, drawing_width, gap_x, ground_y, relative_x }
import ../art/wardrobe
import ../rules/acts { Act, Pose }
import ../rules/family { Family }
import ../rules/sitting { Sitting }
import ../rules/words { describe, gap_name }
import ../rules/pictures { run_seconds }
import ../art/photographer { Photographer, Runner }

pub view Stage(family: Family, sitting: Sitting, is_moving: Bool, gap: Size, on.pick: Size) {
  live row = sitting.row()
  live poses = sitting.scene.poses(sitting.now)
  live press = sitting.current_press()
  live elapsed = if @press is some(press) { sitting.now - press.second } else { 0 }

  <div class="stage" class.moving={is_moving}>
    <svg
      class="lanes"
      viewBox="0 0 {drawing_width(family)} {drawing_height}"
      role="img"
      aria-label={describe(family, @row, @poses)}
    >
      <Backdrop occasion={family.occasion} center_x={drawing_width(family) / 2}/>
      if @elapsed >= run_seconds {
        <Photographer
          occasion={family.occasion}
          x={gap_x(family, gap)}
          is_bumping={@elapsed == run_seconds}
        />
      }
      <Group family={family} row={@row} poses={@poses}/>
      for place, who in @row key who {
        build = wardrobe.build(family.relatives[who].role)
        top = F64(ground_y) - build.scale * (build.head_height() + 70.0)
        <g transform="translate({relative_x(family, place)} {top})">
          <Bubbles pose={@poses[who]} acts={sitting.scene.acts(who, sitting.now)}/>
        </g>
      }
      if @elapsed < run_seconds {
        // A transition takes a second to get the runner there, so this is the next second's place.
        <Runner
          occasion={family.occasion}
          from_x={drawing_width(family) / 2}
          to_x={gap_x(family, gap)}
          seconds={if @press is none { 0 } else { @elapsed + 1 }}
        />
      }
    </svg>
    <Gaps
      family={family}
      row={@row}
      is_open={sitting.phase == :aiming}
      gap={gap}
      on.pick={on.pick(value)}
    />
    if sitting.phase == :aiming and not is_moving {
      <p class="paused"><Icon name={icons.pause}/>"Paused"</p>
    }
    if sitting.phase == :reviewing { <div class="flash"></div><div class="border"></div> }
  </div>
}

// Each choice is as tall as the stage, so a click anywhere picks the nearest gap. One that gets the
// focus without a click is picked too, so that the focus is never on any other.
view Gaps(family: Family, row: [Size], is_open: Bool, gap: Size, on.pick: Size) {
  <fieldset class="lanes gaps" aria-label="Where to run" disabled={not is_open}>
    for choice in 0..=family.relatives.size {
      <label>
        <input
          id="gap-{choice}"
          type="radio"
          name="gap"
          aria-label={gap_name(family, row, choice)}
          checked={gap == choice}
          on.change={on.pick(choice)}
          on.focus={on.pick(choice)}
        />
        <span class="you"><Icon name={icons.footprints}/><b>"You"</b></span>
      </label>
    }
  </fieldset>
}

// The pose gets a full bubble. Any acts that it hides get small ones, in a line above it. There can
// be three of those, which have to shrink to stay in the lane.
view Bubbles(pose: Pose, acts: [Act]) {
  live hidden = acts.filter(other => other != pose)
  live scale = if @hidden.size < 3 { 0.66 } else { 0.55 }

  if pose is some(act) { <Bubble key={act} act={act} has_tail={true}/> }
  for at, act in @hidden key act {
    <g
      class="hidden-act"
      transform="translate(0 -25) scale({@scale}) translate({42 * (2 * at + 1 - @hidden.size)} 0)"
    >
      <Bubble act={act} has_tail={false}/>
    </g>
  }
}

view Bubble(act: Act, has_tail: Bool) {
  live bottom = if has_tail { "h-20l-6 7l-6-7h-20" } else { "h-52" }

  <g class="bubble act-{act.name}">
    <path d="M-26-13h52a13 13 0 0 1 0 26{@bottom}a13 13 0 0 1 0-26z"/>
    <text y="5.5">"{act.word}{if act.is_loud { "!" } else { "" }}"</text>
  </g>
}
