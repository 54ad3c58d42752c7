// An act's icon and word, in its color.
import icons { Icon }
import ../rules/acts { Act }

pub view Chip(act: Act) {
  <span class="chip act-{act.name}" data-tip={act.word}>
    <ActIcon act={act}/><span class="word">{act.word}</span>
  </span>
}

pub view ActIcon(act: Act) {
  <Icon name={icon(act)}/>
}

table icon(act: Act) -> icons.Drawing {
  :bump   => icons.footprints
  :sneeze => icons.wind
  :snore  => icons.moon
  :bark   => icons.dog
  :wail   => icons.droplets
  :shush  => icons.volume_x
  :clown  => icons.drama
  :laugh  => icons.laugh
  :blink  => icons.eye_closed
  :phone  => icons.smartphone
  :sulk   => icons.frown
  :smile  => icons.smile
}

// A narrow card has only the icon to tell one act from another.
expect Act.all.all(one => Act.all.all(other => one == other or icon(one) != icon(other)))
