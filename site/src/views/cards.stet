// A card under each relative, with their habit and how they react to their neighbors.
import ../rules/family { Family, Relative }
import ./chip { Chip }

pub view Cards(family: Family) {
  <div class="lanes cards">
    for who, relative in family.relatives key who { <Card relative={relative}/> }
  </div>
}

view Card(relative: Relative) {
  live habit = relative.temper.habit

  <article class="traits" aria-label={relative.name}>
    <h2>{relative.name}</h2>
    <p class="habit">
      <Chip act={@habit.act}/><span><span class="every">" every "</span>"{@habit.period}s"</span>
    </p>
    <ul>
      for reaction in relative.temper.reactions key reaction.cause {
        <li>
          <Chip act={reaction.cause}/>
          <span class="delay">
            " {reaction.delay}"<span class="unit">"s "</span><span class="sr-only">"later, "</span>
          </span>
          <Chip act={reaction.act}/>
        </li>
      }
    </ul>
  </article>
}
