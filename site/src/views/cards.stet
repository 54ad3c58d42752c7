// A card under each relative, with their habit and how they react to their neighbors.
import ../rules/family { Family, Relative }
import ./chip { Chip }

pub view Cards(family: Family, row: [Size]) {
  <div class="shelf">
    <div class="margin">
      <p>
        <b>"Read the cards."</b>
        " Each has a habit, and then reactions: what a neighbor does, the delay, and what follows."
      </p>
    </div>
    <div class="lanes cards">
      for who in row key who { <Card relative={family.relatives[who]}/> }
    </div>
    <div class="margin">
      <p>
        <b>"Yellow is a smile."</b>
        " Any other color is a fidget, and spoils the picture for whoever is doing it."
      </p>
    </div>
  </div>
}

view Card(relative: Relative) {
  live habit = relative.temper.habit

  <article class="traits" aria-label={relative.name}>
    <h2>{relative.name}</h2>
    <p class="habit">
      <Chip act={@habit.act}/><span><span class="every">" every "</span>"{@habit.period}s"</span>
    </p>
    <ul>
      for reaction in relative.temper.reactions key reaction.cause {
        <li>
          <Chip act={reaction.cause}/>
          <span class="delay">
            " {reaction.delay}"<span class="unit">"s "</span><span class="sr-only">"later, "</span>
          </span>
          <Chip act={reaction.act}/>
        </li>
      }
    </ul>
  </article>
}
