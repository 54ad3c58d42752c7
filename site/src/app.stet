import icons { Icon }
import router
import widgets/tooltips
import ./rules/family { Family }
import ./rules/occasions { FamilyNumber, Occasion, family_count }
import ./progress
import ./views/game { Game }
import ./views/star_row { StarRow }

// The address says which family is posing, so a link shares the puzzle.
view Home(occasion: Occasion = :garden, family: FamilyNumber = 1) at "/" {
  live posing = Family(occasion, family)

  fn meet_another_family() {
    other = (family + Random.below(family_count - 1)) % family_count + 1
    router.push("/?occasion={occasion.name}&family={other}")
  }

  <title>"Ten Seconds to Smile"</title>
  <div class="app light">
    <header class="masthead">
      <h1>"Ten Seconds to "<em>"Smile"</em></h1>
      <nav aria-label="Occasions">
        for choice in Occasion.all {
          <a href="/?occasion={choice.name}" aria-current={if choice == occasion { "page" }}>
            {choice.title}
            <StarRow stars={progress.best_stars(choice)}/>
          </a>
        }
      </nav>
      <div class="actions">
        <button
          class="ghost"
          data-tip="This is family {family} of {family_count}"
          on.click={meet_another_family()}
        >
          <Icon name={icons.shuffle}/>"New family"
        </button>
      </div>
    </header>
    <Game key={(occasion, family)} family={@posing}/>
    <tooltips.Tooltips/>
  </div>
}

view NotFound() at else {
  <title>"Ten Seconds to Smile"</title>
  <main class="flow narrow">
    <h1>"Nobody's posing here"</h1>
    <p><a href="/">"Go back to the family"</a></p>
  </main>
}
