import ./rules/family { Family }
import ./rules/occasions { FamilyNumber, Occasion }
import ./sound { Speaker, WebAudio }
import ./views/game { Game }

with Speaker = WebAudio {}

// The address says which family is posing, so a link shares the puzzle.
view Home(occasion: Occasion = :garden, family: FamilyNumber = 1) at "/" {
  live posing = Family(occasion, family)

  <title>"Ten Seconds to Smile"</title>
  <Game key={(occasion, family)} family={@posing}/>
}

// Any other address leads to the first family.
view Elsewhere() at else {
  <title>"Ten Seconds to Smile"</title>
  <Game family={Family(:garden, 1)}/>
}
