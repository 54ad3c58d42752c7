import ./rules/family { Family }
import ./rules/occasions { FamilyNumber, Occasion }
import ./sound { Speaker, WebAudio }
import ./views/game { Game }

with Speaker = WebAudio {}

// Back may bring up a page that the browser froze as it was left, with a sitting that has since
// been played on. So each return opens the family again, from what's kept.
var returns = 0

task count_returns {
  loop {
    await Window.wait_for(["pagehide"])
    await Window.wait_for(["pageshow"])
    @returns += 1
  }
}

// The address says which family is posing, so a link shares the puzzle.
view Home(occasion: Occasion = :garden, family: FamilyNumber = 1) at "/" {
  live posing = Family(occasion, family)

  <title>"Ten Seconds to Smile"</title>
  <Game key={(occasion, family, @returns)} family={@posing}/>
}

// Any other address leads to the first family.
view Elsewhere() at else {
  <title>"Ten Seconds to Smile"</title>
  <Game key={@returns} family={Family(:garden, 1)}/>
}
