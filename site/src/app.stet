import ./rules/family { Family }
import ./views/game { Game }

view Page() {
  live family = Family(:garden, 1)

  <div class="app light">
    <header class="masthead"><h1>"Ten Seconds to Smile"</h1></header>
    <Game family={@family}/>
  </div>
}
