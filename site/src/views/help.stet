// The rules, and the keys.
import widgets/dialog
import widgets/shortcuts
import ../keys { commands }
import ../rules/acts { Act }
import ./chip { Chip }

pub view Help(par: Size, on.close) {
  <dialog.Dialog class="help" aria-label="How to play" on.close={on.close()}>
    <h2 tabindex="-1" autofocus>"How to play"</h2>
    <p>
      "You have four exposures to catch everyone looking well, and certain pairs smiling together."
    </p>
    <ol>
      <li>
        <b>"Read the cards. "</b>
        "Everyone has a habit, and reacts to the relatives right next to them. "
        <span class="example"><Chip act={:bark}/>" 3s "<Chip act={:wail}/></span>
        " means that three seconds after a neighbor starts barking, they wail. They always will."
      </li>
      <li>
        <b>"Pick a gap. "</b>
        "You land in it five seconds after you press, with a "
        <Chip act={:bump}/>
        " for whoever is on either side."
      </li>
      <li>
        <b>"Choose your moment. "</b>
        "The chart shows what would happen if you pressed now, and row 10 is the picture. Habits show through the fog, but reactions that start there are for you to work out. Pause for as long as you like."
      </li>
      <li>
        <b>"Swap neighbors. "</b>
        "The buttons under the cards have two people change places. You get two swaps before each exposure, and each takes one second. Swapping back counts, and the row stays for the next picture. People notice an act if they're next to it as it begins, so a reaction that's been set off still comes. A hint never swaps. It plans for a family that has settled, so if it calls a request out of reach, the ripples just after a swap or a run may still allow it."
      </li>
      <li>
        <b>"Know a good face. "</b>
        <Chip act={:smile}/>
        " and "
        <Chip act={:laugh}/>
        " are smiles, and last three seconds. Anything else is a fidget, which lasts two and spoils even a smile. Someone who isn't fidgeting looks well. These are the fidgets:"
        // A narrow card shows only an act's icon, and its tooltip takes a mouse.
        <span class="fidgets">
          for act in Act.all if act.look == :spoiled and act != :bump { <Chip act={act}/> }
        </span>
      </li>
    </ol>
    <p>
      "You get a star for everyone looking well, a second for the pairs, and a third if it all fits in an album of {par} pictures and you took no hints. Swaps cost no star, and a three-star album that's shorter still gets an “Under par” ribbon."
    </p>
    <p>
      <b>"Fond of a picture? "</b>
      "Press its heart at any time to make it your one favorite, and again to clear it. The album picks it over other pictures if it can without getting longer, and otherwise shows it in a frame of its own. It never goes in the shoebox, and it changes no star."
    </p>
    <shortcuts.Sheet commands={commands}/>
    <footer><button class="primary" on.click={on.close()}>"Got it"</button></footer>
  </dialog.Dialog>
}
