// One sitting, with the clock that drives it.
import ../rules/family { Family }
import ../rules/sitting { Sitting }
import ./stage { Stage }

pub view Game(family: Family) {
  var sitting = Sitting(family.tempers(), family.requests)

  task run_clock {
    loop {
      await sleep(1s)
      @sitting.tick()
    }
  }

  <main class="game" style.--lanes={family.relatives.size + 1}>
    <section class="board" aria-label="The family">
      <Stage family={family} sitting={@sitting}/>
    </section>
  </main>
}
