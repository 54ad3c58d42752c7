// The next ten seconds, running down the page in a column under each relative.
import icons { Icon }
import ../rules/family { Family }
import ../rules/forecast { Forecast, Link, Mark }
import ../rules/pictures { Press, run_seconds, timer_seconds }
import ../rules/sitting { Sitting }
import ../rules/words { doing }
import ./chip { ActIcon }

// There's a row for the press, and one for each second after it.
const rows = timer_seconds + 1

// The share of a lane that its marks fill. The rest is for arrows.
const column_width = 0.68

// Until the button is pressed, this shows what would happen if it were pressed now.
pub view Chart(family: Family, sitting: Sitting, gap: Size, foresight: Size) {
  live press = sitting.current_press() else Press { second: sitting.now, gap }
  live row = sitting.row()
  live elapsed = sitting.now - @press.second
  live clear_until = max(foresight, @elapsed)
  live forecast = Forecast(sitting.scene, @press, @clear_until)

  <section class="chart" aria-label="The next ten seconds">
    <Rows elapsed={@elapsed} clear_until={@clear_until}/>
    <div class="lanes plot">
      <div
        class="run"
        style.left="{across(family, F64(gap) + 0.5)}%"
        style.height="{down(F64(run_seconds) + 0.5)}%"
      >
        <span role="img" aria-label="You land in {run_seconds} seconds">
          <Icon name={icons.footprints}/>
        </span>
      </div>
      // Each second slides the family's own fidgets up a row. The run's ripples stay where they
      // are.
      <div class="layer sliding" key={@press.second}>
        <Layer family={family} row={@row} forecast={@forecast} gap={gap} is_from_run={false}/>
      </div>
      <div class="layer from-run">
        <Layer family={family} row={@row} forecast={@forecast} gap={gap} is_from_run={true}/>
      </div>
    </div>
  </section>
}

view Rows(elapsed: Int, clear_until: Int) {
  <div class="rows" aria-hidden="true">
    for second in 0..rows {
      <div
        class="second"
        class.now={second == elapsed}
        class.fog={second > clear_until}
        class.click={second == timer_seconds}
      >
        <span>{second}</span>
        <span class="note">
          if second == timer_seconds {
            <Icon name={icons.camera}/><span>"click"</span>
          } else if second == elapsed {
            <span>"now"</span>
          } else if second == clear_until + 1 {
            <Icon name={icons.cloud_fog}/><span>"fog"</span>
          }
        </span>
      </div>
    }
  </div>
}

view Layer(family: Family, row: [Size], forecast: Forecast, gap: Size, is_from_run: Bool) {
  for mark in forecast.marks
      if mark.is_from_run == is_from_run and mark.end() > 0
      key (mark.who, mark.act, mark.second) {
    <Bar family={family} row={row} mark={mark}/>
  }
  <svg aria-hidden="true">
    <marker
      id="tip-{if is_from_run { "run" } else { "habit" }}"
      viewBox="0 0 8 8"
      refX="7"
      refY="4"
      markerWidth="4.5"
      markerHeight="4.5"
      orient="auto"
    >
      <path d="M0 0l8 4l-8 4z"/>
    </marker>
    for at, link in forecast.links if link.to.is_from_run == is_from_run key at {
      <Arrow family={family} row={row} link={link} gap={gap}/>
    }
  </svg>
}

view Bar(family: Family, row: [Size], mark: Mark) {
  live top = down(F64(max(mark.second, 0)))

  <div
    class="bar act-{mark.act.name}"
    role="img"
    aria-label="{family.name(mark.who)} is {doing(mark.act)} from {mark.second} to {mark.end() - 1}"
    style.left="{across(family, edge(row, mark, false))}%"
    style.width="{across(family, column_width / F64(mark.tracks))}%"
    style.top="{@top}%"
    style.height="{down(F64(min(mark.end(), rows))) - @top}%"
  >
    <div class="over-arrows">
      <span class="label" class.one-row={mark.end() == 1 or mark.second == timer_seconds}>
        <ActIcon act={mark.act}/><span class="word">{mark.act.word}</span>
      </span>
    </div>
  </div>
}

// An arrow goes from the first second of the cause to the first second of the reaction.
view Arrow(family: Family, row: [Size], link: Link, gap: Size) {
  live goes_right = if link.from is some(from) {
    column(row, from) < column(row, link.to)
  } else {
    gap <= column(row, link.to)
  }

  live start = if link.from is some(from) { edge(row, from, @goes_right) } else { F64(gap) + 0.5 }

  // A cause from before row 0 is above the chart. If a swap has since moved it away, an arrow from
  // up there would come into view in someone else's column, so it starts at the top edge.
  live top = match link.from {
    some(from) if (column(row, from) - column(row, link.to)).abs() > 1 => 0.0
    some(from) => F64(from.second) + 0.5
    none => F64(run_seconds) + 0.5
  }

  <line
    x1="{across(family, @start)}%"
    y1="{down(@top)}%"
    x2="{across(family, edge(row, link.to, not @goes_right))}%"
    y2="{down(F64(link.to.second) + 0.5)}%"
  />
}

fn column(row: [Size], mark: Mark) -> Size { row.find(mark.who) else panic("everyone has a place") }

// Where a mark's left or right edge is, in lanes.
fn edge(row: [Size], mark: Mark, is_right: Bool) -> F64 {
  track = mark.track + if is_right { 1 } else { 0 }
  F64(column(row, mark) + 1) + column_width * (F64(track) / F64(mark.tracks) - 0.5)
}

// These give a percentage of the plot.
fn across(family: Family, lanes: F64) -> F64 { lanes * 100.0 / F64(family.relatives.size + 1) }
fn down(seconds: F64) -> F64 { seconds * 100.0 / F64(rows) }
