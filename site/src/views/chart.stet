// The next ten seconds, running down the page in a column under each relative.
import icons { Icon }
import ../rules/family { Family }
import ../rules/forecast { Bar, Forecast, Link }
import ../rules/pictures { Press, run_seconds, timer_seconds }
import ../rules/sitting { Sitting }
import ../rules/words { doing }
import ./chip { ActIcon }

// There's a row for the press, and one for each second after it.
const rows = timer_seconds + 1

// The share of a lane that its bars fill. The rest is for arrows.
const column_width = 0.68

// Until the button is pressed, this shows what would happen if it were pressed now.
pub view Chart(family: Family, sitting: Sitting, gap: Size, foresight: Size) {
  live press = sitting.current_press() else Press { second: sitting.now, gap }
  live row = sitting.row()
  live elapsed = sitting.now - @press.second
  live clear_until = max(foresight, @elapsed)
  live forecast = Forecast(sitting.scene, @press, @clear_until)

  <section class="chart" aria-label="The next ten seconds">
    <Rows elapsed={@elapsed} clear_until={@clear_until}/>
    <div class="lanes plot">
      <div
        class="run"
        style.left="{across(family, F64(gap) + 0.5)}%"
        style.height="{down(F64(run_seconds) + 0.5)}%"
      >
        <span role="img" aria-label="You land in {run_seconds} seconds">
          <Icon name={icons.footprints}/>
        </span>
      </div>
      // Each second slides the family's own fidgets up a row. The run's ripples stay where they
      // are.
      <div class="layer sliding" key={@press.second}>
        <Layer family={family} row={@row} forecast={@forecast} gap={gap} is_from_run={false}/>
      </div>
      <div class="layer from-run">
        <Layer family={family} row={@row} forecast={@forecast} gap={gap} is_from_run={true}/>
      </div>
    </div>
  </section>
}

view Rows(elapsed: Int, clear_until: Int) {
  <div class="rows" aria-hidden="true">
    for second in 0..rows {
      <div
        class="second"
        class.now={second == elapsed}
        class.fog={second > clear_until}
        class.click={second == timer_seconds}
      >
        <span>{second}</span>
        <span class="note">
          if second == timer_seconds {
            <Icon name={icons.camera}/><span>"click"</span>
          } else if second == elapsed {
            <span>"now"</span>
          } else if second == clear_until + 1 {
            <Icon name={icons.cloud_fog}/><span>"fog"</span>
          }
        </span>
      </div>
    }
  </div>
}

view Layer(family: Family, row: [Size], forecast: Forecast, gap: Size, is_from_run: Bool) {
  for bar in forecast.bars
      if bar.is_from_run == is_from_run and bar.end() > 0
      key (bar.who, bar.act, bar.second) {
    <LabeledBar family={family} row={row} bar={bar}/>
  }
  <svg aria-hidden="true">
    <marker
      id="tip-{if is_from_run { "run" } else { "habit" }}"
      viewBox="0 0 8 8"
      refX="7"
      refY="4"
      markerWidth="4.5"
      markerHeight="4.5"
      orient="auto"
    >
      <path d="M0 0l8 4l-8 4z"/>
    </marker>
    for at, link in forecast.links if link.to.is_from_run == is_from_run key at {
      <Arrow family={family} row={row} link={link} gap={gap}/>
    }
  </svg>
}

view LabeledBar(family: Family, row: [Size], bar: Bar) {
  live top = down(F64(max(bar.second, 0)))

  <div
    class="bar act-{bar.act.name}"
    role="img"
    aria-label="{family.name(bar.who)} is {doing(bar.act)} from {bar.second} to {bar.end() - 1}"
    style.left="{across(family, edge(row, bar, false))}%"
    style.width="{across(family, column_width / F64(bar.tracks))}%"
    style.top="{@top}%"
    style.height="{down(F64(min(bar.end(), rows))) - @top}%"
  >
    <div class="over-arrows">
      <span class="label" class.one-row={bar.end() == 1 or bar.second == timer_seconds}>
        <ActIcon act={bar.act}/><span class="word">{bar.act.word}</span>
      </span>
    </div>
  </div>
}

// An arrow goes from the first second of the cause to the first second of the reaction.
view Arrow(family: Family, row: [Size], link: Link, gap: Size) {
  live goes_right = if link.from is some(from) {
    column(row, from) < column(row, link.to)
  } else {
    gap <= column(row, link.to)
  }

  live start = if link.from is some(from) { edge(row, from, @goes_right) } else { F64(gap) + 0.5 }

  // A cause from before row 0 is above the chart. If a swap has since moved it away, an arrow from
  // up there would come into view in someone else's column, so it starts at the top edge.
  live top = match link.from {
    some(from) if (column(row, from) - column(row, link.to)).abs() > 1 => 0.0
    some(from) => F64(from.second) + 0.5
    none => F64(run_seconds) + 0.5
  }

  <line
    x1="{across(family, @start)}%"
    y1="{down(@top)}%"
    x2="{across(family, edge(row, link.to, not @goes_right))}%"
    y2="{down(F64(link.to.second) + 0.5)}%"
  />
}

fn column(row: [Size], bar: Bar) -> Size { row.find(bar.who) else panic("everyone has a place") }

// Where a bar's left or right edge is, in lanes.
fn edge(row: [Size], bar: Bar, is_right: Bool) -> F64 {
  track = bar.track + if is_right { 1 } else { 0 }
  F64(column(row, bar) + 1) + column_width * (F64(track) / F64(bar.tracks) - 0.5)
}

// These give a percentage of the plot.
fn across(family: Family, lanes: F64) -> F64 { lanes * 100.0 / F64(family.relatives.size + 1) }
fn down(seconds: F64) -> F64 { seconds * 100.0 / F64(rows) }
