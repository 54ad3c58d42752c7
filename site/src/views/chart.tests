import test_tabs { BoundingBox, BrowserTab, css, open_tab, wait }
import ../player { open_saved, run_the_timer, saved }
import ../rules/scene { Scene }

with test_tabs

fn count_bars(tab: BrowserTab, who: Str) -> Size {
  tab.count(css(`.bar[aria-label^="` + who + `"]`))
}

test "the chart follows the gap, and the fog only lifts as the seconds pass" {
  tab = open_tab("/")
  expect count_bars(tab, "Grandpa is laughing from 6 to 8") == 1
    and count_bars(tab, "Waffles is sneezing") == 0
  tab.click("Left of Waffles")
  expect count_bars(tab, "Grandpa is laughing from 6 to 8") == 0
  expect count_bars(tab, "Waffles is sneezing from 7 to 8") == 1 and tab.count(css(".fog")) == 2
  tab.click("Start the timer")
  wait(9500ms)
  expect count_bars(tab, "Mimi is laughing") == 0 and tab.count(css(".fog")) == 1
  wait(1s)
  expect count_bars(tab, "Mimi is laughing from 10 to 12") == 1 and tab.count(css(".fog")) == 0
}

test "a bar is drawn in its relative's column, and in the rows of its seconds" {
  tab = open_tab("/")
  tab.click("Pause")
  wait(1s)
  bar = tab.bounding_box(css(`.bar[aria-label="Mimi is wailing from 8 to 9"]`))
  card = tab.bounding_box(css("article[aria-label=Mimi]"))
  row = tab.bounding_box(css(".second:nth-child(9)"))
  expect (bar.x + bar.width / 2.0 - card.x - card.width / 2.0).abs() < 1.0
  expect (bar.y - row.y).abs() < 1.0 and (bar.height - 2.0 * row.height).abs() < 1.0
}

test "an arrow joins each reaction to its cause" {
  tab = open_tab("/")

  // The only ripple of this run is Grandpa's laugh. It's 3.5 of 4 lanes across to the gap, and the
  // arrow drops from the middle of row 5 to the middle of row 6.
  ends = ["x1", "y1", "y2", "x2"].map(name => tab.attribute(css(".from-run line"), name) else "")
  expect ends[0] == "87.5%" and ends[1].starts_with("50") and ends[2].starts_with("59.09")

  // That laugh has the left half of his column, so its near edge is the middle of lane 3.
  expect ends[3].starts_with("75")
}

fn is_near(one: F64, other: F64) -> Bool { (one - other).abs() < 1.0 }

// Where things are on the screen.
data Layout { plot: BoundingBox, cards: List<BoundingBox> }

fn Layout.row_top(self, second: Int) -> F64 { @plot.y + F64(second) * @plot.height / 11.0 }
fn Layout.row_middle(self, second: Int) -> F64 { (@row_top(second) + @row_top(second + 1)) / 2.0 }

fn Layout.is_in_column(self, place: Size, x: F64) -> Bool {
  @cards[place].x <= x <= @cards[place].x + @cards[place].width
}

fn Layout.is_in_gap(self, gap: Size, x: F64) -> Bool {
  is_near(x, (@cards[gap - 1].x + @cards[gap - 1].width + @cards[gap].x) / 2.0)
}

// One end of an arrow, whose attributes are percentages of the plot.
fn Layout.point(self, tab: BrowserTab, line: Str, end: Int) -> (F64, F64) {
  shares = ["x", "y"].map(axis => {
    percent = tab.attribute(css(line), "{axis}{end}") else panic("no such end")
    (percent.replace("%", "").to_float() else panic("not a number")) / 100.0
  })

  (@plot.x + shares[0] * @plot.width, @plot.y + shares[1] * @plot.height)
}

fn bar_box(tab: BrowserTab, family: Family, bar: Bar) -> BoundingBox {
  tab.bounding_box(
    css(".bar[aria-label^='{family.name(bar.who)} is {doing(bar.act)} from {bar.second} ']")
  )
}

fn side(box: BoundingBox, is_right: Bool) -> F64 {
  if is_right { box.x + box.width } else { box.x }
}

test "on a crowded chart, each bar has its own place, and each arrow joins the right two" {
  set_time_limit(120s)
  (family, gap) = (Family(:winter, 1), 5)
  tab = open_tab("/?occasion=winter")
  tab.click("Wait 1 s")
  tab.click("Between Grandma and Lulu")
  run_the_timer(tab)
  chart = Forecast(Scene { tempers: family.tempers() }, Press { second: 37, gap }, 10)
  expect chart.bars.any(bar => bar.tracks > 1) and chart.links.any(link => link.from is none)
  expect chart.bars.any(bar => bar.second < 0 < bar.end())

  layout = Layout {
    plot: tab.bounding_box(css(".plot")),
    cards: tab.bounding_boxes(css(".traits")),
  }

  for second, row in tab.bounding_boxes(css(".second")) {
    expect is_near(row.y, layout.row_top(second))
  }

  expect is_near(tab.bounding_box(css(".second.now")).y, layout.row_top(10))
  expect layout.is_in_gap(gap, tab.bounding_box(css(".run")).x + 1.0)

  var boxes = List<BoundingBox>()
  for bar in chart.bars.filter(bar => bar.end() > 0) {
    box = bar_box(tab, family, bar)
    expect is_near(box.y, layout.row_top(max(bar.second, 0)))
    expect is_near(box.y + box.height, layout.row_top(min(bar.end(), 11)))
    expect layout.is_in_column(bar.who, box.x) and layout.is_in_column(bar.who, side(box, true))
    inside = BoundingBox {
      x: box.x + 1.0,
      y: box.y + 1.0,
      width: box.width - 2.0,
      height: box.height - 2.0,
    }

    expect not boxes.any(other => other.overlaps(inside))
    boxes.push(box)
  }

  for (layer, is_from_run) in [(".sliding", false), (".from-run", true)] {
    for at, link in chart.links.filter(link => link.to.is_from_run == is_from_run) {
      line = "{layer} line:nth-of-type({at + 1})"
      ((x1, y1), (x2, y2)) = (layout.point(tab, line, 1), layout.point(tab, line, 2))
      expect is_near(x2, side(bar_box(tab, family, link.to), x2 < x1))
      expect is_near(y2, layout.row_middle(link.to.second))
      if link.from is some(from) {
        expect layout.is_in_column(from.who, x1) and is_near(y1, layout.row_middle(from.second))
        expect from.end() <= 0 or is_near(x1, side(bar_box(tab, family, from), x1 < x2))
      } else {
        expect layout.is_in_gap(gap, x1) and is_near(y1, layout.row_middle(5))
      }
    }
  }
}

test "bars follow the row, and an arrow starts at its cause, though a swap has moved them apart" {
  // Waffles barked at 5 beside Mimi, who has now changed places with Grandpa.
  tab = open_saved("garden", 1, saved([], true, swaps: [(42, 2)]))
  tab.click("Between Waffles and Grandpa")
  wait(1s)
  expect tab.texts(css(".traits h2")) == ["Waffles", "Grandpa", "Mimi"]
  layout = Layout {
    plot: tab.bounding_box(css(".plot")),
    cards: tab.bounding_boxes(css(".traits")),
  }

  bark = tab.bounding_box(css(`.bar[aria-label="Waffles is barking from -1 to 0"]`))
  wail = tab.bounding_box(css(`.bar[aria-label="Mimi is wailing from 2 to 3"]`))
  expect layout.is_in_column(0, bark.x) and layout.is_in_column(2, wail.x)
  line = ".sliding line[y2^='22.7']"  // Only one arrow ends in row 2.
  ((x1, y1), (x2, y2)) = (layout.point(tab, line, 1), layout.point(tab, line, 2))
  expect is_near(x1, side(bark, true)) and is_near(y1, layout.row_top(0))
  expect is_near(x2, wail.x) and is_near(y2, layout.row_middle(2))
}

// `point_at` fails if anything lies over its target, and the arrows' drawing spans the whole chart.
test "the words and icons on the bars lie over the arrows" {
  set_time_limit(120s)
  tab = open_tab("/?occasion=winter&family=5")
  run_the_timer(tab)
  for control in ["Wind the film on", "Wait 1 s"] {
    expect tab.texts(css(".bar .word")).size > 10 and tab.count(css(".chart line")) > 5
    for layer in [".sliding", ".from-run"] {
      for place in 1..=tab.count(css("{layer} .bar")) {
        for part in [".word", "svg"] {
          target = css("{layer} .bar:nth-child({place}) {part}")
          if tab.is_visible(target) { tab.point_at(target, 5.0, 5.0) }
        }
      }
    }

    tab.click(control)
  }
}
