import test_tabs { BrowserTab, css, open_tab, wait }

with test_tabs

fn bars(tab: BrowserTab, who: Str) -> Size { tab.count(css(`.bar[aria-label^="` + who + `"]`)) }

test "the cards give each habit and reaction" {
  tab = open_tab("/")
  expect tab.texts(css(".habit")) == ["Woof every 12s", "Bleh every 12s", "Snore every 12s"]
  expect tab.texts(css("[aria-label=Mimi] li"))
    == ["Bump 2s later, Haha", "Achoo 3s later, Haha", "Woof 3s later, Waah"]
}

test "the chart follows the gap, and the fog only lifts as the seconds pass" {
  tab = open_tab("/")
  expect bars(tab, "Grandpa is laughing from 6 to 8") == 1 and bars(tab, "Waffles is sneezing") == 0
  tab.click("Left of Waffles")
  expect bars(tab, "Grandpa is laughing from 6 to 8") == 0
  expect bars(tab, "Waffles is sneezing from 7 to 8") == 1 and tab.count(css(".fog")) == 2
  tab.click("Start the timer")
  wait(9500ms)
  expect bars(tab, "Mimi is laughing") == 0 and tab.count(css(".fog")) == 1
  wait(1s)
  expect bars(tab, "Mimi is laughing from 10 to 12") == 1 and tab.count(css(".fog")) == 0
}

test "a bar is drawn in its relative's column, and in the rows of its seconds" {
  tab = open_tab("/")
  tab.click("Pause")
  wait(1s)
  bar = tab.bounding_box(css(`.bar[aria-label="Mimi is wailing from 8 to 9"]`))
  card = tab.bounding_box(css("article[aria-label=Mimi]"))
  row = tab.bounding_box(css(".second:nth-child(9)"))
  expect (bar.x + bar.width / 2.0 - card.x - card.width / 2.0).abs() < 1.0
  expect (bar.y - row.y).abs() < 1.0 and (bar.height - 2.0 * row.height).abs() < 1.0
}

test "an arrow joins each reaction to its cause" {
  tab = open_tab("/")

  // The only ripple of this run is Grandpa's laugh. It's 3.5 of 4 lanes across to the gap, and the
  // arrow drops from the middle of row 5 to the middle of row 6.
  ends = ["x1", "y1", "y2", "x2"].map(name => tab.attribute(css(".from-run line"), name) else "")
  expect ends[0] == "87.5%" and ends[1].starts_with("50") and ends[2].starts_with("59.09")

  // That laugh has the left half of his column, so its near edge is the middle of lane 3.
  expect ends[3].starts_with("75")
}
