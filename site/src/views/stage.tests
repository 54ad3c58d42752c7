import test_tabs { BrowserTab, css, open_tab, wait }
import ../player { open_paused, run_the_timer, wait_for }

with test_tabs

fn check_bubbles_are_apart(tab: BrowserTab, hidden: Size) {
  wait(1s)  // A new bubble takes a moment to grow.
  expect tab.count(css(".hidden-act")) >= hidden
  stage = tab.bounding_box(css(".stage"))
  bubbles = tab.bounding_boxes(css(".stage g.bubble"))
  for at, bubble in bubbles {
    expect bubble.y >= stage.y and not bubbles[..at].any(other => other.overlaps(bubble))
  }
}

test "a hidden act's bubble is clear of the main one, as over Jules in Snow Day 5" {
  set_time_limit(120s)
  tab = open_tab("/?occasion=winter&family=5")
  run_the_timer(tab)
  check_bubbles_are_apart(tab, 1)
}

test "bubbles stay apart and on the stage, with two hidden over Dad or three over Mom" {
  set_time_limit(120s)
  (family, seconds, hidden) = each((84, 0, 2), (183, 8, 3))
  tab = open_paused("/?occasion=winter&family={family}")
  wait_for(tab, seconds)
  for width in [1280, 360] {
    tab.resize(width, 800)
    check_bubbles_are_apart(tab, hidden)
  }
}

// Nobody is taller than Dad, and here he has two hidden acts as well.
test "the Paused badge is above every bubble, so it covers none whoever stands on the left" {
  set_time_limit(120s)
  tab = open_paused("/?occasion=winter&family=84")
  for (width, height) in [(320, 640), (360, 740), (740, 360), (1000, 740), (1280, 800)] {
    tab.resize(width, height)
    check_bubbles_are_apart(tab, 2)
    badge = tab.bounding_box(css(".paused"))
    expect tab.is_visible("Paused") and badge.y >= tab.bounding_box(css(".stage")).y
    for bubble in tab.bounding_boxes(css(".stage g.bubble")) {
      expect badge.y + badge.height <= bubble.y
    }
  }
}
