// Playing with the keys.
import test_tabs { css, open_tab, wait }
import ./player { seconds_left, stage }

with test_tabs

test "a picture can be taken with the keys alone" {
  tab = open_tab("/")
  for key in ["right", "left", "left", "w"] { tab.press(key) }

  expect tab.is_checked("Between Waffles and Mimi") and tab.is_visible("Paused")
  tab.press("space")
  wait(2s)

  // None of these may do anything while the timer runs.
  for key in ["left", "w", "h", "p", "s"] { tab.press(key) }

  expect seconds_left(tab) == "8s" and tab.is_checked("Between Waffles and Mimi")
  wait(8100ms)
  expect stage(tab) == "Waffles is smiling. Mimi is laughing. Grandpa is making a face."
  tab.press("s")
  expect tab.is_visible("Start the timer") and tab.is_visible("Paused")
}

test "the keys work when nothing has the focus, and stop at the end of the row" {
  tab = open_tab("/?occasion=garden&family=1")
  tab.click(css("h1"))
  for _ in 0..5 { tab.press("left") }

  expect tab.is_checked("Left of Waffles")
}

test "an arrow key moves by one gap when a gap has the focus" {
  tab = open_tab("/")
  tab.click("Left of Waffles")
  tab.press("right")
  expect tab.is_checked("Between Waffles and Mimi")
}

test "Space alone plays a whole sitting" {
  set_time_limit(120s)
  tab = open_tab("/")
  for _ in 0..4 {
    tab.press("space")
    wait(10100ms)
    tab.press("space")
  }

  expect tab.count(css(".album .print")) == 4
}
