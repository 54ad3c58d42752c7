// The passing of seconds, on the page.
import test_tabs { css, open_tab, wait }
import ./player { seconds_left, stage, wait_for }

with test_tabs

test "the timer takes ten whole seconds, even if it's pressed late in one" {
  tab = open_tab("/")
  wait(900ms)
  tab.click("Start the timer")
  wait(9900ms)
  expect seconds_left(tab) == "1s" and tab.is_visible("4 exposures left")
  wait(200ms)
  expect seconds_left(tab) == "0s" and tab.is_visible("3 exposures left")
}

test "the photographer lands after five seconds, and sets off the neighbors" {
  tab = open_tab("/")
  tab.click("Right of Grandpa")
  tab.click("Between Waffles and Mimi")
  tab.click("Start the timer")
  wait(4500ms)
  expect tab.count(css(".stage .photographer")) == 0 and tab.count(css(".runner")) == 1
  wait(1s)
  expect tab.count(css(".stage .photographer")) == 1 and tab.count(css(".runner")) == 0
  wait(2s)
  expect stage(tab) == "Waffles is sneezing. Mimi is laughing. Grandpa is posing nicely."
}

test "once the timer has started, nothing can move the photographer or hold it up" {
  tab = open_tab("/")
  tab.click("Pause")
  tab.double_click("Start the timer")
  expect tab.is_disabled("Left of Waffles")
    and tab.is_disabled("Wait 1 s")
    and tab.is_disabled("Resume")
  wait(10500ms)
  expect tab.is_visible("3 exposures left")
}

test "the family holds still while paused, and can be stepped along" {
  tab = open_tab("/")
  wait_for(tab, 2)
  wait(30500ms)
  expect stage(tab) == "Waffles is posing nicely. Mimi is making a face. Grandpa is posing nicely."
  tab.click("Resume")
  wait(1500ms)
  expect stage(tab) == "Waffles is posing nicely. Mimi is making a face. Grandpa is snoring."
}
