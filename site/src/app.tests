// These tests play the first family, and their answers were worked out by hand from its cards.
//
//     Waffles  Woof at 5 of 12   Bump +2 Achoo   Bleh +3 Smile   Haha +2 Smile
//     Mimi     Bleh at 2 of 12   Bump +2 Haha    Achoo +3 Haha   Woof +3 Waah
//     Grandpa  Snore at 3 of 12  Bump +1 Haha    Waah +3 Bleh    Bleh +2 Haha
import test_tabs { BrowserTab, css, open_tab, wait }

with test_tabs

fn stage(tab: BrowserTab) -> Text { tab.attribute(css(".stage > svg"), "aria-label") else "" }

test "the dog sets off the toddler, who sets off Grandpa" {
  tab = open_tab("/")
  wait(5500ms)
  expect stage(tab) == "Waffles is barking. Mimi is posing nicely. Grandpa is laughing."
  expect tab.texts(css(".stage .bubble")) == ["Woof!", "Smile", "Haha!"]
  wait(3s)
  expect stage(tab) == "Waffles is posing nicely. Mimi is wailing. Grandpa is posing nicely."
  wait(3s)
  expect stage(tab) == "Waffles is posing nicely. Mimi is posing nicely. Grandpa is making a face."
}

fn seconds_left(tab: BrowserTab) -> Text { tab.texts(css(".seconds")).join("") }

test "the timer takes ten whole seconds, even if it's pressed late in one" {
  tab = open_tab("/")
  wait(900ms)
  tab.click("Start the timer")
  wait(9900ms)
  expect seconds_left(tab) == "1s" and tab.is_visible("4 exposures left")
  wait(200ms)
  expect seconds_left(tab) == "0s" and tab.is_visible("3 exposures left")
}

test "the photographer lands after five seconds, and sets off the neighbors" {
  tab = open_tab("/")
  tab.click("Right of Grandpa")
  tab.click("Between Waffles and Mimi")
  tab.click("Start the timer")
  wait(4500ms)
  expect tab.count(css(".stage .photographer")) == 0 and tab.count(css(".runner")) == 1
  wait(1s)
  expect tab.count(css(".stage .photographer")) == 1 and tab.count(css(".runner")) == 0
  wait(2s)
  expect stage(tab) == "Waffles is sneezing. Mimi is laughing. Grandpa is posing nicely."
}

test "once the timer has started, nothing can move the photographer or hold it up" {
  tab = open_tab("/")
  tab.click("Pause")
  tab.double_click("Start the timer")
  expect tab.is_disabled("Left of Waffles")
    and tab.is_disabled("Wait 1 s")
    and tab.is_disabled("Resume")
  wait(10500ms)
  expect tab.is_visible("3 exposures left")
}

test "the family holds still while paused, and can be stepped along" {
  tab = open_tab("/")
  for _ in 0..2 { tab.click("Wait 1 s") }

  wait(30500ms)
  expect stage(tab) == "Waffles is posing nicely. Mimi is making a face. Grandpa is posing nicely."
  tab.click("Resume")
  wait(1500ms)
  expect stage(tab) == "Waffles is posing nicely. Mimi is making a face. Grandpa is snoring."
}
