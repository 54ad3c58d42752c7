// Having two neighbors change places, on the page.
import test_tabs { BrowserTab, css, open_blank_tab, wait }
import ./player {
  FakeSpeaker, open_paused, row, shoot, shoot_and_wind_on, stage, swaps_left, wait_for,
}
import ./sound { Speaker }

with test_tabs, Speaker = FakeSpeaker {}

test "a reaction that was set off before a swap still comes" {
  tab = open_paused("/")
  wait_for(tab, 5)
  tab.click("Swap Mimi and Grandpa")
  expect row(tab) == "Waffles, Grandpa, Mimi" and tab.is_checked("Right of Mimi")
  expect swaps_left(tab) == "1 swap left"
  wait_for(tab, 2)
  expect stage(tab) == "Waffles is posing nicely. Grandpa is posing nicely. Mimi is wailing."
  wait_for(tab, 3)
  expect stage(tab) == "Waffles is posing nicely. Grandpa is making a face. Mimi is posing nicely."
}

test "an act that begins in the first second after a swap is noticed by the new neighbors" {
  tab = open_paused("/")
  wait_for(tab, 4)
  tab.click("Swap Mimi and Grandpa")
  expect stage(tab).starts_with("Waffles is barking.")
  for _ in 0..2 {
    wait_for(tab, 3)
    expect stage(tab)
      == "Waffles is posing nicely. Grandpa is posing nicely. Mimi is posing nicely."
  }
}

test "a swap pauses the family, after taking one second" {
  tab = open_paused("/")
  tab.click("Resume")
  wait(1500ms)
  tab.click("Swap Waffles and Mimi")
  wait(5s)
  expect tab.is_visible("Paused")
  expect stage(tab) == "Mimi is making a face. Waffles is posing nicely. Grandpa is posing nicely."
}

test "the key swaps the two beside the picked gap, and does nothing at either end" {
  tab = open_paused("/")
  tab.click("Resume")
  for gap in ["Right of Grandpa", "Left of Waffles"] {
    tab.click(gap)
    before = tab.screen()
    tab.press("x")
    expect tab.screen() == before
  }

  for key in ["right", "x", "right", "x"] { tab.press(key) }

  expect row(tab) == "Mimi, Grandpa, Waffles" and tab.is_checked("Between Grandpa and Waffles")
  expect swaps_left(tab) == "0 swaps left" and tab.is_disabled("Swap Mimi and Grandpa")
  tab.click("Resume")
  before = tab.screen()
  tab.press("x")
  expect tab.screen() == before
}

test "nobody can be swapped while the timer runs, during the review or behind the help" {
  tab = open_paused("/")
  tab.click("Between Waffles and Mimi")
  tab.click("How to play")
  tab.press("x")
  tab.click("Got it")
  tab.click("Start the timer")
  for _ in 0..2 {
    tab.press("x")
    expect tab.count(css(".swaps button:disabled")) == 2
    wait(10100ms)
  }

  tab.click("Wind the film on")
  expect row(tab) == "Waffles, Mimi, Grandpa" and swaps_left(tab) == "2 swaps left"
  expect tab.count(css(".swaps button:disabled")) == 0
}

test "a double press or a held key doesn't swap back" {
  set_time_limit(120s)
  tab = open_blank_tab()
  tab.add_touch_screen()
  tab.visit("/")
  tab.click("Between Waffles and Mimi")
  tab.focus(css("#swap-1"))
  match each("mouse", "finger", "x", "enter") {
    "mouse" => tab.double_click(css("#swap-1"))
    "finger" => for _ in 0..2 { tab.tap(css("#swap-1")) }
    key => {
      tab.key_down(key)
      tab.key_repeat(key)
      tab.key_up(key)
    }
  }

  expect row(tab) == "Mimi, Waffles, Grandpa" and swaps_left(tab) == "1 swap left"
}

test "the focus stays with the two who were swapped, and goes to the camera after the last swap" {
  tab = open_paused("/")
  tab.click("Swap Mimi and Grandpa")
  expect tab.is_focused("Swap Grandpa and Mimi")
  tab.press("enter")
  expect row(tab) == "Waffles, Mimi, Grandpa" and tab.is_focused("Start the timer")
}

fn looks(tab: BrowserTab, drawing: Str, x: Int) -> Text? {
  tab.attribute(css("{drawing} [transform^='translate({x} '] > .figure > g"), "style")
}

// Relatives stand 170 units apart.
test "people take their looks and bubbles with them, and an earlier print stays as it was" {
  tab = open_paused("/")
  (mimi, grandpa) = (looks(tab, ".stage", 340), looks(tab, ".stage", 510))
  shoot_and_wind_on(tab, 0, "Right of Grandpa")
  tab.click("Swap Mimi and Grandpa")
  expect mimi != grandpa
  expect looks(tab, ".stage", 340) == grandpa and looks(tab, ".stage", 510) == mimi
  expect tab.texts(css(".stage [transform^='translate(340 '] .bubble")) == ["Bleh!"]
  shoot(tab, 0, "Right of Mimi")
  expect looks(tab, ".roll li:nth-child(1)", 340) == mimi
  expect looks(tab, ".roll li:nth-child(2)", 340) == grandpa
}

test "on a phone, each swap of seven relatives is a finger wide, and well away from the gaps" {
  set_time_limit(120s)
  tab = open_paused("/?occasion=winter&family=5")
  tab.resize(360, 740)
  (gaps, camera) = (tab.bounding_box(css(".gaps")), tab.bounding_box(css(".camera")))
  buttons = tab.bounding_boxes(css(".swaps button"))
  expect buttons.size == 6
  for at, button in buttons {
    expect button.width >= 40.0 and button.height >= 44.0
    expect gaps.y + gaps.height + 80.0 <= button.y and button.y + button.height <= camera.y
    expect not tab.overflows_horizontally(css("#swap-{at + 1}"))
  }
}
