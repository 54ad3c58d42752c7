// Having two neighbors change places, on the page.
import test_tabs { BrowserTab, css, open_blank_tab, wait }
import ./player {
  FakeSpeaker, coach, lunch_key, open_paused, row, run_the_timer, shoot, shoot_and_wind_on, stage,
  standing, stars, swaps_left, wait_for,
}
import ./sound { Speaker }

with test_tabs, Speaker = FakeSpeaker {}

test "a reaction that was set off before a swap still comes" {
  tab = open_paused("/")
  wait_for(tab, 5)
  tab.click("Swap Mimi and Grandpa")
  expect row(tab) == "Waffles, Grandpa, Mimi" and tab.is_checked("Right of Mimi")
  expect swaps_left(tab) == "1 swap left"
  wait_for(tab, 2)
  expect stage(tab) == "Waffles is posing nicely. Grandpa is posing nicely. Mimi is wailing."
  wait_for(tab, 3)
  expect stage(tab) == "Waffles is posing nicely. Grandpa is making a face. Mimi is posing nicely."
}

test "an act that begins in the first second after a swap is noticed by the new neighbors" {
  tab = open_paused("/")
  wait_for(tab, 4)
  tab.click("Swap Mimi and Grandpa")
  expect stage(tab).starts_with("Waffles is barking.")
  for _ in 0..2 {
    wait_for(tab, 3)
    expect stage(tab)
      == "Waffles is posing nicely. Grandpa is posing nicely. Mimi is posing nicely."
  }
}

test "a swap pauses the family, after taking one second" {
  tab = open_paused("/")
  tab.click("Resume")
  wait(1500ms)
  tab.click("Swap Waffles and Mimi")
  wait(5s)
  expect tab.is_visible("Paused")
  expect stage(tab) == "Mimi is making a face. Waffles is posing nicely. Grandpa is posing nicely."
}

test "the key swaps the two beside the picked gap, and does nothing at either end" {
  tab = open_paused("/")
  tab.click("Resume")
  for gap in ["Right of Grandpa", "Left of Waffles"] {
    tab.click(gap)
    before = tab.screen()
    tab.press("x")
    expect tab.screen() == before
  }

  for key in ["right", "x", "right", "x"] { tab.press(key) }

  expect row(tab) == "Mimi, Grandpa, Waffles" and tab.is_checked("Between Grandpa and Waffles")
  expect swaps_left(tab) == "0 swaps left" and tab.is_disabled("Swap Mimi and Grandpa")
  tab.click("Resume")
  before = tab.screen()
  tab.press("x")
  expect tab.screen() == before
}

test "nobody can be swapped while the timer runs, during the review or behind the help" {
  tab = open_paused("/")
  tab.click("Between Waffles and Mimi")
  tab.click("How to play")
  tab.press("x")
  tab.click("Got it")
  tab.click("Start the timer")
  for _ in 0..2 {
    tab.press("x")
    expect tab.count(css(".swaps button:disabled")) == 2
    wait(10100ms)
  }

  tab.click("Wind the film on")
  expect row(tab) == "Waffles, Mimi, Grandpa" and swaps_left(tab) == "2 swaps left"
  expect tab.count(css(".swaps button:disabled")) == 0
}

test "a double press or a held key doesn't swap back" {
  set_time_limit(120s)
  tab = open_blank_tab()
  tab.add_touch_screen()
  tab.visit("/")
  tab.click("Between Waffles and Mimi")
  tab.focus(css("#swap-1"))
  match each("mouse", "finger", "x", "enter") {
    "mouse" => tab.double_click(css("#swap-1"))
    "finger" => for _ in 0..2 { tab.tap(css("#swap-1")) }
    key => {
      tab.key_down(key)
      tab.key_repeat(key)
      tab.key_up(key)
    }
  }

  expect row(tab) == "Mimi, Waffles, Grandpa" and swaps_left(tab) == "1 swap left"
}

test "the focus stays with the two who were swapped, and goes to the camera after the last swap" {
  tab = open_paused("/")
  tab.click("Swap Mimi and Grandpa")
  expect tab.is_focused("Swap Grandpa and Mimi")
  tab.press("enter")
  expect row(tab) == "Waffles, Mimi, Grandpa" and tab.is_focused("Start the timer")
}

fn looks(tab: BrowserTab, drawing: Str, x: Int) -> Text? {
  tab.attribute(css("{drawing} [transform^='translate({x} '] > .figure > g"), "style")
}

// Relatives stand 170 units apart.
test "people take their looks and bubbles with them, and an earlier print stays as it was" {
  tab = open_paused("/")
  (mimi, grandpa) = (looks(tab, ".stage", 340), looks(tab, ".stage", 510))
  shoot_and_wind_on(tab, 0, "Right of Grandpa")
  tab.click("Swap Mimi and Grandpa")
  expect mimi != grandpa
  expect looks(tab, ".stage", 340) == grandpa and looks(tab, ".stage", 510) == mimi
  expect tab.texts(css(".stage [transform^='translate(340 '] .bubble")) == ["Bleh!"]
  shoot(tab, 0, "Right of Mimi")
  expect looks(tab, ".roll li:nth-child(1)", 340) == mimi
  expect looks(tab, ".roll li:nth-child(2)", 340) == grandpa
}

test "on a phone, each swap of seven relatives is a finger wide, and well away from the gaps" {
  set_time_limit(120s)
  tab = open_paused("/?occasion=winter&family=5")
  tab.resize(360, 740)
  (gaps, camera) = (tab.bounding_box(css(".gaps")), tab.bounding_box(css(".camera")))
  buttons = tab.bounding_boxes(css(".swaps button"))
  expect buttons.size == 6
  for at, button in buttons {
    expect button.width >= 40.0 and button.height >= 44.0
    expect gaps.y + gaps.height + 80.0 <= button.y and button.y + button.height <= camera.y
    expect not tab.overflows_horizontally(css("#swap-{at + 1}"))
  }
}

test "a hint says what the row puts out of reach, wins the rest, and never swaps" {
  set_time_limit(120s)
  tab = open_paused("/")
  tab.click("Swap Waffles and Mimi")
  tab.click("Hint")
  expect coach(tab)
    == "Once the family settles, Mimi and Grandpa can't be caught smiling together in this row. This is your moment for the rest, and your gap is picked."
  run_the_timer(tab)
  expect standing(tab) == "3 exposures left, 4 of 5"
  tab.click("Wind the film on")
  expect row(tab) == "Mimi, Waffles, Grandpa" and swaps_left(tab) == "2 swaps left"
  expect coach(tab) == "Still to catch: Mimi and Grandpa smiling together."
  tab.click("Swap Mimi and Waffles")
  tab.click("Hint")
  expect coach(tab).starts_with("This is your moment, and")
  run_the_timer(tab)
  expect standing(tab) == "2 exposures left, 5 of 5"
  tab.click("Open the album")
  expect stars(tab, ".album") == "2 of 3 stars"
}

test "a hint that can win nothing only says so, and costs no star" {
  set_time_limit(120s)
  tab = open_paused("/")
  shoot(tab, 0, "Between Waffles and Mimi")
  expect standing(tab) == "3 exposures left, 4 of 5"
  tab.click("Wind the film on")
  tab.click("Swap Mimi and Grandpa")
  (before, advice) = (tab.screen(), coach(tab))
  tab.click("Hint")
  expect tab.screen()
    == before.replace(advice, "Once the family settles, a hint can win nothing new in this row.")
  expect tab.count(css(".fog")) == 2
  tab.click("Swap Grandpa and Mimi")
  expect coach(tab) == advice
  for _ in 0..2 {
    tab.click("Between Waffles and Mimi")
    tab.press("x")
    expect row(tab) == "Waffles, Mimi, Grandpa" and swaps_left(tab) == "0 swaps left"
    tab.reload()
  }

  shoot(tab, 7, "Left of Waffles")
  expect standing(tab) == "2 exposures left, 5 of 5"
  tab.click("Open the album")
  expect stars(tab, ".album") == "3 of 3 stars"
}

test "a hint's word on the row outlasts its moment, but not a swap or starting again" {
  tab = open_paused("/")
  tab.click("Swap Waffles and Mimi")
  tab.click("Hint")
  tab.click("Wait 1 s")
  expect coach(tab)
    == "Once the family settles, Mimi and Grandpa can't be caught smiling together in this row."
  tab.click(each("Swap Mimi and Waffles", "Try this family again"))
  expect coach(tab).starts_with("Pick a gap")
}

test "a swap after a hint leaves the fog lifted, until the film is wound on" {
  set_time_limit(120s)
  tab = open_paused("/")
  for control in ["Hint", "Swap Mimi and Grandpa"] { tab.click(control) }

  expect tab.count(css(".fog")) == 0 and tab.is_checked("Between Waffles and Grandpa")
  expect coach(tab).starts_with("Pick a gap to run to")
  run_the_timer(tab)
  tab.click("Wind the film on")
  expect standing(tab) == "3 exposures left, 3 of 5" and tab.count(css(".fog")) == 2
}

test "a hint that can win nothing doesn't pause, and isn't kept" {
  set_time_limit(120s)
  tab = open_paused("/")
  shoot(tab, 0, "Between Waffles and Mimi")
  for control in ["Wind the film on", "Swap Mimi and Grandpa"] { tab.click(control) }

  (kept, poses) = (tab.stored(:local, lunch_key), stage(tab))
  tab.press("p")
  expect not tab.is_visible("Paused")
  tab.press("h")
  expect coach(tab) == "Once the family settles, a hint can win nothing new in this row."
  wait(3500ms)
  expect stage(tab) != poses and not tab.is_visible("Paused")
  expect kept is not none and tab.stored(:local, lunch_key) == kept
  tab.press("p")
  expect tab.is_visible("Paused")
}

test "a hint that can win nothing leaves the fog as an earlier one left it" {
  set_time_limit(120s)
  tab = open_paused("/")
  shoot(tab, 0, "Between Waffles and Mimi")
  for control in ["Wind the film on", "Hint", "Swap Mimi and Grandpa", "Hint"] {
    tab.click(control)
  }

  expect coach(tab) == "Once the family settles, a hint can win nothing new in this row."
  expect tab.count(css(".fog")) == 0
}

test "a hint says so if the row gives someone no peace, and wins all the rest that it can" {
  set_time_limit(120s)
  tab = open_paused("/?occasion=wedding&family=115")
  for gap in [4, 3] { tab.click(css("#swap-{gap}")) }

  tab.click("Hint")
  expect coach(tab).starts_with(
    "Once the family settles, Uncle Ike and Otis can't be caught smiling together in this row. Nor can Otis and Grandpa. Nor can Remy and Grandma. Grandma can't be caught looking well in this row. This is your moment"
  )
  run_the_timer(tab)
  expect standing(tab) == "3 exposures left, 5 of 9"
}

test "a hint that can win nothing says that it's for a settled family, since ripples still may" {
  set_time_limit(120s)
  tab = open_paused("/?family=191")
  shoot_and_wind_on(tab, 5, "Between Biscuit and Juno")
  tab.click("Swap Juno and Grandpa")
  poses = stage(tab)
  tab.click("Hint")
  expect coach(tab) == "Once the family settles, a hint can win nothing new in this row."
  expect stage(tab) == poses
  shoot(tab, 0, "Between Grandpa and Juno")
  expect standing(tab) == "2 exposures left, 5 of 5"
  tab.click("Open the album")
  expect stars(tab, ".album") == "3 of 3 stars" and tab.is_visible("Under par")
}

test "all of a hint's word on the row shows on a small phone, even one that was scrolled down" {
  set_time_limit(120s)
  tab = open_paused("/")
  tab.resize(320, 568)
  tab.click("Swap Waffles and Mimi")
  tab.scroll_by(css(".stage"), 0.0, each(0.0, 300.0))
  tab.set_storage_full(each(false, true))
  if each(true, false) { tab.click("Hint") } else { tab.press_in("Try this family again", "h") }
  expect coach(tab)
    == "Once the family settles, Mimi and Grandpa can't be caught smiling together in this row. This is your moment for the rest, and your gap is picked."
  (words, camera) = (tab.bounding_box(css(".coach")), tab.bounding_box(css(".camera")))
  expect words.y >= 0.0 and words.y + words.height <= camera.y
  expect tab.count(css(".unsaved")) == 0 or not words.overlaps(tab.bounding_box(css(".unsaved")))
  expect not tab.overflows_horizontally(css(".coach"))
}
