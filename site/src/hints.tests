// Hints, on the page.
import test_tabs { css, open_tab, wait }
import ./player {
  FakeSpeaker, coach, lunch_key, open_paused, play_with_a_spare, row, run_the_timer, shoot,
  shoot_and_wind_on, stage, standing, stars, swaps_left,
}
import ./sound { Speaker }

with test_tabs, Speaker = FakeSpeaker {}

test "hints win a sitting, but not its third star" {
  set_time_limit(120s)
  tab = open_tab("/")
  for next in ["Wind the film on", "Open the album"] {
    expect tab.count(css(".fog")) == 2
    tab.click("Hint")
    wait(3s)
    expect coach(tab).starts_with("This is your moment") and tab.count(css(".fog")) == 0
    run_the_timer(tab)
    tab.click(next)
  }

  expect stars(tab, ".album") == "2 of 3 stars"
  expect tab.is_visible("For a third star, do it in an album of 2, with no hints.")
  tab.click("Try this family again")
  tab.click("Start again")
  play_with_a_spare(tab)
  expect stars(tab, "nav [aria-current]") == "3 of 3 stars"
}

test "one hint costs the third star, even if the other picture is the player's own" {
  set_time_limit(120s)
  tab = open_tab("/")
  tab.click("Hint")
  run_the_timer(tab)
  tab.click("Wind the film on")

  // The hint's click was at 7, and a press at 8 gets the other pair.
  shoot(tab, 1, "Left of Waffles")
  tab.click("Open the album")
  expect tab.texts(css(".tally"))
    == ["You met 5 of 5 requests. The album needs 2 of your 2 pictures to show it."]
  expect stars(tab, ".album") == "2 of 3 stars"
}

test "a hint stops vouching for the moment once it has passed" {
  tab = open_tab("/")
  tab.click("Hint")
  tab.click(each("Wait 1 s", "Right of Grandpa"))
  expect not coach(tab).starts_with("This is your moment")
}

test "a hint says what the row puts out of reach, wins the rest, and never swaps" {
  set_time_limit(120s)
  tab = open_paused("/")
  tab.click("Swap Waffles and Mimi")
  tab.click("Hint")
  expect coach(tab)
    == "Once the family settles, Mimi and Grandpa can't be caught smiling together in this row. This is your moment for the rest, and your gap is picked."
  run_the_timer(tab)
  expect standing(tab) == "3 exposures left, 4 of 5"
  tab.click("Wind the film on")
  expect row(tab) == "Mimi, Waffles, Grandpa" and swaps_left(tab) == "2 swaps left"
  expect coach(tab) == "Still to catch: Mimi and Grandpa smiling together."
  tab.click("Swap Mimi and Waffles")
  tab.click("Hint")
  expect coach(tab).starts_with("This is your moment, and")
  run_the_timer(tab)
  expect standing(tab) == "2 exposures left, 5 of 5"
  tab.click("Open the album")
  expect stars(tab, ".album") == "2 of 3 stars"
}

test "a hint that can win nothing only says so, and costs no star" {
  set_time_limit(120s)
  tab = open_paused("/")
  shoot(tab, 0, "Between Waffles and Mimi")
  expect standing(tab) == "3 exposures left, 4 of 5"
  tab.click("Wind the film on")
  tab.click("Swap Mimi and Grandpa")
  (before, advice) = (tab.screen(), coach(tab))
  tab.click("Hint")
  expect tab.screen()
    == before.replace(advice, "Once the family settles, a hint can win nothing new in this row.")
  expect tab.count(css(".fog")) == 2
  tab.click("Swap Grandpa and Mimi")
  expect coach(tab) == advice
  for _ in 0..2 {
    tab.click("Between Waffles and Mimi")
    tab.press("x")
    expect row(tab) == "Waffles, Mimi, Grandpa" and swaps_left(tab) == "0 swaps left"
    tab.reload()
  }

  shoot(tab, 7, "Left of Waffles")
  expect standing(tab) == "2 exposures left, 5 of 5"
  tab.click("Open the album")
  expect stars(tab, ".album") == "3 of 3 stars"
}

test "a hint's word on the row outlasts its moment, but not a swap or starting again" {
  tab = open_paused("/")
  tab.click("Swap Waffles and Mimi")
  tab.click("Hint")
  tab.click("Wait 1 s")
  expect coach(tab)
    == "Once the family settles, Mimi and Grandpa can't be caught smiling together in this row."
  tab.click(each("Swap Mimi and Waffles", "Try this family again"))
  expect coach(tab).starts_with("Pick a gap")
}

test "a swap after a hint leaves the fog lifted, until the film is wound on" {
  set_time_limit(120s)
  tab = open_paused("/")
  for control in ["Hint", "Swap Mimi and Grandpa"] { tab.click(control) }

  expect tab.count(css(".fog")) == 0 and tab.is_checked("Between Waffles and Grandpa")
  expect coach(tab).starts_with("Pick a gap to run to")
  run_the_timer(tab)
  tab.click("Wind the film on")
  expect standing(tab) == "3 exposures left, 3 of 5" and tab.count(css(".fog")) == 2
}

test "a hint that can win nothing doesn't pause, and isn't kept" {
  set_time_limit(120s)
  tab = open_paused("/")
  shoot(tab, 0, "Between Waffles and Mimi")
  for control in ["Wind the film on", "Swap Mimi and Grandpa"] { tab.click(control) }

  (kept, poses) = (tab.stored(:local, lunch_key), stage(tab))
  tab.press("p")
  expect not tab.is_visible("Paused")
  tab.press("h")
  expect coach(tab) == "Once the family settles, a hint can win nothing new in this row."
  wait(3500ms)
  expect stage(tab) != poses and not tab.is_visible("Paused")
  expect kept is not none and tab.stored(:local, lunch_key) == kept
  tab.press("p")
  expect tab.is_visible("Paused")
}

test "a hint that can win nothing leaves the fog as an earlier one left it" {
  set_time_limit(120s)
  tab = open_paused("/")
  shoot(tab, 0, "Between Waffles and Mimi")
  for control in ["Wind the film on", "Hint", "Swap Mimi and Grandpa", "Hint"] {
    tab.click(control)
  }

  expect coach(tab) == "Once the family settles, a hint can win nothing new in this row."
  expect tab.count(css(".fog")) == 0
}

test "a hint says so if the row gives someone no peace, and wins all the rest that it can" {
  set_time_limit(120s)
  tab = open_paused("/?occasion=wedding&family=115")
  for gap in [4, 3] { tab.click(css("#swap-{gap}")) }

  tab.click("Hint")
  expect coach(tab).starts_with(
    "Once the family settles, Uncle Ike and Otis can't be caught smiling together in this row. Nor can Otis and Grandpa. Nor can Remy and Grandma. Grandma can't be caught looking well in this row. This is your moment"
  )
  run_the_timer(tab)
  expect standing(tab) == "3 exposures left, 5 of 9"
}

test "a hint that can win nothing says that it's for a settled family, since ripples still may" {
  set_time_limit(120s)
  tab = open_paused("/?family=191")
  shoot_and_wind_on(tab, 5, "Between Biscuit and Juno")
  tab.click("Swap Juno and Grandpa")
  poses = stage(tab)
  tab.click("Hint")
  expect coach(tab) == "Once the family settles, a hint can win nothing new in this row."
  expect stage(tab) == poses
  shoot(tab, 0, "Between Grandpa and Juno")
  expect standing(tab) == "2 exposures left, 5 of 5"
  tab.click("Open the album")
  expect stars(tab, ".album") == "3 of 3 stars" and tab.is_visible("Under par")
}

test "all of a hint's word on the row shows on a small phone, even one that was scrolled down" {
  set_time_limit(120s)
  tab = open_paused("/")
  tab.resize(320, 568)
  tab.click("Swap Waffles and Mimi")
  tab.scroll_by(css(".stage"), 0.0, each(0.0, 300.0))
  tab.set_storage_full(each(false, true))
  if each(true, false) { tab.click("Hint") } else { tab.press_in("Try this family again", "h") }
  expect coach(tab)
    == "Once the family settles, Mimi and Grandpa can't be caught smiling together in this row. This is your moment for the rest, and your gap is picked."
  (words, camera) = (tab.bounding_box(css(".coach")), tab.bounding_box(css(".camera")))
  expect words.y >= 0.0 and words.y + words.height <= camera.y
  expect tab.count(css(".unsaved")) == 0 or not words.overlaps(tab.bounding_box(css(".unsaved")))
  expect not tab.overflows_horizontally(css(".coach"))
}
