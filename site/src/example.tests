// The worked sitting in README.md. Change the two together.
import test_tabs { css, open_tab, wait }
import ./player { FakeSpeaker, places, shoot, stage, standing, stars }
import ./sound { Speaker }

with test_tabs, Speaker = FakeSpeaker {}

// The family's habits come round every twelve seconds, so these are all the ways that it can begin.
test "the worked Sunday Lunch 1 comes out as shown, however long the clock has run" {
  set_time_limit(120s)
  tab = open_tab("/")
  wait(1s * each(0..12) + 500ms)
  tab.click("Pause")
  for _ in 0..11 {
    if tab.count(css(".bar[aria-label='Waffles is barking from 5 to 6']")) == 1 { break }
    tab.click("Wait 1 s")
  }

  shoot(tab, 0, "Between Waffles and Mimi")
  expect stage(tab) == "Waffles is smiling. Mimi is laughing. Grandpa is posing nicely."
  expect standing(tab) == "3 exposures left, 4 of 5"
  tab.click("Wind the film on")
  wait(3s)
  shoot(tab, 9, "Left of Waffles")
  expect stage(tab) == "Waffles is barking. Mimi is laughing. Grandpa is laughing."
  expect standing(tab) == "2 exposures left, 5 of 5"
  tab.click("Open the album")
  expect places(tab) == "1 2 | - | -" and stars(tab, ".album") == "3 of 3 stars"
}
