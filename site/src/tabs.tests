// Several tabs on one family.
import test_tabs { BrowserTab, css, open_tab, wait }
import ./player {
  FakeSpeaker, hearts, mark, on_the_roll, open_paused, places, row, shoot, standing, stars,
  swaps_left,
}
import ./sound { Speaker }

with test_tabs, Speaker = FakeSpeaker {}

fn take_one(tab: BrowserTab, seconds: Int) {
  shoot(tab, seconds, "Between Waffles and Mimi")
  tab.click("Wind the film on")
}

fn take_two_more_and_finish(tab: BrowserTab) {
  take_one(tab, 3)
  shoot(tab, 8, "Left of Waffles")
  tab.click("Open the album")
}

test "an older tab gets the finished album, and its heart reaches both" {
  set_time_limit(120s)
  first = open_paused("/")
  take_one(first, 0)
  second = open_tab("/")
  expect second.count(css(".roll .print")) == 1
  take_two_more_and_finish(first)
  expect places(second) == "1 3 | - | 2"
  mark(second, 2)
  for reloaded in [first, second, first] {
    for tab in [first, second] {
      expect places(tab) == "2 3 | - | 1" and hearts(tab) == [2]
      expect stars(tab, ".album") == "3 of 3 stars"
    }

    reloaded.reload()
  }
}

test "tabs share their swaps and presses, and only the one that pressed counts down" {
  set_time_limit(120s)
  (first, second, other) = (open_paused("/"), open_paused("/"), open_paused("/?family=2"))
  untouched = other.screen()
  first.click("Swap Waffles and Mimi")
  expect second.is_visible("Paused") and row(second) == "Mimi, Waffles, Grandpa"
  expect swaps_left(second) == "1 swap left"
  second.click("Swap Waffles and Grandpa")
  for tab in [first, second] {
    expect row(tab) == "Mimi, Grandpa, Waffles" and swaps_left(tab) == "0 swaps left"
  }

  first.click("Start the timer")
  expect second.is_visible("Wind the film on") and second.count(css(".roll .print")) == 1
  wait(9900ms)
  expect first.is_visible("Say cheese…")
  wait(200ms)
  expect first.screen() == second.screen() and on_the_roll(first, 1) == on_the_roll(second, 1)
  expect other.screen() == untouched
}

test "a question about starting again closes unanswered when another tab moves" {
  set_time_limit(120s)
  first = open_paused("/")
  take_one(first, 0)
  second = open_tab("/")
  second.click("Try this family again")
  expect second.has_text(css("dialog"), "Drop 1 picture and start again?")
  take_one(first, 3)
  expect second.count(css("dialog")) == 0
  for tab in [first, second] { expect tab.count(css(".roll .print")) == 2 }

  second.click("Try this family again")
  expect second.has_text(css("dialog"), "Drop 2 pictures and start again?")
  second.click("Start again")
  for tab in [first, second] { expect standing(tab) == "4 exposures left, 0 of 5" }
}

test "a heart in an older tab doesn't wipe a finished album" {
  set_time_limit(120s)
  first = open_paused("/")
  take_one(first, 0)
  second = open_tab("/")
  take_two_more_and_finish(first)
  mark(second, 1)
  first.reload()
  expect places(first) == "1 3 | - | 2" and hearts(first) == [1]
}

test "a tab that catches up with a press makes no sound, and the one that pressed makes it all" {
  alone = open_tab("/", browser: "another")
  alone.click("Start the timer")
  wait(12s)
  notes = Speaker.play.calls.size
  (first, second) = (open_tab("/"), open_tab("/"))
  first.click("Start the timer")
  wait(12s)
  expect notes > 0 and Speaker.play.calls.size == 2 * notes
  expect second.is_visible("Wind the film on")
}
