// Several tabs, which share what the browser keeps.
import test_tabs { css, open_tab, wait }
import ./player {
  FakeSpeaker, beach_42, beach_key, click_heart, coach, finish_at_lunch, first_beach_row, hearts,
  lunch_key, on_the_roll, open_paused, open_saved, places, row, saved, saved_stars, shoot,
  shoot_and_wind_on, shoot_two_families, shown, stage, standing, stars, swaps_left,
  take_first_at_lunch, take_second_at_lunch, warning,
}
import ./sound { Speaker }

with test_tabs, Speaker = FakeSpeaker {}

test "an older tab gets the finished album, and its heart reaches both" {
  set_time_limit(120s)
  first = open_paused("/")
  take_first_at_lunch(first)
  second = open_tab("/")
  expect second.count(css(".roll .print")) == 1
  take_second_at_lunch(first)
  finish_at_lunch(first)
  expect places(second) == "1 3 | - | 2"
  click_heart(second, 2)
  for reloaded in [first, second, first] {
    for tab in [first, second] {
      expect places(tab) == "2 3 | - | 1" and hearts(tab) == [2]
      expect stars(tab, ".album") == "3 of 3 stars"
    }

    reloaded.reload()
  }
}

test "tabs share their swaps and presses, and only the one that pressed counts down" {
  set_time_limit(120s)
  (first, second, other) = (open_paused("/"), open_paused("/"), open_paused("/?family=2"))
  untouched = shown(other)
  first.click("Swap Waffles and Mimi")
  expect second.is_visible("Paused") and row(second) == "Mimi, Waffles, Grandpa"
  expect swaps_left(second) == "1 swap left"
  second.click("Swap Waffles and Grandpa")
  for tab in [first, second] {
    expect row(tab) == "Mimi, Grandpa, Waffles" and swaps_left(tab) == "0 swaps left"
  }

  first.click("Start the timer")
  expect second.is_visible("Wind the film on") and second.count(css(".roll .print")) == 1
  wait(9900ms)
  expect first.is_visible("Say cheese…")
  wait(200ms)
  expect first.screen() == second.screen() and on_the_roll(first, 1) == on_the_roll(second, 1)
  expect shown(other) == untouched
}

test "a question about starting again closes unanswered when another tab moves" {
  set_time_limit(120s)
  first = open_paused("/")
  take_first_at_lunch(first)
  second = open_tab("/")
  second.click("Try this family again")
  expect second.has_text(css("dialog"), "Drop 1 picture and start again?")
  take_second_at_lunch(first)
  first.click("Wind the film on")
  expect second.count(css("dialog")) == 0
  for tab in [first, second] { expect tab.count(css(".roll .print")) == 2 }

  second.click("Try this family again")
  expect second.has_text(css("dialog"), "Drop 2 pictures and start again?")
  second.click("Start again")
  for tab in [first, second] { expect standing(tab) == "4 exposures left, 0 of 5" }
}

test "a tab that catches up loses its hint, but keeps its help open" {
  set_time_limit(120s)
  first = open_paused("/")
  first.click("Swap Waffles and Mimi")
  second = open_tab("/")
  for control in ["Hint", "How to play"] { second.click(control) }

  first.click("Swap Waffles and Grandpa")
  expect second.is_visible(css(".help"))
  second.click("Got it")
  expect second.is_visible("Paused") and row(second) == "Mimi, Grandpa, Waffles"
  expect swaps_left(second) == "0 swaps left" and second.count(css(".fog")) == 2
  expect second.is_checked("Right of Waffles") and coach(second).starts_with("Pick a gap to run to")
}

test "starting again keeps that tab's pause and gap, and another tab opens afresh" {
  set_time_limit(120s)
  first = open_paused("/")
  shoot_and_wind_on(first, 0, "Left of Waffles")
  second = open_tab("/")
  for control in ["Try this family again", "Start again"] { first.click(control) }

  for tab in [first, second] { expect tab.is_visible("4 exposures left") }

  expect first.is_visible("Paused") and first.is_checked("Left of Waffles")
  expect not second.is_visible("Paused") and second.is_checked("Right of Grandpa")
  poses = stage(first)
  wait(2500ms)
  expect stage(first) == poses and stage(second) != poses
}

test "a heart in an older tab doesn't wipe a finished album" {
  set_time_limit(120s)
  first = open_paused("/")
  take_first_at_lunch(first)
  second = open_tab("/")
  take_second_at_lunch(first)
  finish_at_lunch(first)
  click_heart(second, 1)
  first.reload()
  expect places(first) == "1 3 | - | 2" and hearts(first) == [1]
}

test "a tab that catches up with a press makes no sound, and the one that pressed makes it all" {
  alone = open_tab("/", browser: "another")
  alone.click("Start the timer")
  wait(12s)
  notes = Speaker.play.calls.size
  (first, second) = (open_tab("/"), open_tab("/"))
  first.click("Start the timer")
  wait(12s)
  expect notes > 0 and Speaker.play.calls.size == 2 * notes
  expect second.is_visible("Wind the film on")
}

test "with two tabs on one family, each move is kept along with the other tab's" {
  set_time_limit(120s)
  (first, second) = (open_paused(beach_42), open_paused(beach_42))
  shoot_and_wind_on(first, 0, "Right of Otis")
  second.click("Hint")
  expect second.stored(:local, beach_key) == saved([(36, 5)], true, had_hint: true)
  expect standing(first) == "3 exposures left, 4 of 7"
  shoot(first, 3, "Left of Uncle Sal")
  expect first.stored(:local, beach_key) == saved([(36, 5), (49, 0)], false, had_hint: true)
  second.click("Wind the film on")
  expect first.stored(:local, beach_key) == saved([(36, 5), (49, 0)], true, had_hint: true)
  expect first.is_visible("Start the timer") and first.count(css(".fog")) == 3
  expect second.count(css(".fog")) == 3
}

test "with two tabs, a swap reaches the other, but a refused one or a futile hint doesn't" {
  set_time_limit(120s)
  (first, second) = (open_paused("/"), open_paused("/"))
  take_first_at_lunch(first)
  first.click("Swap Mimi and Grandpa")
  expect first.stored(:local, lunch_key) == saved([(36, 1)], true, swaps: [(47, 2)])
  expect row(second) == "Waffles, Grandpa, Mimi" and swaps_left(second) == "1 swap left"
  second.click("Left of Waffles")
  first.click("Hint")
  expect coach(first) == "Once the family settles, a hint can win nothing new in this row."
  first.click("Left of Waffles")
  first.press("x")
  expect second.is_checked("Left of Waffles")
}

test "a heart in one tab keeps the press of another, whose timer ends as at a reload" {
  set_time_limit(120s)
  first = open_paused(beach_42)
  shoot_and_wind_on(first, 0, "Right of Otis")
  second = open_tab(beach_42)
  second.click("Start the timer")
  wait(3s)
  click_heart(first, 1)
  expect first.stored(:local, beach_key) == saved([(36, 5), (46, 5)], false, favorite: 0)
  expect hearts(second) == [1] and second.is_visible("Wind the film on")
  click_heart(second, 2)
  expect first.stored(:local, beach_key) == saved([(36, 5), (46, 5)], false, favorite: 1)
  expect hearts(first) == [2]
  click_heart(first, 2)
  expect first.stored(:local, beach_key) == saved([(36, 5), (46, 5)], false)
}

test "a tab that only opens, waits, says no or closes leaves another tab's hint alone" {
  set_time_limit(120s)
  first = open_paused(beach_42)
  shoot(first, 0, "Right of Otis")
  for control in ["Wind the film on", "Hint"] { first.click(control) }

  before = first.screen()
  second = open_tab(beach_42)
  for control in ["Wait 1 s", "Left of Uncle Sal", "Try this family again", "Keep my pictures"] {
    second.click(control)
  }

  // A second hint changes nothing that's kept.
  second.click("Hint")
  second.reload()
  second.close()
  expect first.screen() == before and first.count(css(".fog")) == 0
  expect first.stored(:local, beach_key) == saved([(36, 5)], true, had_hint: true)
}

test "a tab that wasn't told of a save catches up, and drops a move that was meant for the old one" {
  tab = open_paused(beach_42)
  theirs = saved([(36, 5)], true, swaps: [(47, 1)])
  tab.store(:local, beach_key, theirs, is_heard: false)
  tab.click(each("Start the timer", "Swap Dad and Otis", "Hint", "Wait 1 s"))
  expect tab.stored(:local, beach_key) == theirs
  expect standing(tab) == "3 exposures left, 4 of 7" and swaps_left(tab) == "1 swap left"
}

test "a tab that wasn't told catches up at any key or before it asks, but not at a gap or the help" {
  tab = open_saved("beach", 42, saved([(36, 5)], true))
  theirs = saved([(36, 5)], true, swaps: [(47, 1)])
  tab.store(:local, beach_key, theirs, is_heard: false)
  for control in ["Left of Uncle Sal", "How to play", "Got it"] { tab.click(control) }

  expect swaps_left(tab) == "2 swaps left" and tab.is_checked("Left of Uncle Sal")
  match each("left", "right", "x", "p", "again") {
    "again" => tab.click("Try this family again")
    key => tab.press(key)
  }

  expect swaps_left(tab) == "1 swap left" and tab.is_checked("Right of Otis")
  expect tab.is_visible("Paused") and tab.count(css("dialog")) == 0
  expect tab.stored(:local, beach_key) == theirs
}

test "a heart in a tab that wasn't told of a save counts, unless its picture or heart has changed" {
  tab = open_saved("beach", 42, saved([(36, 5)], true))
  (theirs, lit): (Text, List<Int>) = each(
    (saved([(36, 5), (46, 5)], true), [1]),
    (saved([(36, 5), (46, 5)], true, favorite: 0), [1]),
    (saved([(37, 5)], true), []),
    (saved([], true), []),
  )
  tab.store(:local, beach_key, theirs, is_heard: false)
  click_heart(tab, 1)
  expect hearts(tab) == lit and hearts(open_tab(beach_42)) == lit
}

test "if the browser can't save, each tab plays on by itself, until one of them can" {
  set_time_limit(120s)
  (first, second) = (open_paused(beach_42), open_paused(beach_42))
  for tab in [first, second] { tab.set_storage_full(true) }

  shoot(first, 0, "Right of Otis")
  second.click("Swap Uncle Sal and Waffles")
  first.click("Wind the film on")
  expect standing(first) == "3 exposures left, 4 of 7" and row(first) == first_beach_row
  expect standing(second) == "4 exposures left, 0 of 7" and swaps_left(second) == "1 swap left"
  for tab in [first, second] { tab.set_storage_full(false) }

  first.click("Start the timer")
  expect second.count(css(".roll .print")) == 2 and row(second) == first_beach_row
  expect not second.is_visible(warning)
}

test "tabs on different families don't disturb each other" {
  (beach, lunch) = shoot_two_families()
  for tab in [beach, lunch] { tab.reload() }

  expect standing(beach) == "3 exposures left, 4 of 7"
  expect standing(lunch) == "3 exposures left, 3 of 5"
}

test "tabs whose shutters fire together keep each other's stars" {
  set_time_limit(120s)
  (hinted, plain, beach) = (open_tab("/"), open_tab("/?family=5"), open_tab("/?occasion=beach"))
  for round in 0..2 {
    for tab in [hinted, beach] { tab.click("Hint") }

    // The plain tab never has more than one star to save, and is the last to save it.
    for tab in [beach, hinted, plain] { tab.click("Start the timer") }

    wait(10100ms)
    for tab in [hinted, beach] {
      tab.click(if round == 0 { "Wind the film on" } else { "Open the album" })
    }

    plain.click("Wind the film on")
  }

  plain.reload()
  for tab in [hinted, plain, beach] { expect saved_stars(tab) == [2, 0, 2, 0, 0] }
}
