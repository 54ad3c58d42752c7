// Leaving a family and coming back to it.
import test_tabs { BrowserTab, css, open_tab, wait }
import ./player {
  FakeSpeaker, beach_42, coach, on_the_roll, open_paused, row, shoot, shoot_and_wind_on, stage,
  standing, stars, swaps_left, wait_for,
}
import ./sound { Speaker }

with test_tabs, Speaker = FakeSpeaker {}

fn take_two_at_the_beach(tab: BrowserTab) {
  shoot_and_wind_on(tab, 0, "Right of Otis")
  shoot_and_wind_on(tab, 3, "Between Waffles and Grandpa")
}

fn finish_at_the_beach(tab: BrowserTab) {
  shoot_and_wind_on(tab, 0, "Left of Uncle Sal")
  shoot(tab, 0, "Between Grandpa and Dad")
  tab.click("Open the album")
}

// These two pictures meet every request of Sunday Lunch 1.
fn win_at_lunch(tab: BrowserTab) {
  shoot_and_wind_on(tab, 7, "Left of Waffles")
  shoot(tab, 1, "Between Waffles and Mimi")
  tab.click("Open the album")
}

test "a film that was wound on comes back paused at its last picture, ripples and all" {
  set_time_limit(120s)
  tab = open_paused(beach_42)
  take_two_at_the_beach(tab)
  before = tab.screen()
  wait_for(tab, 2)
  expect tab.screen() != before
  tab.reload()
  wait(5s)
  expect tab.is_visible("Paused") and tab.count(css(".roll .print")) == 2
  expect standing(tab) == "2 exposures left, 5 of 7"
  expect on_the_roll(tab, 2)
    == "Uncle Sal is snoring. Waffles is smiling. Grandpa is laughing. Dad is smiling. Otis is posing nicely."
  expect tab.is_checked("Right of Otis")
  tab.click("Between Waffles and Grandpa")
  expect tab.screen() == before
}

test "a review comes back as it was, with the photographer in the same gap" {
  set_time_limit(120s)
  tab = open_paused(beach_42)
  shoot(tab, 2, "Between Waffles and Grandpa")
  before = tab.screen()
  tab.reload()
  expect tab.screen() == before and tab.is_visible("Wind the film on")
  expect tab.is_checked("Between Waffles and Grandpa")
}

test "an open album is open again, after a reload or Back" {
  set_time_limit(120s)
  tab = open_paused(beach_42)
  take_two_at_the_beach(tab)
  finish_at_the_beach(tab)
  before = tab.screen()
  tab.reload()
  expect tab.screen() == before and tab.count(css(".album .print")) == 4
  tab.click(each("New family", "Next: Wedding"))
  expect tab.is_visible("4 exposures left")
  tab.back()
  expect tab.screen() == before
}

test "a timer that was left running comes back as the review of its picture, in silence" {
  set_time_limit(120s)
  tab = open_paused(beach_42)
  tab.click("Right of Otis")
  tab.click("Start the timer")
  wait(3100ms)
  heard = Speaker.play.calls.size
  if each(true, false) {
    tab.reload()
  } else {
    tab.click("New family")
    tab.back()
  }

  expect tab.is_visible("Wind the film on") and standing(tab) == "3 exposures left, 4 of 7"
  expect stage(tab)
    == "Uncle Sal is posing nicely. Waffles is smiling. Grandpa is posing nicely. Dad is on the phone. Otis is posing nicely."
  wait(12s)
  expect heard > 0 and Speaker.play.calls.size == heard
}

test "the stars count for a picture whose timer was left running" {
  set_time_limit(120s)
  tab = open_paused("/")
  shoot_and_wind_on(tab, 7, "Left of Waffles")
  tab.reload()
  tab.click("Wait 1 s")
  tab.click("Between Waffles and Mimi")
  tab.click("Start the timer")
  wait(4100ms)
  expect stars(tab, "nav [aria-current]") == "0 of 3 stars"
  tab.reload()
  expect standing(tab) == "2 exposures left, 5 of 5"
  expect stars(tab, "nav [aria-current]") == "3 of 3 stars"
  tab.click("Open the album")
  expect tab.count(css(".page")) == 2
}

test "a hint before any press outlasts a reload, but not starting again" {
  set_time_limit(120s)
  tab = open_tab("/")
  first_second = tab.screen()
  tab.click("Hint")
  tab.reload()
  expect tab.screen() == "{first_second}\n[Try this family again]"
  tab.click("Pause")
  win_at_lunch(tab)
  expect stars(tab, ".album") == "2 of 3 stars"
  tab.reload()
  expect stars(tab, ".album") == "2 of 3 stars"
  tab.click("Try this family again")
  expect tab.has_text(css("dialog"), "Drop 2 pictures and")
  tab.click("Start again")
  win_at_lunch(tab)
  expect stars(tab, ".album") == "3 of 3 stars"
}

test "a hint after a picture keeps its cost, but not its moment or its lifted fog" {
  set_time_limit(120s)
  tab = open_paused("/")
  shoot_and_wind_on(tab, 7, "Left of Waffles")
  tab.click("Hint")
  expect tab.count(css(".fog")) == 0
  tab.reload()
  expect tab.count(css(".fog")) == 2 and coach(tab).starts_with("Still to catch")
  shoot(tab, 1, "Between Waffles and Mimi")
  tab.click("Open the album")
  expect stars(tab, ".album") == "2 of 3 stars"
}

test "a swap comes back paused at its own second, and starting again restores the first row" {
  set_time_limit(120s)
  tab = open_paused(beach_42)
  shoot_and_wind_on(tab, 0, "Right of Otis")
  tab.click("Swap Uncle Sal and Waffles")
  swapped = tab.screen()
  wait_for(tab, 4)
  tab.reload()
  wait(5s)
  expect tab.screen() == swapped and tab.is_visible("Paused")
  expect row(tab).starts_with("Waffles") and swaps_left(tab) == "1 swap left"
  expect standing(tab) == "3 exposures left, 4 of 7"
  shoot(tab, 4, "Between Dad and Otis")
  expect on_the_roll(tab, 2)
    == "Waffles is barking. Uncle Sal is posing nicely. Grandpa is laughing. Dad is smiling. Otis is laughing."
  tab.click("Try this family again")
  tab.click("Start again")
  for _ in 0..2 {
    expect row(tab).starts_with("Uncle Sal") and swaps_left(tab) == "2 swaps left"
    tab.reload()
  }
}

test "a swap before any picture is kept too, and starting again drops it without asking" {
  tab = open_paused("/")
  first_second = tab.screen()
  wait_for(tab, 3)
  tab.click("Swap Waffles and Mimi")
  swapped = tab.screen()
  tab.reload()
  wait(5s)
  expect tab.screen() == swapped and swaps_left(tab) == "1 swap left"
  tab.click("Try this family again")
  expect tab.screen() == first_second
}

test "a shoebox that's brought back has each picture in its own row" {
  set_time_limit(120s)
  tab = open_paused("/")
  for swap in ["Swap Mimi and Grandpa", "Swap Grandpa and Mimi"] {
    tab.click(swap)
    shoot_and_wind_on(tab, 0, "Left of Waffles")
  }

  // These are at the same seconds of the cycle as in `win_at_lunch`.
  shoot_and_wind_on(tab, 9, "Left of Waffles")
  shoot(tab, 1, "Between Waffles and Mimi")
  first = on_the_roll(tab, 1)
  tab.click("Open the album")
  tab.reload()
  expect first.split_text(". ").list().map(part => Text(part.cut(' ').0))
    == ["Waffles", "Grandpa", "Mimi"]
  expect tab.attribute(css(".shoebox figure:first-child .print"), "aria-label") == first
}

test "starting again asks first, and drops the pictures but not the stars" {
  set_time_limit(120s)
  tab = open_paused(beach_42)
  take_two_at_the_beach(tab)
  before = tab.screen()
  tab.click("Try this family again")
  expect tab.has_text(css("dialog"), "Drop 2 pictures and")
  if each(true, false) { tab.click("Keep my pictures") } else { tab.press("escape") }
  expect tab.screen() == before
  tab.reload()
  tab.click("Between Waffles and Grandpa")
  expect tab.screen() == before
  tab.click("Try this family again")
  tab.click("Start again")
  expect standing(tab) == "4 exposures left, 0 of 7" and tab.is_focused("Start the timer")
  tab.reload()
  expect standing(tab) == "4 exposures left, 0 of 7" and tab.count(css(".roll .print")) == 0
  expect stars(tab, "nav [aria-current]") == "1 of 3 stars"
}

test "starting again is offered once there's a picture or a hint, but not while the timer runs" {
  set_time_limit(120s)
  tab = open_paused("/")
  tab.click("Wait 1 s")
  expect not tab.is_visible("Try this family again")
  tab.click("Hint")
  for _ in 0..2 {
    expect tab.is_visible("Try this family again")
    tab.click("Start the timer")
    wait(9500ms)
    expect not tab.is_visible("Try this family again")
    wait(1s)
    expect tab.is_visible("Try this family again")
    tab.click(css("#shutter"))
  }
}

test "with only a hint to drop, starting again doesn't ask, and brings back the fog" {
  set_time_limit(120s)
  tab = open_paused("/")
  tab.click("Hint")
  tab.click("Try this family again")
  expect tab.count(css("dialog")) == 0 and tab.count(css(".fog")) == 2
  expect not tab.is_visible("Try this family again") and tab.is_focused("Start the timer")
  tab.reload()
  tab.click("Pause")
  win_at_lunch(tab)
  expect stars(tab, ".album") == "3 of 3 stars"
}

test "the clock stands still while the question is asked, and the keys do nothing" {
  set_time_limit(120s)
  tab = open_tab("/")
  shoot_and_wind_on(tab, 0, "Left of Waffles")
  before = tab.screen()
  tab.click("Try this family again")
  expect tab.has_text(css("dialog"), "Drop 1 picture and")
  for key in ["h", "s", "w"] { tab.press(key) }

  wait(5500ms)
  tab.click("Keep my pictures")
  expect tab.screen() == before
  wait(1500ms)
  expect tab.screen() != before
}

test "going Back while the question is asked drops nothing from either family" {
  set_time_limit(120s)
  tab = open_paused(beach_42)
  shoot(tab, 0, "Right of Otis")
  tab.click("New family")
  shoot(tab, 0, css(".gaps label:first-child input"))
  tab.click("Try this family again")
  tab.back()
  expect tab.count(css("dialog")) == 0 and standing(tab) == "3 exposures left, 4 of 7"
  tab.forward()
  expect tab.count(css("dialog")) == 0 and tab.is_visible("3 exposures left")
}

fn click_occasion(tab: BrowserTab, title: Str) { tab.click(css("nav a", showing: title)) }

test "an occasion's link leads back to its album, and an address with no number to family 1" {
  set_time_limit(120s)
  tab = open_paused(beach_42)
  take_two_at_the_beach(tab)
  tab.reload()
  finish_at_the_beach(tab)
  captions = tab.texts(css("figcaption"))
  click_occasion(tab, "Wedding")
  expect tab.address() == "/?occasion=wedding&family=1"
  click_occasion(tab, "Beach Day")
  expect tab.address() == beach_42 and tab.texts(css("figcaption")) == captions
  expect tab.texts(css(".credit")).map(credit => credit.first_bytes(10))
    == ["Exposure 1", "Exposure 4"]
  expect tab.texts(css(".shoebox figcaption")).map(caption => caption.first_bytes(10))
    == ["Exposure 2", "Exposure 3"]
  expect tab.has_text(css(".tally"), "You met 6 of 7") and stars(tab, ".album") == "1 of 3 stars"
  tab.visit("/?occasion=beach")
  expect tab.is_visible("Left of Juno") and tab.is_visible("4 exposures left")
}

test "only starting the timer changes the family that the header and Next lead to" {
  set_time_limit(120s)
  tab = open_tab("/")
  for number in [9, 7] {
    tab.visit("/?occasion=birthday&family={number}")
    tab.click("Start the timer")
  }

  tab.visit("/?occasion=birthday&family=9")
  for control in ["Wind the film on", "Hint", "Try this family again", "Start again"] {
    tab.click(control)
  }

  click_occasion(tab, "Sunday Lunch")
  win_at_lunch(tab)
  if each(true, false) { tab.click("Next: Birthday") } else { click_occasion(tab, "Birthday") }
  expect tab.address() == "/?occasion=birthday&family=7" and tab.is_visible("Wind the film on")
}

test "winding on, a heart and a swap don't change the family that the header leads to" {
  set_time_limit(120s)
  tab = open_tab("/")
  for number in [9, 7] {
    tab.visit("/?occasion=birthday&family={number}")
    tab.click("Start the timer")
  }

  tab.visit("/?occasion=birthday&family=9")
  for control in ["Wind the film on", "Favorite exposure 1", css("#swap-1")] { tab.click(control) }

  expect swaps_left(tab) == "1 swap left"
  tab.visit("/")
  click_occasion(tab, "Birthday")
  expect tab.address() == "/?occasion=birthday&family=7"
}
