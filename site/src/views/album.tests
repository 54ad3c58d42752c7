import test_tabs { BrowserTab, css, open_tab }
import ../player {
  beach_42, click_heart, on_the_roll, open_paused, places, play_with_a_spare, run_the_timer,
  saved_stars, shoot, shoot_and_wind_on, standing, stars,
}

with test_tabs

test "the album has the fewest pictures that cover what was caught" {
  set_time_limit(120s)
  tab = open_tab("/")
  play_with_a_spare(tab)
  tab.click("Open the album")
  expect tab.texts(css(".tally"))
    == ["You met 5 of 5 requests. The album needs 2 of your 3 pictures to show it."]
  expect tab.texts(css(".credit")) == [
    "Exposure 2: Waffles and Mimi smiling together, and everyone looking well",
    "Exposure 3: Mimi and Grandpa smiling together, and Mimi and Grandpa looking well",
  ]
  expect tab.texts(css(".caption")) == [
    "Proof that Waffles and Mimi get along. It lasted one second.",
    "Mimi and Grandpa, thick as thieves. Waffles had something to add.",
  ]
  expect tab.attribute(css(".page:last-child .print"), "aria-label")
    == "Waffles is barking. Mimi is laughing. Grandpa is laughing."
  expect tab.texts(css(".shoebox figcaption")) == ["Exposure 1. Grandpa was asked nicely not to."]
  expect stars(tab, ".album") == "3 of 3 stars" and tab.count(css(".missed")) == 0
}

// Takes all four pictures at the same second of the cycle.
fn waste_the_roll(tab: BrowserTab, second: Int) {
  for frame in 0..4 {
    shoot(tab, if frame == 0 { second } else { 2 }, "Right of Grandpa")
    tab.click(if frame < 3 { "Wind the film on" } else { "Open the album" })
  }
}

test "when the film runs out, the album says what was missed" {
  set_time_limit(120s)
  tab = open_tab("/")
  waste_the_roll(tab, 1)  // Grandpa is making a face at 11.
  expect tab.texts(css(".tally"))
    == ["You met 2 of 5 requests. The album needs 1 of your 4 pictures to show it."]
  expect tab.texts(css(".missed")) == [
    "Never caught: Mimi and Grandpa smiling together, Waffles and Mimi smiling together, and Grandpa looking well.",
  ]
  expect tab.count(css(".page")) == 1 and tab.count(css(".shoebox figure")) == 3
  expect stars(tab, ".album") == "0 of 3 stars"
  tab.click("Try this family again")
  tab.click("Start again")
  expect tab.is_visible("4 exposures left") and tab.texts(css(".requests small")) == ["0 of 5"]
}

test "with everyone looking well and no pair caught, there's one star" {
  set_time_limit(120s)
  tab = open_tab("/")
  waste_the_roll(tab, 0)  // Nobody is doing anything at 10.
  expect tab.texts(css(".album h2")) == ["Sunday Lunch: everyone has a good one"]
  expect stars(tab, ".album") == "1 of 3 stars" and tab.count(css(".album .stars .won")) == 1
}

test "an album that's longer than par gets two stars, which go to its own occasion" {
  set_time_limit(120s)
  tab = open_tab("/?occasion=beach")

  // Only the first has Waffles looking well, and each of the others has one of the pairs.
  shoot_and_wind_on(tab, 0, "Left of Juno")
  shoot_and_wind_on(tab, 3, "Between Waffles and Dad")
  shoot(tab, 7, "Between Dad and Mom")
  tab.click("Open the album")
  expect tab.texts(css(".tally"))
    == ["You met 7 of 7 requests. The album needs 3 of your 3 pictures to show it."]
  expect stars(tab, ".album") == "2 of 3 stars" and tab.count(css(".shoebox")) == 0
  tab.click("Next: Wedding")
  expect tab.count(css(".traits")) == 6
  expect saved_stars(tab) == [0, 0, 2, 0, 0]
}

test "stars outlast a reload and a worse sitting, even if the album was never opened" {
  set_time_limit(120s)
  tab = open_tab("/")
  expect stars(tab, "nav [aria-current]") == "0 of 3 stars"
  play_with_a_spare(tab)
  tab.visit("/?family=6")
  expect stars(tab, "nav [aria-current]") == "3 of 3 stars"
  tab.visit("/")
  tab.click("Try this family again")
  tab.click("Start again")
  tab.reload()
  shoot(tab, 0, "Between Waffles and Mimi")
  expect stars(tab, "nav [aria-current]") == "3 of 3 stars"
  expect stars(tab, "nav a:nth-child(2)") == "0 of 3 stars"
}

test "if no request is met, the album is empty and says why" {
  set_time_limit(120s)

  // In this family, everyone is fidgeting ten seconds after a press at 11.
  tab = open_tab("/?family=6")
  waste_the_roll(tab, 11)
  expect tab.texts(css(".tally")) == ["You met none of the 5 requests, so the album is empty."]
  expect tab.count(css(".page")) == 0 and tab.count(css(".shoebox figure")) == 4

  // A favorite is still shown, with nothing to its credit.
  click_heart(tab, 3)
  expect places(tab) == "- | 3 | 1 2 4" and tab.texts(css(".credit")) == ["Exposure 3"]
  expect tab.has_text(css(".caption"), "The one we don't talk about.")
  expect tab.has_text(css(".tally"), "so the album is empty.")
}

test "a clever row beats par, and gets a ribbon" {
  set_time_limit(120s)
  tab = open_paused("/?family=4")
  tab.click("Swap Kai and Grandpa")
  shoot(tab, 8, "Right of Kai")
  expect on_the_roll(tab, 1) == "Pepper is smiling. Grandpa is laughing. Kai is smiling."
  expect standing(tab) == "3 exposures left, 5 of 5"
  tab.click("Open the album")
  expect tab.count(css(".page")) == 1 and stars(tab, ".album") == "3 of 3 stars"
  expect tab.is_visible("Under par")
  expect tab.texts(css(".tally")) == ["You met 5 of 5 requests. Your one picture shows it."]
}

test "a hint that finds the one picture gets no ribbon" {
  set_time_limit(120s)
  tab = open_paused("/?family=4")
  for control in ["Swap Kai and Grandpa", "Hint"] { tab.click(control) }

  run_the_timer(tab)
  tab.click("Open the album")
  expect tab.count(css(".page")) == 1 and stars(tab, ".album") == "2 of 3 stars"
  expect not tab.is_visible("Under par")
}

// The first place at the beach is 140 units in, and only the dog has a tail.
fn has_dog_first(tab: BrowserTab, drawing: Str) -> Bool {
  tab.count(css("{drawing} [transform^='translate(140 '] .tail")) == 1
}

test "each picture in the album has its own row, and is credited with people and not places" {
  set_time_limit(120s)
  tab = open_paused(beach_42)
  shoot_and_wind_on(tab, 0, "Right of Otis")
  tab.click("Swap Uncle Sal and Waffles")
  shoot(tab, 4, "Between Dad and Otis")
  second = "Waffles is barking. Uncle Sal is posing nicely. Grandpa is laughing. Dad is smiling. Otis is laughing."
  expect on_the_roll(tab, 2) == second and on_the_roll(tab, 1).starts_with("Uncle Sal is")
  expect standing(tab) == "2 exposures left, 7 of 7"
  tab.click("Open the album")
  expect stars(tab, ".album") == "3 of 3 stars" and not tab.is_visible("Under par")
  expect tab.count(css(".page")) == 2
  expect not has_dog_first(tab, ".page:first-child") and has_dog_first(tab, ".page:last-child")
  expect tab.attribute(css(".page:last-child .print"), "aria-label") == second
  expect tab.texts(css(".credit"))[1]
    == "Exposure 2: Dad and Otis smiling together, Grandpa and Otis smiling together, and Uncle Sal, Grandpa, Dad and Otis looking well"
}
