// Marking a favorite picture, on the roll and once the album is open.
import test_tabs { BrowserTab, css, open_blank_tab, wait }
import ./player {
  FakeSpeaker, beach_42, click_heart, finish_at_lunch, hearts, on_the_roll, open_paused, places,
  play_with_a_spare, shoot, shoot_and_wind_on, stage, standing, stars, take_first_at_lunch,
  take_two_at_lunch,
}
import ./sound { Speaker }

with test_tabs, Speaker = FakeSpeaker {}

test "each picture on the roll has a heart, and at most one is lit" {
  set_time_limit(120s)
  tab = open_paused("/")
  expect tab.count(css(".heart")) == 0
  take_two_at_lunch(tab)
  expect tab.count(css(".roll .heart")) == 2 and hearts(tab).is_empty()
  before = tab.screen()
  for exposure in [1, 2] {
    click_heart(tab, exposure)
    expect hearts(tab) == [exposure]
  }

  click_heart(tab, 2)
  expect hearts(tab).is_empty() and tab.screen() == before
}

test "marking takes no second, and doesn't pause, resume or hold up the clock" {
  set_time_limit(120s)
  tab = open_paused("/")
  take_first_at_lunch(tab)
  poses = stage(tab)
  click_heart(tab, 1)
  wait(3s)
  expect stage(tab) == poses and tab.is_visible("Paused")
  tab.click("Resume")
  wait(900ms)
  click_heart(tab, 1)
  expect stage(tab) == poses and not tab.is_visible("Paused")
  wait(200ms)
  expect stage(tab) != poses
}

test "a heart given while the timer runs is kept at once, along with the press" {
  set_time_limit(120s)
  tab = open_paused("/")
  take_first_at_lunch(tab)
  tab.click("Start the timer")
  wait(3s)
  click_heart(tab, 1)
  tab.reload()
  expect hearts(tab) == [1] and standing(tab).starts_with("2 exposures left")
}

test "Tab reaches a heart, Space and Enter work it, and a held key marks once" {
  set_time_limit(120s)
  tab = open_paused("/")
  shoot(tab, 0, "Between Waffles and Mimi")
  tab.press("tab")
  expect tab.is_focused("Favorite exposure 1")
  tab.key_down("enter")
  tab.key_repeat("enter")
  tab.key_up("enter")
  expect hearts(tab) == [1]
  tab.press("space")
  expect hearts(tab).is_empty() and tab.is_visible("Wind the film on")
}

test "on a phone, a heart is a finger wide and takes a tap" {
  set_time_limit(120s)
  tab = open_blank_tab()
  tab.add_touch_screen()
  tab.resize(320, 640)
  tab.visit("/")
  tab.click("Pause")
  take_two_at_lunch(tab)
  frames = tab.bounding_boxes(css(".roll li"))
  for at, heart in tab.bounding_boxes(css(".heart")) {
    expect heart.width >= 44.0 and 44.0 <= heart.height <= frames[at].height
  }

  tab.tap("Favorite exposure 2")
  expect hearts(tab) == [2]
}

fn tally(tab: BrowserTab) -> Text { tab.texts(css(".tally")).join("") }

test "a picture that's marked in the shoebox takes the place of one that's as good" {
  set_time_limit(120s)
  tab = open_paused("/")
  take_two_at_lunch(tab)
  finish_at_lunch(tab)
  expect places(tab) == "1 3 | - | 2" and hearts(tab).is_empty()
  expect tally(tab).starts_with("You met 5 of 5") and stars(tab, ".album") == "3 of 3 stars"
  before = tab.screen()
  click_heart(tab, 2)
  expect places(tab) == "2 3 | - | 1" and hearts(tab) == [2]
  expect tab.count(css(".page:first-child [aria-label*='Grandpa is making a face']")) == 1
  expect stars(tab, ".album") == "3 of 3 stars"

  // The focus has followed the picture, so the same key sends it back.
  tab.press("enter")
  expect tab.screen() == before and hearts(tab).is_empty()
  expect tab.is_focused("Favorite exposure 2")
}

test "a double click in the shoebox doesn't pass the heart to the picture that moves in" {
  set_time_limit(120s)
  tab = open_paused("/")
  take_two_at_lunch(tab)
  finish_at_lunch(tab)
  tab.resize(1280, 1200)
  wait(1s)
  tab.double_click("Favorite exposure 2")
  expect hearts(tab) == [2]
}

test "a heart given under review outlasts a reload, but not starting again" {
  set_time_limit(120s)
  tab = open_paused("/")
  take_two_at_lunch(tab)
  click_heart(tab, 2)
  tab.reload()
  expect tab.is_visible("Wind the film on") and hearts(tab) == [2]
  finish_at_lunch(tab)
  expect places(tab) == "2 3 | - | 1" and hearts(tab) == [2]
  tab.click("Try this family again")
  tab.click("Start again")
  take_two_at_lunch(tab)
  finish_at_lunch(tab)
  expect places(tab) == "1 3 | - | 2" and hearts(tab).is_empty()
}

test "the album is made up again each time that the heart moves" {
  set_time_limit(120s)
  tab = open_paused(beach_42)
  for gap in [
    "Between Uncle Sal and Waffles",
    "Left of Uncle Sal",
    "Right of Otis",
    "Between Dad and Otis",
  ] {
    shoot(tab, 0, gap)
    tab.click(css("#shutter"))
  }

  expect places(tab) == "1 2 | - | 3 4"
  click_heart(tab, 3)
  expect places(tab) == "1 3 | - | 2 4"
  click_heart(tab, 4)
  for _ in 0..2 {
    expect places(tab) == "3 4 | - | 1 2" and hearts(tab) == [4]
    expect tally(tab).starts_with("You met 5 of 7") and stars(tab, ".album") == "1 of 3 stars"
    tab.reload()
  }

  click_heart(tab, 2)
  expect places(tab) == "1 2 | - | 3 4" and hearts(tab) == [2]
}

// Whoever is on the far left of each page is described first.
fn leftmost(tab: BrowserTab) -> List<Text> {
  List.filled_by(tab.count(css(".page")), at => {
    poses = tab.attribute(css(".page:nth-child({at + 1}) .print"), "aria-label") else ""
    Text(poses.cut_text(" is ").0)
  })
}

test "marking doesn't delay the shutter, and the favorite keeps its own row in the album" {
  set_time_limit(120s)
  tab = open_paused(beach_42)
  shoot_and_wind_on(tab, 0, "Right of Otis")
  tab.click("Swap Uncle Sal and Waffles")
  for gap in ["Between Uncle Sal and Grandpa", "Left of Waffles"] { shoot_and_wind_on(tab, 0, gap) }

  tab.click("Between Uncle Sal and Grandpa")
  tab.click("Start the timer")
  wait(3700ms)
  click_heart(tab, 2)
  wait(6200ms)
  expect tab.is_visible("1 exposure left")
  wait(200ms)
  tab.click("Open the album")
  expect places(tab) == "2 3 | - | 1 4" and leftmost(tab) == ["Waffles", "Waffles"]
  expect stars(tab, ".album") == "1 of 3 stars"
  click_heart(tab, 2)
  expect places(tab) == "1 3 | - | 2 4" and leftmost(tab) == ["Uncle Sal", "Waffles"]
}

test "an only picture can be the favorite, and keeps its ribbon" {
  set_time_limit(120s)
  tab = open_paused("/?family=4")
  tab.click("Swap Kai and Grandpa")
  shoot(tab, 8, "Right of Kai")
  tab.click("Open the album")
  click_heart(tab, 1)
  expect hearts(tab) == [1] and places(tab) == "1 | - | -" and tab.count(css(".shoebox")) == 0
  expect tally(tab) == "You met 5 of 5 requests. Your one picture shows it."
  expect stars(tab, ".album") == "3 of 3 stars" and tab.is_visible("Under par")
}

test "a favorite that would make the album longer is shown apart from it, at full size" {
  set_time_limit(120s)
  tab = open_paused("/")
  play_with_a_spare(tab)
  click_heart(tab, 1)
  poses = on_the_roll(tab, 1)
  tab.click("Open the album")
  expect places(tab) == "2 3 | 1 | -" and hearts(tab) == [1] and tab.count(css(".shoebox")) == 0
  expect tally(tab) == "You met 5 of 5 requests. The album needs 2 of your 3 pictures to show it."
  expect stars(tab, ".album") == "3 of 3 stars" and tab.is_visible("Your favorite")
  expect tab.attribute(css(".apart .print"), "aria-label") == poses
  expect tab.texts(css(".apart .caption"))
    == ["A good one of Waffles and Mimi. Grandpa was asked nicely not to."]
  for width in [360, 1000, 1280] {
    tab.resize(width, 800)
    wait(1s)

    // A page is tilted, which makes its box a little wider.
    page = tab.bounding_box(css(".pages .page:first-child .print"))
    expect tab.bounding_box(css(".apart .print")).width >= page.width * 0.99
    expect not tab.overflows_horizontally(css("html"))
  }

  click_heart(tab, 1)
  expect places(tab) == "2 3 | - | 1" and not tab.is_visible("Your favorite")
}
