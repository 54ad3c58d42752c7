// What the browser keeps, when it's old or damaged, or can't be saved.
import test_tabs { css, open_blank_tab }
import ./player {
  FakeSpeaker, beach_42, beach_key, click_heart, first_beach_row, hearts, open_paused, open_saved,
  places, row, saved, shoot, shoot_two_families, standing, stars, swaps_left, warning,
}
import ./sound { Speaker }

with test_tabs, Speaker = FakeSpeaker {}

// This is what the version before swaps kept of one picture, run right of Otis at once.
const saved_before_swaps = `{"presses":[{"second":36,"gap":5}],"is_wound_on":true,"had_hint":false}`

test "all that's done with a family leaves its neighbors' sittings as they were" {
  set_time_limit(120s)
  others = ["sitting/beach/4", "sitting/beach/43", "sitting/wedding/42"]
  theirs = saved([(40, 1)], true, had_hint: true)
  tab = open_blank_tab()
  for key in others { tab.store(:local, key, theirs) }

  tab.visit(beach_42)
  expect standing(tab) == "4 exposures left, 0 of 7"
  tab.click("Hint")
  shoot(tab, 0, "Right of Otis")
  for control in ["Wind the film on", "Try this family again", "Start again"] { tab.click(control) }

  for key in others { expect tab.stored(:local, key) == theirs }
}

test "a sitting that can't be read, or couldn't have been played, costs only itself" {
  set_time_limit(120s)
  (beach, lunch) = shoot_two_families()
  beach.store(:local, "progress", `{"best":{"beach":2}}`)
  for damaged in [
    saved([(36, 5), (46, 5), (56, 5), (66, 5), (76, 5)], false),
    saved([(36, 6)], false, had_hint: true),
    saved([(36, -1)], false),
    saved([(36, 5), (40, 5)], true),
    saved([((1 << 53) - 1, 5)], true),
    saved([(1 << 56, 5)], true),
    saved([(36, 5)], true, swaps: [(47, 0)]),
    saved([(36, 5)], true, swaps: [(47, 5)]),
    saved([(36, 5)], true, swaps: [(40, 1)]),
    saved([(36, 5)], true, swaps: [(47, 1), (48, 1), (49, 1)]),
    saved([(36, 5)], true, favorite: 1),
    saved([(36, 5)], true, favorite: -1),
    `{"presses":[{"second":36,"gap":5}]}`,
    `{"presses":[{"sec`,
    "",
  ] {
    beach.store(:local, beach_key, damaged)
    beach.reload()
    expect standing(beach) == "4 exposures left, 0 of 7" and not beach.is_visible("Paused")
    expect not beach.is_visible("Try this family again")
    expect stars(beach, "nav [aria-current]") == "2 of 3 stars"
  }

  beach.click("Start the timer")
  for tab in [beach, lunch] { tab.reload() }

  expect standing(beach) == "3 exposures left, 4 of 7"
  expect standing(lunch) == "3 exposures left, 3 of 5"
}

test "a sitting from before there were swaps plays on, but not with three before an exposure" {
  set_time_limit(120s)
  tab = open_saved("beach", 42, saved_before_swaps)
  expect standing(tab) == "3 exposures left, 4 of 7" and tab.count(css(".roll .print")) == 1
  expect row(tab) == first_beach_row and swaps_left(tab) == "2 swaps left"
  tab.click("Swap Uncle Sal and Waffles")
  shoot(tab, 4, "Between Dad and Otis")
  tab.click("Open the album")
  expect tab.count(css(".page")) == 2 and stars(tab, ".album") == "3 of 3 stars"
  expect tab.stored(:local, beach_key) == saved([(36, 5), (51, 4)], true, swaps: [(47, 1)])

  tab.store(:local, beach_key, saved([(36, 5), (51, 4)], true, swaps: [(47, 1), (48, 2), (49, 2)]))
  tab.reload()
  expect standing(tab) == "4 exposures left, 0 of 7" and row(tab) == first_beach_row
}

test "an album from before there were favorites has none, and keeps one from then on" {
  set_time_limit(120s)
  tab = open_saved("beach", 42, saved([(36, 1), (46, 0), (56, 5), (66, 4)], true))
  expect places(tab) == "1 2 | - | 3 4" and hearts(tab).is_empty()
  click_heart(tab, 3)
  tab.click(css("nav a", showing: "Sunday Lunch"))
  expect standing(tab) == "4 exposures left, 0 of 5"
  tab.back()
  expect places(tab) == "1 3 | - | 2 4" and hearts(tab) == [3]
}

test "a save with swaps, a hint and a favorite opens as its album" {
  text = `{"presses":[{"second":37,"gap":7},{"second":49,"gap":7},{"second":61,"gap":0},{"second":71,"gap":3}],"is_wound_on":true,"had_hint":true,"swaps":[{"second":37,"gap":6},{"second":61,"gap":1}],"favorite":2}`
  tab = open_saved("winter", 5, text)
  expect places(tab) == "3 4 | - | 1 2" and hearts(tab) == [3]
  expect stars(tab, ".album") == "0 of 3 stars"
  expect tab.texts(css(".tally"))
    == ["You met 7 of 10 requests. The album needs 2 of your 4 pictures to show it."]
  expect tab.texts(css(".album footer > *")) == ["Try this family again"]
}

// The family's habits come round every twelve seconds.
test "a sitting comes back and plays on, however long the wait before its press" {
  tab = open_saved("beach", 42, saved([(12 << 44, 5)], true))
  expect standing(tab) == "3 exposures left, 4 of 7"
  shoot(tab, 3, "Between Waffles and Grandpa")
  expect standing(tab) == "2 exposures left, 5 of 7"
}

test "stars and Mute from before sittings were kept still load, even beside a damaged link" {
  tab = open_blank_tab()
  tab.store(:local, "progress", `{"best":{"garden":3,"beach":1}}`)
  tab.store(:local, "muted", "true")
  tab.store(:local, "last-played", each(none, some(`{"families":{"beach":1000}}`)))
  tab.visit("/")
  expect stars(tab, "nav [aria-current]") == "3 of 3 stars"
  expect tab.attribute("Mute", "aria-pressed") == "true"
  tab.click(css("nav a", showing: "Beach Day"))
  expect tab.address() == "/?occasion=beach&family=1"
  expect stars(tab, "nav [aria-current]") == "1 of 3 stars"
}

test "if the browser can't save, the game plays on to the album, and says so" {
  set_time_limit(120s)
  tab = open_paused("/")
  tab.set_storage_full(true)
  expect not tab.is_visible(warning)
  shoot(tab, 7, "Left of Waffles")
  expect tab.is_visible(warning) and standing(tab) == "3 exposures left, 3 of 5"
  tab.click("Wind the film on")
  shoot(tab, 1, "Between Waffles and Mimi")
  tab.click("Open the album")
  expect tab.is_visible(warning) and stars(tab, ".album") == "3 of 3 stars"
}

test "once the browser can save again, the whole sitting is kept and the warning goes" {
  tab = open_paused(beach_42)
  tab.set_storage_full(true)
  shoot(tab, 0, "Right of Otis")
  expect tab.is_visible(warning)
  tab.set_storage_full(false)
  tab.click("Wind the film on")
  expect not tab.is_visible(warning)
  tab.reload()
  expect standing(tab) == "3 exposures left, 4 of 7"
}

test "waiting, pausing and picking save nothing, but a second hint saves what the first couldn't" {
  tab = open_paused(beach_42)
  tab.set_storage_full(true)
  tab.click("Hint")
  tab.set_storage_full(false)
  tab.click("Left of Uncle Sal")
  for key in ["x", "right", "left", "w", "p"] { tab.press(key) }

  expect tab.is_visible(warning) and tab.stored(:local, beach_key) is none
  tab.click("Hint")
  expect not tab.is_visible(warning)
  expect tab.stored(:local, beach_key) == saved([], true, had_hint: true)
}

test "a tab plays on if what's kept is erased or damaged, and its next move keeps it again" {
  tab = open_paused(beach_42)
  shoot(tab, 0, "Right of Otis")
  tab.store(:local, beach_key, each(none, some(`{"presses":[{"sec`)))
  tab.click("Wind the film on")
  expect tab.stored(:local, beach_key) == saved([(36, 5)], true)
}
