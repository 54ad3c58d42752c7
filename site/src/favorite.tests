// Marking a favorite picture, on the roll and once the album is open.
import test_tabs { BrowserTab, css, open_blank_tab, wait }
import ./player { FakeSpeaker, hearts, mark, open_paused, shoot, stage, standing }
import ./sound { Speaker }

with test_tabs, Speaker = FakeSpeaker {}

fn take_two_at_lunch(tab: BrowserTab) {
  shoot(tab, 0, "Between Waffles and Mimi")
  tab.click("Wind the film on")
  shoot(tab, 3, "Between Waffles and Mimi")
}

test "each picture on the roll has a heart, and at most one is lit" {
  set_time_limit(120s)
  tab = open_paused("/")
  expect tab.count(css(".heart")) == 0
  take_two_at_lunch(tab)
  expect tab.count(css(".roll .heart")) == 2 and hearts(tab).is_empty()
  before = tab.screen()
  for exposure in [1, 2] {
    mark(tab, exposure)
    expect hearts(tab) == [exposure]
  }

  mark(tab, 2)
  expect hearts(tab).is_empty() and tab.screen() == before
}

test "marking takes no second, and doesn't pause, resume or hold up the clock" {
  set_time_limit(120s)
  tab = open_paused("/")
  shoot(tab, 0, "Between Waffles and Mimi")
  tab.click("Wind the film on")
  poses = stage(tab)
  mark(tab, 1)
  wait(3s)
  expect stage(tab) == poses and tab.is_visible("Paused")
  tab.click("Resume")
  wait(900ms)
  mark(tab, 1)
  expect stage(tab) == poses and not tab.is_visible("Paused")
  wait(200ms)
  expect stage(tab) != poses
}

test "a heart given while the timer runs is kept at once, along with the press" {
  set_time_limit(120s)
  tab = open_paused("/")
  shoot(tab, 0, "Between Waffles and Mimi")
  tab.click("Wind the film on")
  tab.click("Start the timer")
  wait(3s)
  mark(tab, 1)
  tab.reload()
  expect hearts(tab) == [1] and standing(tab).starts_with("2 exposures left")
}

test "Tab reaches a heart, Space and Enter work it, and a held key marks once" {
  set_time_limit(120s)
  tab = open_paused("/")
  shoot(tab, 0, "Between Waffles and Mimi")
  tab.press("tab")
  expect tab.is_focused("Favorite exposure 1")
  tab.key_down("enter")
  tab.key_repeat("enter")
  tab.key_up("enter")
  expect hearts(tab) == [1]
  tab.press("space")
  expect hearts(tab).is_empty() and tab.is_visible("Wind the film on")
}

test "on a phone, a heart is a finger wide and takes a tap" {
  set_time_limit(120s)
  tab = open_blank_tab()
  tab.add_touch_screen()
  tab.resize(320, 640)
  tab.visit("/")
  tab.click("Pause")
  take_two_at_lunch(tab)
  frames = tab.bounding_boxes(css(".roll li"))
  for at, heart in tab.bounding_boxes(css(".heart")) {
    expect heart.width >= 44.0 and 44.0 <= heart.height <= frames[at].height
  }

  tab.tap("Favorite exposure 2")
  expect hearts(tab) == [2]
}
