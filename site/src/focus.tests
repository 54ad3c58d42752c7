// Where the keyboard's focus is.
import test_tabs { BrowserTab }
import ./player { FakeSpeaker, open_paused }
import ./sound { Speaker }

with test_tabs, Speaker = FakeSpeaker {}

fn is_picked_and_focused(tab: BrowserTab, gap: Str) -> Bool {
  tab.is_checked(gap) and tab.is_focused(gap)
}

test "the focus follows the arrows from a gap, so Space keeps the gap that they picked" {
  tab = open_paused("/")
  tab.focus("Right of Grandpa")
  for key in ["left", "left", "left", "left", "space"] { tab.press(key) }

  expect is_picked_and_focused(tab, "Left of Waffles")
  tab.click("Between Waffles and Mimi")
  for key in ["right", "space"] { tab.press(key) }

  expect is_picked_and_focused(tab, "Between Mimi and Grandpa")
  tab.press_in("Start the timer", "left")
  expect tab.is_checked("Between Waffles and Mimi") and tab.is_focused("Start the timer")
}
