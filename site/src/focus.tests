// Where the keyboard's focus is.
import random
import test_tabs { BrowserTab, css, open_tab }
import ./player { FakeSpeaker, open_paused }
import ./sound { Speaker }

with test_tabs, Speaker = FakeSpeaker {}

fn is_picked_and_focused(tab: BrowserTab, gap: Str) -> Bool {
  tab.is_checked(gap) and tab.is_focused(gap)
}

test "the focus follows the arrows from a gap, so Space keeps the gap that they picked" {
  tab = open_paused("/")
  tab.focus("Right of Grandpa")
  for key in ["left", "left", "left", "left", "space"] { tab.press(key) }

  expect is_picked_and_focused(tab, "Left of Waffles")
  tab.click("Between Waffles and Mimi")
  for key in ["right", "space"] { tab.press(key) }

  expect is_picked_and_focused(tab, "Between Mimi and Grandpa")
  tab.press_in("Start the timer", "left")
  expect tab.is_checked("Between Waffles and Mimi") and tab.is_focused("Start the timer")
}

test "a hint takes the focus from a gap to the camera, and picks its own gap" {
  tab = open_paused("/")
  tab.press_in("Right of Grandpa", "h")
  expect tab.is_focused("Start the timer") and not tab.is_checked("Right of Grandpa")
}

test "the focus stays among the gaps when another tab's swap picks the last one" {
  (tab, other) = (open_paused("/"), open_paused("/"))
  tab.click("Left of Waffles")
  other.click("Swap Waffles and Mimi")
  expect is_picked_and_focused(tab, "Right of Grandpa")
}

type Step = key(Text) | focus_a_gap | click_a_gap | drag_off_a_gap | swap_in_another_tab

const steps: List<Step> = [
  :key("left"), :key("right"), :key("up"), :key("down"), :key("space"), :key("tab"),
  :key("shift+tab"), :key("shift+left"), :key("x"), :key("h"), :key("w"), :key("?"), :key("escape"),
  :focus_a_gap, :click_a_gap, :drag_off_a_gap, :swap_in_another_tab,
]

fn gap_at(place: Int) -> Text { css(".gaps label:nth-child({place + 1}) input") }

test "whatever moves the focus or the pick, a gap that has the focus is the picked one" {
  set_time_limit(120s)
  first = each(0..steps.size)
  var dice = random.new(first)
  (tab, other) = (open_tab("/"), open_tab("/"))
  tab.click(gap_at(1))
  for step in [steps[first]] + List.filled_by(8, _ => steps[dice.below(steps.size)]) {
    gap = gap_at(dice.below(4))
    match step {
      :key(key) => tab.press(key)
      :swap_in_another_tab => for key in ["left", "x"] { other.press(key) }
      _ if tab.count(css("dialog, .gaps:disabled")) > 0 => continue
      :focus_a_gap => tab.focus(gap)
      :click_a_gap => tab.click(gap)
      :drag_off_a_gap => tab.drag(gap, css("h1"))
    }

    expect tab.count(css(".gaps input:focus:not(:checked)")) == 0
  }
}
