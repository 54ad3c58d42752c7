// Where the keyboard's focus is.
import random
import test_tabs { BrowserTab, css, open_tab }
import ./player { FakeSpeaker, open_paused }
import ./sound { Speaker }

with test_tabs, Speaker = FakeSpeaker {}

fn is_picked_and_focused(tab: BrowserTab, gap: Str) -> Bool {
  tab.is_checked(gap) and tab.is_focused(gap)
}

test "the focus follows the arrows from a gap, so Space keeps the gap that they picked" {
  tab = open_paused("/")
  tab.focus("Right of Grandpa")
  for key in ["left", "left", "left", "left", "space"] { tab.press(key) }

  expect is_picked_and_focused(tab, "Left of Waffles")
  tab.click("Between Waffles and Mimi")
  for key in ["right", "space"] { tab.press(key) }

  expect is_picked_and_focused(tab, "Between Mimi and Grandpa")
  tab.press_in("Start the timer", "left")
  expect tab.is_checked("Between Waffles and Mimi") and tab.is_focused("Start the timer")
}

type Step = key(Text) | focus_a_gap | click_a_gap | drag_off_a_gap | swap_in_another_tab

const steps: List<Step> = [
  :key("left"), :key("right"), :key("up"), :key("down"), :key("space"), :key("tab"),
  :key("shift+tab"), :key("shift+left"), :key("x"), :key("h"), :key("w"), :key("?"), :key("escape"),
  :focus_a_gap, :click_a_gap, :drag_off_a_gap, :swap_in_another_tab,
]

fn gap_at(place: Int) -> Text { css(".gaps label:nth-child({place + 1}) input") }

test "whatever moves the focus or the pick, a gap that has the focus is the picked one" {
  set_time_limit(120s)
  var dice = random.new(each(0..4))
  for first in steps {
    (tab, other) = (open_tab("/", browser: "{first}"), open_tab("/", browser: "{first}"))
    tab.click(gap_at(dice.below(3)))
    for step in [first, steps[dice.below(steps.size)], steps[dice.below(steps.size)]] {
      gap = gap_at(dice.below(4))
      match step {
        :key(key) => tab.press(key)
        :swap_in_another_tab => other.press_in(gap_at(1), "x")
        _ if tab.count(css("dialog, .gaps:disabled")) > 0 => continue
        :focus_a_gap => tab.focus(gap)
        :click_a_gap => tab.click(gap)
        :drag_off_a_gap => tab.drag(gap, css("h1"))
      }

      expect tab.count(css(".gaps input:focus:not(:checked)")) == 0
    }

    for opened in [tab, other] { opened.close() }
  }
}
