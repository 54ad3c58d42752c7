import test_tabs { css, open_blank_tab, open_tab, wait }
import ../player { shoot }

with test_tabs

test "winding on twice by accident doesn't spend the next exposure" {
  set_time_limit(120s)
  tab = open_tab("/")
  shoot(tab, 0, "Left of Waffles")
  match each("mouse", "s", "enter") {
    "mouse" => tab.double_click(css("#shutter"))
    key => {
      tab.key_down(key)
      tab.key_repeat(key)
      tab.key_up(key)
    }
  }

  expect tab.is_visible("Start the timer")
}

test "a double tap that winds on doesn't spend the next exposure" {
  set_time_limit(120s)
  tab = open_blank_tab()
  tab.add_touch_screen()
  tab.visit("/")
  shoot(tab, 0, "Left of Waffles")
  for _ in 0..2 { tab.tap(css("#shutter")) }

  expect tab.is_visible("Start the timer")
  wait(600ms)
  tab.tap(css("#shutter"))
  expect tab.is_visible("Say cheese…")
}
