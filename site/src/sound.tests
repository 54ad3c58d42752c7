import test_tabs { open_tab, wait }
import ./player { FakeSpeaker, run_the_timer }

with test_tabs, Speaker = FakeSpeaker {}

test "the page sounds from the press to the click, and at no other time" {
  tab = open_tab("/")
  wait(12500ms)
  expect Speaker.play.calls.size == 0
  tab.click("Start the timer")
  wait(500ms)

  // There's a beep each second, and three from 7 on. Mimi makes a face at 2 and Grandpa snores at
  // 3, with a note each. He laughs at 4 and 6, with four. The bump at 5 has one, and the bark at 5,
  // the wail at 8 and the click have two.
  var heard = 0
  for notes in [1, 1, 2, 2, 5, 4, 5, 3, 5, 3, 2] {
    heard += notes
    expect Speaker.play.calls.size == heard
    wait(1s)
  }

  tab.click("Wind the film on")
  wait(12s)
  expect Speaker.play.calls.size == heard
}

test "Mute silences a timer that's running, and every tab, until it's pressed again" {
  tab = open_tab("/")
  tab.click("Start the timer")
  tab.click("Mute")
  heard = Speaker.play.calls.size
  other = open_tab("/?occasion=winter")
  run_the_timer(other)
  expect Speaker.play.calls.size == heard
  other.click("Mute")
  tab.click("Wind the film on")
  tab.click("Start the timer")
  expect Speaker.play.calls.size > heard
}
