import test_tabs { BrowserTab, css, open_blank_tab, open_tab, wait }
import ../player { coach, play_with_a_spare, run_the_timer, shoot, stage, stars, wait_for }

with test_tabs

fn seconds_left(tab: BrowserTab) -> Text { tab.texts(css(".seconds")).join("") }

test "the timer takes ten whole seconds, even if it's pressed late in one" {
  tab = open_tab("/")
  wait(900ms)
  tab.click("Start the timer")
  wait(9900ms)
  expect seconds_left(tab) == "1s" and tab.is_visible("4 exposures left")
  wait(200ms)
  expect seconds_left(tab) == "0s" and tab.is_visible("3 exposures left")
}

test "the photographer lands after five seconds, and sets off the neighbors" {
  tab = open_tab("/")
  tab.click("Right of Grandpa")
  tab.click("Between Waffles and Mimi")
  tab.click("Start the timer")
  wait(4500ms)
  expect tab.count(css(".stage .photographer")) == 0 and tab.count(css(".runner")) == 1
  wait(1s)
  expect tab.count(css(".stage .photographer")) == 1 and tab.count(css(".runner")) == 0
  wait(2s)
  expect stage(tab) == "Waffles is sneezing. Mimi is laughing. Grandpa is posing nicely."
}

test "once the timer has started, nothing can move the photographer or hold it up" {
  tab = open_tab("/")
  tab.click("Pause")
  tab.double_click("Start the timer")
  expect tab.is_disabled("Left of Waffles")
    and tab.is_disabled("Wait 1 s")
    and tab.is_disabled("Resume")
  wait(10500ms)
  expect tab.is_visible("3 exposures left")
}

test "the family holds still while paused, and can be stepped along" {
  tab = open_tab("/")
  wait_for(tab, 2)
  wait(30500ms)
  expect stage(tab) == "Waffles is posing nicely. Mimi is making a face. Grandpa is posing nicely."
  tab.click("Resume")
  wait(1500ms)
  expect stage(tab) == "Waffles is posing nicely. Mimi is making a face. Grandpa is snoring."
}

test "hints win a sitting, but not its third star" {
  set_time_limit(120s)
  tab = open_tab("/")
  for next in ["Wind the film on", "Open the album"] {
    expect tab.count(css(".fog")) == 2
    tab.click("Hint")
    wait(3s)
    expect coach(tab).starts_with("This is your moment") and tab.count(css(".fog")) == 0
    run_the_timer(tab)
    tab.click(next)
  }

  expect stars(tab, ".album") == "2 of 3 stars"
  expect tab.is_visible("For a third star, do it in an album of 2, with no hints.")
  tab.click("Try this family again")
  tab.click("Start again")
  play_with_a_spare(tab)
  expect stars(tab, "nav [aria-current]") == "3 of 3 stars"
}

test "one hint costs the third star, even if the other picture is the player's own" {
  set_time_limit(120s)
  tab = open_tab("/")
  tab.click("Hint")
  run_the_timer(tab)
  tab.click("Wind the film on")

  // The hint's click was at 7, and a press at 8 gets the other pair.
  shoot(tab, 1, "Left of Waffles")
  tab.click("Open the album")
  expect tab.texts(css(".tally"))
    == ["You met 5 of 5 requests. The album needs 2 of your 2 pictures to show it."]
  expect stars(tab, ".album") == "2 of 3 stars"
}

test "a hint stops vouching for the moment once it has passed" {
  tab = open_tab("/")
  tab.click("Hint")
  tab.click(each("Wait 1 s", "Right of Grandpa"))
  expect not coach(tab).starts_with("This is your moment")
}

test "a picture can be taken with the keys alone" {
  tab = open_tab("/")
  for key in ["right", "left", "left", "w"] { tab.press(key) }

  expect tab.is_checked("Between Waffles and Mimi") and tab.is_visible("Paused")
  tab.press("space")
  wait(2s)

  // None of these may do anything while the timer runs.
  for key in ["left", "w", "h", "p", "s"] { tab.press(key) }

  expect seconds_left(tab) == "8s" and tab.is_checked("Between Waffles and Mimi")
  wait(8100ms)
  expect stage(tab) == "Waffles is smiling. Mimi is laughing. Grandpa is making a face."
  tab.press("s")
  expect tab.is_visible("Start the timer") and tab.is_visible("Paused")
}

test "the keys work when nothing has the focus, and stop at the end of the row" {
  tab = open_tab("/?occasion=garden&family=1")
  tab.click(css("h1"))
  for _ in 0..5 { tab.press("left") }

  expect tab.is_checked("Left of Waffles")
}

test "an arrow key moves by one gap when a gap has the focus" {
  tab = open_tab("/")
  tab.click("Left of Waffles")
  tab.press("right")
  expect tab.is_checked("Between Waffles and Mimi")
}

test "the help gives the numbers that the rules are proved to keep" {
  tab = open_tab("/")
  tab.click("How to play")
  for promise in [
    "You have four exposures",
    "You land in it five seconds after you press",
    "row 10 is the picture",
    "are smiles, and last three seconds",
    "a fidget, which lasts two",
    "two swaps before each exposure, and each takes one second",
  ] {
    expect tab.has_text(css(".help"), promise)
  }
}

test "the family waits while the rules are read" {
  tab = open_tab("/")
  tab.click("How to play")
  poses = stage(tab)
  wait(5500ms)
  tab.click("Got it")
  expect stage(tab) == poses
  wait(1500ms)
  expect stage(tab) != poses
}

test "the keys spend no hint or exposure while the rules are read" {
  tab = open_tab("/")
  tab.click("How to play")
  for key in ["h", "s"] { tab.press(key) }

  tab.click("Got it")
  expect tab.is_visible("Start the timer") and tab.count(css(".fog")) == 2
}

test "winding on twice by accident doesn't spend the next exposure" {
  set_time_limit(120s)
  tab = open_tab("/")
  shoot(tab, 0, "Left of Waffles")
  match each("mouse", "s", "enter") {
    "mouse" => tab.double_click(css("#shutter"))
    key => {
      tab.key_down(key)
      tab.key_repeat(key)
      tab.key_up(key)
    }
  }

  expect tab.is_visible("Start the timer")
}

test "Space alone plays a whole sitting" {
  set_time_limit(120s)
  tab = open_tab("/")
  for _ in 0..4 {
    tab.press("space")
    wait(10100ms)
    tab.press("space")
  }

  expect tab.count(css(".album .print")) == 4
}

test "a double tap that winds on doesn't spend the next exposure" {
  set_time_limit(120s)
  tab = open_blank_tab()
  tab.add_touch_screen()
  tab.visit("/")
  shoot(tab, 0, "Left of Waffles")
  for _ in 0..2 { tab.tap(css("#shutter")) }

  expect tab.is_visible("Start the timer")
  wait(600ms)
  tab.tap(css("#shutter"))
  expect tab.is_visible("Say cheese…")
}
