// These tests play the first family, and their answers were worked out by hand from its cards.
//
//     Waffles  Woof at 5 of 12   Bump +2 Achoo   Bleh +3 Smile   Haha +2 Smile
//     Mimi     Bleh at 2 of 12   Bump +2 Haha    Achoo +3 Haha   Woof +3 Waah
//     Grandpa  Snore at 3 of 12  Bump +1 Haha    Waah +3 Bleh    Bleh +2 Haha
import test_tabs { BrowserTab, css, open_tab, wait }

with test_tabs

fn stage(tab: BrowserTab) -> Text { tab.attribute(css(".stage > svg"), "aria-label") else "" }

test "the dog sets off the toddler, who sets off Grandpa" {
  tab = open_tab("/")
  wait(5500ms)
  expect stage(tab) == "Waffles is barking. Mimi is posing nicely. Grandpa is laughing."
  expect tab.texts(css(".stage .bubble")) == ["Woof!", "Smile", "Haha!"]
  wait(3s)
  expect stage(tab) == "Waffles is posing nicely. Mimi is wailing. Grandpa is posing nicely."
  wait(3s)
  expect stage(tab) == "Waffles is posing nicely. Mimi is posing nicely. Grandpa is making a face."
}

fn seconds_left(tab: BrowserTab) -> Text { tab.texts(css(".seconds")).join("") }

test "the timer takes ten whole seconds, even if it's pressed late in one" {
  tab = open_tab("/")
  wait(900ms)
  tab.click("Start the timer")
  wait(9900ms)
  expect seconds_left(tab) == "1s" and tab.is_visible("4 exposures left")
  wait(200ms)
  expect seconds_left(tab) == "0s" and tab.is_visible("3 exposures left")
}

test "the photographer lands after five seconds, and sets off the neighbors" {
  tab = open_tab("/")
  tab.click("Right of Grandpa")
  tab.click("Between Waffles and Mimi")
  tab.click("Start the timer")
  wait(4500ms)
  expect tab.count(css(".stage .photographer")) == 0 and tab.count(css(".runner")) == 1
  wait(1s)
  expect tab.count(css(".stage .photographer")) == 1 and tab.count(css(".runner")) == 0
  wait(2s)
  expect stage(tab) == "Waffles is sneezing. Mimi is laughing. Grandpa is posing nicely."
}

test "once the timer has started, nothing can move the photographer or hold it up" {
  tab = open_tab("/")
  tab.click("Pause")
  tab.double_click("Start the timer")
  expect tab.is_disabled("Left of Waffles")
    and tab.is_disabled("Wait 1 s")
    and tab.is_disabled("Resume")
  wait(10500ms)
  expect tab.is_visible("3 exposures left")
}

test "the family holds still while paused, and can be stepped along" {
  tab = open_tab("/")
  for _ in 0..2 { tab.click("Wait 1 s") }

  wait(30500ms)
  expect stage(tab) == "Waffles is posing nicely. Mimi is making a face. Grandpa is posing nicely."
  tab.click("Resume")
  wait(1500ms)
  expect stage(tab) == "Waffles is posing nicely. Mimi is making a face. Grandpa is snoring."
}

fn bars(tab: BrowserTab, who: Str) -> Size { tab.count(css(`.bar[aria-label^="` + who + `"]`)) }

test "the cards give each habit and reaction" {
  tab = open_tab("/")
  expect tab.texts(css(".habit")) == ["Woof every 12s", "Bleh every 12s", "Snore every 12s"]
  expect tab.texts(css("[aria-label=Mimi] li"))
    == ["Bump 2s later, Haha", "Achoo 3s later, Haha", "Woof 3s later, Waah"]
}

test "the chart follows the gap, and the fog only lifts as the seconds pass" {
  tab = open_tab("/")
  expect bars(tab, "Grandpa is laughing from 6 to 8") == 1 and bars(tab, "Waffles is sneezing") == 0
  tab.click("Left of Waffles")
  expect bars(tab, "Grandpa is laughing from 6 to 8") == 0
  expect bars(tab, "Waffles is sneezing from 7 to 8") == 1 and tab.count(css(".fog")) == 2
  tab.click("Start the timer")
  wait(9500ms)
  expect bars(tab, "Mimi is laughing") == 0 and tab.count(css(".fog")) == 1
  wait(1s)
  expect bars(tab, "Mimi is laughing from 10 to 12") == 1 and tab.count(css(".fog")) == 0
}

test "a bar is drawn in its relative's column, and in the rows of its seconds" {
  tab = open_tab("/")
  tab.click("Pause")
  wait(1s)
  bar = tab.bounding_box(css(`.bar[aria-label="Mimi is wailing from 8 to 9"]`))
  card = tab.bounding_box(css("article[aria-label=Mimi]"))
  row = tab.bounding_box(css(".second:nth-child(9)"))
  expect (bar.x + bar.width / 2.0 - card.x - card.width / 2.0).abs() < 1.0
  expect (bar.y - row.y).abs() < 1.0 and (bar.height - 2.0 * row.height).abs() < 1.0
}

test "an arrow joins each reaction to its cause" {
  tab = open_tab("/")

  // The only ripple of this run is Grandpa's laugh. It's 3.5 of 4 lanes across to the gap, and the
  // arrow drops from the middle of row 5 to the middle of row 6.
  ends = ["x1", "y1", "y2"].map(name => tab.attribute(css(".from-run line"), name) else "")
  expect ends[0] == "87.5%" and ends[1].starts_with("50") and ends[2].starts_with("59.09")
}

test "each occasion has a larger family, and choosing one starts afresh" {
  tab = open_tab("/")
  tab.click("Start the timer")
  wait(9500ms)
  tab.click(css("nav a", showing: "Wedding"))
  wait(2s)
  expect tab.count(css(".traits")) == 6 and tab.is_visible("4 exposures left")
  expect tab.count(css(".fog")) == 4
}

test "a new family has an address that brings it back" {
  tab = open_tab("/?occasion=beach")
  first = tab.texts(css(".traits"))
  tab.click("New family")
  second = tab.texts(css(".traits"))
  expect second != first and second.size == 5
  expect open_tab(tab.address(), browser: "a friend's").texts(css(".traits")) == second
}

test "a mistyped address still leads to a game" {
  tab = open_tab(each("/?family=0", "/?family=1000", "/?occasion=mars"))
  expect tab.count(css(".traits")) == 3
}

// Waits a number of seconds, runs for the gap and stays for the click.
fn shoot(tab: BrowserTab, seconds: Int, gap: Str) {
  for _ in 0..seconds { tab.click("Wait 1 s") }

  tab.click(gap)
  tab.click("Start the timer")
  wait(10100ms)
}

fn coach(tab: BrowserTab) -> Text { tab.texts(css(".coach")).join("") }

fn has_got(tab: BrowserTab, request: Str) -> Bool {
  tab.count(css(`li.met[aria-label="` + request + `: got it"]`)) == 1
}

test "a picture is judged on the poses at the click" {
  tab = open_tab("/")

  // The click is at 11, when Grandpa answers the wail of 8. The bump at 6 has Mimi laughing from 8
  // and again from 11, and Waffles smiling from 10.
  shoot(tab, 1, "Between Waffles and Mimi")
  poses = "Waffles is smiling. Mimi is laughing. Grandpa is making a face."
  expect stage(tab) == poses and tab.attribute(css(".roll .print"), "aria-label") == poses
  expect tab.count(css(".roll .pose-smile")) == 1 and tab.count(css(".roll .pose-clown")) == 1
  expect coach(tab)
    == "Click! You caught Waffles and Mimi smiling together, and Waffles and Mimi looking well."
  expect tab.texts(css(".requests small")) == ["3 of 5"]
  expect has_got(tab, "Waffles and Mimi smiling together") and has_got(tab, "Mimi looking well")
  expect not has_got(tab, "Grandpa looking well")
}

test "the picture stays on the stage until the film is wound on, and on the roll after that" {
  tab = open_tab("/")
  shoot(tab, 0, "Between Waffles and Mimi")
  poses = stage(tab)
  wait(4s)
  expect stage(tab) == poses
  tab.click("Wind the film on")
  wait(4s)
  expect stage(tab) != poses and tab.attribute(css(".roll .print"), "aria-label") == poses
  expect coach(tab) == "Still to catch: Mimi and Grandpa smiling together."
}

test "a picture that repeats another has nothing new" {
  tab = open_tab("/")
  shoot(tab, 1, "Right of Grandpa")
  tab.click("Wind the film on")
  shoot(tab, 2, "Right of Grandpa")
  expect coach(tab) == "Nothing new in that one. The chart shows what happened."
  expect tab.count(css(".roll .print")) == 2 and tab.is_visible("2 exposures left")
}

fn stars(tab: BrowserTab, place: Str) -> Text {
  tab.attribute(css(place + " .stars"), "aria-label") else ""
}

// The first picture is made needless by the second. The third has Grandpa laughing at Mimi's face
// of 2, while she laughs at the sneeze that the run draws from Waffles.
fn play_with_a_spare(tab: BrowserTab) {
  shoot(tab, 1, "Right of Grandpa")
  tab.click("Wind the film on")
  shoot(tab, 1, "Between Waffles and Mimi")
  tab.click("Wind the film on")
  shoot(tab, 9, "Left of Waffles")
}

test "the album has the fewest pictures that cover what was caught" {
  set_time_limit(120s)
  tab = open_tab("/")
  play_with_a_spare(tab)
  tab.click("Open the album")
  expect tab.texts(css(".tally"))
    == ["You met 5 of 5 requests. The album needs 2 of your 3 pictures to show it."]
  expect tab.texts(css(".credit")) == [
    "Exposure 2: Waffles and Mimi smiling together, and everyone looking well",
    "Exposure 3: Mimi and Grandpa smiling together, and Mimi and Grandpa looking well",
  ]
  expect tab.texts(css(".caption")) == [
    "Proof that Waffles and Mimi get along. It lasted one second.",
    "Mimi and Grandpa, thick as thieves. Waffles had something to add.",
  ]
  expect tab.attribute(css(".page:last-child .print"), "aria-label")
    == "Waffles is barking. Mimi is laughing. Grandpa is laughing."
  expect tab.texts(css(".shoebox figcaption")) == ["Exposure 1. Grandpa was asked nicely not to."]
  expect stars(tab, ".album") == "3 of 3 stars" and tab.count(css(".missed")) == 0
}

// Each of these has Grandpa making a face, at 11.
fn waste_the_roll(tab: BrowserTab) {
  for frame in 0..4 {
    shoot(tab, if frame == 0 { 1 } else { 2 }, "Right of Grandpa")
    tab.click(if frame < 3 { "Wind the film on" } else { "Open the album" })
  }
}

test "when the film runs out, the album says what was missed" {
  set_time_limit(120s)
  tab = open_tab("/")
  waste_the_roll(tab)
  expect tab.texts(css(".tally"))
    == ["You met 2 of 5 requests. The album needs 1 of your 4 pictures to show it."]
  expect tab.texts(css(".missed")) == [
    "Never caught: Mimi and Grandpa smiling together, Waffles and Mimi smiling together, and Grandpa looking well.",
  ]
  expect tab.count(css(".page")) == 1 and tab.count(css(".shoebox figure")) == 3
  expect stars(tab, ".album") == "0 of 3 stars"
  tab.click("Try this family again")
  expect tab.is_visible("4 exposures left") and tab.texts(css(".requests small")) == ["0 of 5"]
}

test "stars outlast a reload and a worse sitting, even if the album was never opened" {
  set_time_limit(120s)
  tab = open_tab("/")
  expect stars(tab, "nav [aria-current]") == "0 of 3 stars"
  play_with_a_spare(tab)
  tab.reload()
  shoot(tab, 0, "Between Waffles and Mimi")
  expect stars(tab, "nav [aria-current]") == "3 of 3 stars"
  expect stars(tab, "nav a:nth-child(2)") == "0 of 3 stars"
}

test "hints win a sitting, but not its third star" {
  set_time_limit(120s)
  tab = open_tab("/")
  for next in ["Wind the film on", "Open the album"] {
    expect tab.count(css(".fog")) == 2
    tab.click("Hint")
    wait(3s)
    expect coach(tab).starts_with("This is your moment") and tab.count(css(".fog")) == 0
    tab.click("Start the timer")
    wait(10100ms)
    tab.click(next)
  }

  expect stars(tab, ".album") == "2 of 3 stars"
  expect tab.is_visible("For a third star, do it in an album of 2, with no hints.")
  tab.click("Try this family again")
  play_with_a_spare(tab)
  expect stars(tab, "nav [aria-current]") == "3 of 3 stars"
}

test "a hint stops vouching for the moment once it has passed" {
  tab = open_tab("/")
  tab.click("Hint")
  tab.click(each("Wait 1 s", "Right of Grandpa"))
  expect not coach(tab).starts_with("This is your moment")
}

test "a picture can be taken with the keys alone" {
  tab = open_tab("/")
  for key in ["right", "left", "left", "w"] { tab.press(key) }

  expect tab.is_checked("Between Waffles and Mimi") and tab.is_visible("Paused")
  tab.press("space")
  wait(2s)

  // None of these may do anything while the timer runs.
  for key in ["left", "w", "h", "p", "s"] { tab.press(key) }

  expect seconds_left(tab) == "8s" and tab.is_checked("Between Waffles and Mimi")
  wait(8100ms)
  expect stage(tab) == "Waffles is smiling. Mimi is laughing. Grandpa is making a face."
  tab.press("s")
  expect tab.is_visible("Start the timer") and tab.is_visible("Paused")
}

test "the keys work when nothing has the focus, and stop at the end of the row" {
  tab = open_tab("/?occasion=garden&family=1")
  tab.click(css("h1"))
  for _ in 0..5 { tab.press("left") }

  expect tab.is_checked("Left of Waffles")
}

test "an arrow key moves by one gap when a gap has the focus" {
  tab = open_tab("/")
  tab.click("Left of Waffles")
  tab.press("right")
  expect tab.is_checked("Between Waffles and Mimi")
}

test "the family waits while the rules are read" {
  tab = open_tab("/")
  tab.click("How to play")
  poses = stage(tab)
  wait(5500ms)
  tab.click("Got it")
  expect stage(tab) == poses
  wait(1500ms)
  expect stage(tab) != poses
}

test "winding on twice by accident doesn't spend the next exposure" {
  set_time_limit(120s)
  tab = open_tab("/")
  shoot(tab, 0, "Left of Waffles")
  match each("mouse", "s", "enter") {
    "mouse" => tab.double_click(css("#shutter"))
    key => {
      tab.key_down(key)
      tab.key_repeat(key)
      tab.key_up(key)
    }
  }

  expect tab.is_visible("Start the timer")
}

test "muting is remembered" {
  tab = open_tab("/")
  expect tab.attribute("Mute", "aria-pressed") == "false"
  tab.click("Mute")
  tab.reload()
  expect tab.attribute("Mute", "aria-pressed") == "true"
}

test "the largest family fits a phone, with the camera's button on the screen" {
  tab = open_tab("/?occasion=winter")
  tab.resize(360, 740)
  button = tab.bounding_box("Start the timer")
  expect button.y + button.height <= 740.0
  expect not tab.overflows_horizontally(css("html"))
}

test "nothing that a player does at random breaks the page" {
  set_time_limit(120s)
  open_tab("/").run_random_steps(60)
}

test "no card spills into its neighbor, at any width" {
  set_time_limit(120s)
  tab = open_tab("/?occasion={each("garden", "beach", "winter")}")
  for width in [360, 600, 768, 1024, 1280] {
    tab.resize(width, 800)
    for place in 1..=tab.count(css(".traits")) {
      expect not tab.overflows_horizontally(css(".traits:nth-child({place})"))
    }
  }
}
