import test_tabs { BrowserTab, css, open_tab, wait }
import ./player { shoot, stage }
import ./rules/family { Family, Relative }
import ./rules/occasions { Occasion }

with test_tabs

test "the dog sets off the toddler, who sets off Grandpa" {
  tab = open_tab("/")
  wait(5500ms)
  expect stage(tab) == "Waffles is barking. Mimi is posing nicely. Grandpa is laughing."
  expect tab.texts(css(".stage .bubble")) == ["Woof!", "Smile", "Haha!"]
  wait(3s)
  expect stage(tab) == "Waffles is posing nicely. Mimi is wailing. Grandpa is posing nicely."
  wait(3s)
  expect stage(tab) == "Waffles is posing nicely. Mimi is posing nicely. Grandpa is making a face."
}

test "each occasion has a larger family, and choosing one starts afresh" {
  tab = open_tab("/")
  tab.click("Start the timer")
  wait(9500ms)
  tab.click(css("nav a", showing: "Wedding"))
  wait(2s)
  expect tab.count(css(".traits")) == 6 and tab.is_visible("4 exposures left")
  expect tab.count(css(".fog")) == 4
}

test "each occasion has its own numbers of relatives, pairs and rows of fog, and its own par" {
  (name, relatives, pairs, fog, par) = each(
    ("garden", 3, 2, 2, 2),
    ("birthday", 4, 2, 2, 2),
    ("beach", 5, 2, 3, 2),
    ("wedding", 6, 3, 4, 3),
    ("winter", 7, 3, 5, 3),
  )
  tab = open_tab("/?occasion={name}")
  expect tab.count(css(".traits")) == relatives and tab.count(css(".pairs li")) == pairs
  expect tab.count(css(".fog")) == fog
  tab.click("How to play")
  expect tab.has_text(css(".help"), "fits in an album of {par} pictures")
}

test "a new family has an address that brings it back" {
  tab = open_tab("/?occasion=beach")
  first = tab.texts(css(".traits"))
  tab.click("New family")
  second = tab.texts(css(".traits"))
  expect second != first and second.size == 5
  expect open_tab(tab.address(), browser: "a friend's").texts(css(".traits")) == second
}

test "the link to the occasion that's being played keeps the family and its pictures" {
  tab = open_tab("/?family=6")
  cards = tab.texts(css(".traits"))
  shoot(tab, 0, "Right of Grandpa")
  tab.click(css("nav [aria-current]"))
  expect tab.texts(css(".traits")) == cards and tab.count(css(".roll .print")) == 1
}

// The name of each control that Tab reaches.
fn controls(tab: BrowserTab) -> List<Text> {
  var names = Set<Text>()
  for _ in 0..24 {
    tab.press("tab")
    if tab.count(css(":focus")) == 1 { names.add(tab.name_of(css(":focus"))) }
  }

  names.keys()
}

fn says_that_it_leaves(control: Str, playing: Occasion) -> Bool {
  control is "New family" | "Try this family again"
    or Occasion.all.any(other => other != playing and control.contains(other.title))
}

test "only a control that says so takes the player away from their pictures" {
  set_time_limit(120s)
  (address, occasion, slot) = each(
    ("/?occasion=beach&family=42", Occasion.beach, "sitting/beach/42"),
    ("/nowhere", :garden, "sitting/garden/1"),
  )
  (exposures, pictures) = each((1, ".roll .print"), (4, ".album .print"))
  tab = open_tab(address)
  tab.click("Mute")
  for frame in 0..exposures {
    shoot(tab, if frame == 0 { 0 } else { 2 }, css(".gaps label:last-child input"))
    tab.click(css("#shutter"))
  }

  staying = controls(tab).filter(control => not says_that_it_leaves(control, occasion))
  expect staying.has("How to play")

  // The camera's button goes last, since it disables the others.
  for control in staying.sorted_by(control => control == "Start the timer") {
    kept = tab.stored(:local, slot)
    tab.click(control)
    tab.press("escape")
    expect tab.count(css(pictures)) == exposures

    // A swap renames the other controls, so it's taken back.
    if control.starts_with("Swap") {
      tab.store(:local, slot, kept)
      tab.reload()
    }
  }
}

fn card_text(relative: Relative) -> Text {
  habit = relative.temper.habit
  reactions =
    relative.temper.reactions.map(it => "{it.cause.word} {it.delay}s later, {it.act.word}")
  "{relative.name} {habit.act.word} every {habit.period}s {reactions.join(" ")}"
}

// The page makes its family in JavaScript, and the tests of the rules make theirs in native code.
test "a link brings up the same family on the page as in the rules' tests" {
  family = Family(each(Occasion.all), 999)
  tab = open_tab("/?occasion={family.occasion.name}&family=999")
  expect tab.texts(css(".traits")) == family.relatives.map(card_text)
  expect tab.texts(css(".pairs li")) == family.requests.filter_map(request => match request {
    :together(one, other) => some("{family.name(one)} & {family.name(other)}")
    :well(_) => none
  })
}

test "a mistyped address still leads to a game" {
  tab = open_tab(each("/?family=0", "/?family=1000", "/?occasion=mars", "/nowhere"))
  expect tab.count(css(".traits")) == 3
}

test "muting is remembered" {
  tab = open_tab("/")
  expect tab.attribute("Mute", "aria-pressed") == "false"
  tab.click("Mute")
  tab.reload()
  expect tab.attribute("Mute", "aria-pressed") == "true"
}

test "the largest family fits a phone, with the camera's button on the screen" {
  tab = open_tab("/?occasion=winter")
  tab.resize(360, 740)
  button = tab.bounding_box("Start the timer")
  expect button.y + button.height <= 740.0
  expect not tab.overflows_horizontally(css("html"))
}

test "nothing that a player does at random breaks the page" {
  set_time_limit(120s)
  open_tab("/").run_random_steps(60)
}
