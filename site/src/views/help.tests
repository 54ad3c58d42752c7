import test_tabs { css, open_tab, wait }
import ../player { stage }
import ../rules/acts { Act }

with test_tabs

test "any icon that a narrow card shows alone can be looked up with the keys" {
  tab = open_tab("/?occasion=winter")
  tab.resize(each(360, 1200), 800)
  expect tab.bounding_box(css("[aria-label=Noodle] .act-shush .word")).width <= 1.0
  tab.press("?")
  for act in Act.all {
    chip = ".help .act-{act.name}"
    expect tab.texts(css(chip)).has(act.word)
    for part in ["svg", ".word"] {
      expect tab.bounding_boxes(css("{chip} {part}")).any(box => box.width > 8.0)
    }
  }

  expect not tab.overflows_horizontally(css(".help"))
}

test "the help explains the heart" {
  tab = open_tab("/")
  tab.click("How to play")
  expect tab.has_text(css(".help"), "Press its heart at any time to make it your one favorite")
}

test "the help says that ripples may allow what a hint calls out of reach" {
  tab = open_tab("/")
  tab.click("How to play")
  expect tab.has_text(css(".help"), "the ripples just after a swap or a run may still allow")
}

test "the help gives the numbers that the rules are proved to keep" {
  tab = open_tab("/")
  tab.click("How to play")
  for promise in [
    "You have four exposures",
    "You land in it five seconds after you press",
    "row 10 is the picture",
    "are smiles, and last three seconds",
    "a fidget, which lasts two",
    "two swaps before each exposure, and each takes one second",
  ] {
    expect tab.has_text(css(".help"), promise)
  }
}

test "the family waits while the rules are read" {
  tab = open_tab("/")
  tab.click("How to play")
  poses = stage(tab)
  wait(5500ms)
  tab.click("Got it")
  expect stage(tab) == poses
  wait(1500ms)
  expect stage(tab) != poses
}

test "the keys spend no hint or exposure while the rules are read" {
  tab = open_tab("/")
  tab.click("How to play")
  for key in ["h", "s"] { tab.press(key) }

  tab.click("Got it")
  expect tab.is_visible("Start the timer") and tab.count(css(".fog")) == 2
}
