import test_tabs { css, open_tab }
import ../rules/acts { Act }

with test_tabs

test "any icon that a narrow card shows alone can be looked up with the keys" {
  tab = open_tab("/?occasion=winter")
  tab.resize(each(360, 1200), 800)
  expect tab.bounding_box(css("[aria-label=Noodle] .act-shush .word")).width <= 1.0
  tab.press("?")
  for act in Act.all {
    chip = ".help .act-{act.name}"
    expect tab.texts(css(chip)).has(act.word)
    for part in ["svg", ".word"] {
      expect tab.bounding_boxes(css("{chip} {part}")).any(box => box.width > 8.0)
    }
  }

  expect not tab.overflows_horizontally(css(".help"))
}

test "the help explains the heart" {
  tab = open_tab("/")
  tab.click("How to play")
  expect tab.has_text(css(".help"), "Press its heart at any time to make it your one favorite")
}

test "the help says that ripples may allow what a hint calls out of reach" {
  tab = open_tab("/")
  tab.click("How to play")
  expect tab.has_text(css(".help"), "the ripples just after a swap or a run may still allow")
}
