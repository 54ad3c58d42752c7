import test_tabs { css, open_tab }

with test_tabs

test "an icon that a narrow card shows alone can be looked up with the keys" {
  tab = open_tab("/?occasion=winter")
  tab.resize(1200, 800)
  expect tab.bounding_box(css("[aria-label=Noodle] .act-shush .word")).width <= 1.0
  tab.press("?")
  expect tab.texts(css(".help .act-shush")) == ["Shh"]
}
