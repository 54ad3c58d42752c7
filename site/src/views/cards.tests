import codec
import test_tabs { css, open_tab }
import ../rules/acts { Act }

const styles: [u8] = embed "../../style.css"

// Orange has much less green than red.
fn is_yellow(act: Act) -> Bool {
  rule = styles.cut_bytes(".act-{act.name} \{ --act: #").1 else panic("the act has no color")
  color = codec.from_hex(rule[..6].utf8_lossy()) else panic("not a color")
  (red, green, blue) = (color[0], color[1], color[2])
  red >= 240 and green >= 210 and blue <= 128
}

test "yellow is a smile, and any other color is a fidget, as the note by the cards says" {
  act = each(Act.all)
  expect is_yellow(act) == (act.look == :smiling)
}

test "the cards give each habit and reaction" with test_tabs {
  tab = open_tab("/")
  expect tab.texts(css(".habit")) == ["Woof every 12s", "Bleh every 12s", "Snore every 12s"]
  expect tab.texts(css("[aria-label=Mimi] li"))
    == ["Bump 2s later, Haha", "Achoo 3s later, Haha", "Woof 3s later, Waah"]
}

test "no card spills into its neighbor, at any width" with test_tabs {
  set_time_limit(120s)
  tab = open_tab("/?occasion={each("garden", "beach", "winter")}")
  for width in [360, 600, 768, 1024, 1280] {
    tab.resize(width, 800)
    for place in 1..=tab.count(css(".traits")) {
      expect not tab.overflows_horizontally(css(".traits:nth-child({place})"))
    }
  }
}
