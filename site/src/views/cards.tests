import codec
import ../rules/acts { Act }

const styles: [u8] = embed "../../style.css"

// Orange has much less green than red.
fn is_yellow(act: Act) -> Bool {
  rule = styles.cut_bytes(".act-{act.name} \{ --act: #").1 else panic("the act has no color")
  color = codec.from_hex(rule[..6].utf8_lossy()) else panic("not a color")
  (red, green, blue) = (color[0], color[1], color[2])
  red >= 240 and green >= 210 and blue <= 128
}

test "yellow is a smile, and any other color is a fidget, as the note by the cards says" {
  act = each(Act.all)
  expect is_yellow(act) == (act.look == :smiling)
}
