// Whatever the keyboard reaches can be seen.
import test_tabs { BoundingBox, BrowserTab, css }
import ./player { FakeSpeaker, open_paused, shoot }
import ./sound { Speaker }

with test_tabs, Speaker = FakeSpeaker {}

const snow_day_5 = "/?occasion=winter&family=5"

fn open_with_two_pictures() -> BrowserTab {
  tab = open_paused(snow_day_5)
  for seconds in [0, 2] {
    shoot(tab, seconds, "Right of Aunt Mei")
    tab.click("Wind the film on")
  }

  tab
}

// A gap is seen by its mark.
fn focused_box(tab: BrowserTab) -> BoundingBox {
  tab.bounding_box(css(":focus:not(input), input:focus + .mark"))
}

// Goes through every control by Tab, and back by Shift+Tab.
fn at_each_control(tab: BrowserTab, look: fn()) {
  stops = tab.count(css("a[href], button:enabled, :enabled > * > input:checked"))
  for key in ["tab", "shift+tab"] {
    for _ in 0..=stops {
      tab.press(key)
      if tab.count(css(":focus")) == 1 { look() }
    }
  }
}

test "the camera covers no control that Tab reaches" {
  set_time_limit(120s)
  tab = if each(true, false) { open_paused("/") } else { open_with_two_pictures() }
  (width, height) = each((900, 600), (683, 650), (844, 390), (320, 568))
  tab.resize(width, height)
  var reached = Set<Text>()
  at_each_control(tab, () => {
    reached.add(tab.name_of(css(":focus")))
    if tab.count(css(".camera :focus")) == 0 {
      expect not focused_box(tab).overlaps(tab.bounding_box(css(".camera")))
    }
  })

  for name in ["Right of ", "Swap ", "Hint"] {
    expect reached.keys().any(control => control.starts_with(name))
  }
}
