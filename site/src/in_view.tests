// Whatever the keyboard reaches can be seen.
import test_tabs { BoundingBox, BrowserTab, css, wait }
import ./player { FakeSpeaker, click_heart, open_paused, open_saved, saved, shoot }
import ./sound { Speaker }

with test_tabs, Speaker = FakeSpeaker {}

table Screen | pictures: Size | is_wound_on: Bool {
  aiming     | 2              | true
  reviewing  | 3              | false
  album      | 4              | true
}

fn open_snow_day(screen: Screen) -> BrowserTab {
  presses = List.filled_by(screen.pictures, at => (36 + 12 * at, 7))
  tab = open_saved("winter", 5, saved(presses, screen.is_wound_on))
  expect tab.count(css(".print")) == screen.pictures
  tab
}

// A gap is seen by its "You".
fn focused_box(tab: BrowserTab) -> BoundingBox {
  tab.bounding_box(css(":focus:not(input), input:focus + .you"))
}

// Goes through every control by Tab, and back by Shift+Tab.
fn at_each_control(tab: BrowserTab, look: fn()) {
  stops = tab.count(css("a[href], button:enabled, :enabled > * > input:checked"))
  for key in ["tab", "shift+tab"] {
    for _ in 0..=stops {
      tab.press(key)
      if tab.count(css(":focus")) == 1 { look() }
    }
  }
}

test "the camera covers no control that Tab reaches" {
  set_time_limit(120s)
  tab = if each(true, false) { open_paused("/") } else { open_snow_day(:aiming) }
  (width, height) = each((900, 600), (683, 650), (844, 390), (320, 568))
  tab.resize(width, height)
  var reached = Set<Text>()
  at_each_control(tab, () => {
    reached.add(tab.name_of(css(":focus")))
    if tab.count(css(".camera :focus")) == 0 {
      expect not focused_box(tab).overlaps(tab.bounding_box(css(".camera")))
    }
  })

  for name in ["Right of ", "Swap ", "Hint"] {
    expect reached.keys().any(control => control.starts_with(name))
  }
}

// No focus ring is wider than this.
const ring = 4.0

fn holds(outer: BoundingBox, inner: BoundingBox) -> Bool {
  outer.x <= inner.x
    and outer.y <= inner.y
    and inner.x + inner.width <= outer.x + outer.width
    and inner.y + inner.height <= outer.y + outer.height
}

fn expect_in_view(tab: BrowserTab, width: Int, height: Int) {
  box = focused_box(tab)
  ringed = BoundingBox {
    x: box.x - ring,
    y: box.y - ring,
    width: box.width + 2.0 * ring,
    height: box.height + 2.0 * ring,
  }

  expect holds(BoundingBox { x: 0.0, y: 0.0, width: F64(width), height: F64(height) }, ringed)
  for cover in [css(".camera:not(:focus-within)"), css(".unsaved")] {
    expect tab.count(cover) == 0 or not ringed.overlaps(tab.bounding_box(cover))
  }

  // On a narrow screen the links scroll sideways, and their box cuts off what's outside it.
  if width < 896 and tab.count(css("nav :focus")) == 1 {
    expect holds(tab.bounding_box(css("nav")), ringed)
  }
}

// The tab has the warning about saving, since the storage is full for its last move.
fn open_unsaved(screen: Screen) -> BrowserTab {
  tab = open_snow_day(screen)
  tab.set_storage_full(true)
  click_heart(tab, 1)
  expect tab.is_visible(css(".unsaved"))
  tab
}

test "whatever Tab reaches is in the window with its ring, clear of the camera and the warning" {
  set_time_limit(120s)
  tab = open_unsaved(each(Screen.all))
  (width, height) = each((320, 568), (568, 320), (844, 390), (959, 700), (1000, 300))
  tab.resize(width, height)
  wait(1s)
  at_each_control(tab, () => expect_in_view(tab, width, height))
}

test "a control stays in view when the warning or the window's size moves it" {
  set_time_limit(120s)
  tab = open_paused("/")

  // The gap's "You" is then only just above the camera, and the page hasn't scrolled.
  (width, height) = (320, 440)
  tab.resize(width, height)
  tab.press("left")
  tab.focus("Mute")
  tab.press("tab")
  expect tab.is_focused("Between Mimi and Grandpa")
  expect_in_view(tab, width, height)
  if each(true, false) {
    tab.set_storage_full(true)
    tab.press("x")
    expect tab.is_visible(css(".unsaved"))
    expect_in_view(tab, width, height)
  } else {
    tab.resize(844, 390)
    expect_in_view(tab, 844, 390)
  }
}

test "a link that's partly scrolled off a phone's screen comes wholly into view" {
  set_time_limit(120s)
  tab = open_paused("/")
  tab.resize(320, 568)
  at_each_control(tab, () => expect_in_view(tab, 320, 568))
}

test "a hint that can win nothing leaves the focus where it is, and in view" {
  set_time_limit(120s)
  tab = open_paused("/")
  shoot(tab, 0, "Between Waffles and Mimi")
  for control in ["Wind the film on", "Swap Mimi and Grandpa"] { tab.click(control) }

  tab.resize(320, 568)
  tab.press_in("Favorite exposure 1", "tab")
  for _ in 0..2 {
    tab.press("h")
    expect tab.has_text(css(".coach"), "nothing new") and tab.is_focused("Try this family again")
    expect_in_view(tab, 320, 568)
  }
}
