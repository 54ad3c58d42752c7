import test_tabs { BrowserTab, css, open_tab, wait }
import ../player { coach, shoot, shoot_and_wind_on, stage }

with test_tabs

fn has_got(tab: BrowserTab, request: Str) -> Bool {
  tab.count(css(`li.met[aria-label="` + request + `: got it"]`)) == 1
}

test "a picture is judged on the poses at the click" {
  tab = open_tab("/")

  // The click is at 11, when Grandpa answers the wail of 8. The bump at 6 has Mimi laughing from 8
  // and again from 11, and Waffles smiling from 10.
  shoot(tab, 1, "Between Waffles and Mimi")
  poses = "Waffles is smiling. Mimi is laughing. Grandpa is making a face."
  expect stage(tab) == poses and tab.attribute(css(".roll .print"), "aria-label") == poses
  expect tab.count(css(".roll .pose-smile")) == 1 and tab.count(css(".roll .pose-clown")) == 1
  expect coach(tab)
    == "Click! You caught Waffles and Mimi smiling together, and Waffles and Mimi looking well."
  expect tab.texts(css(".requests small")) == ["3 of 5"]
  expect has_got(tab, "Waffles and Mimi smiling together") and has_got(tab, "Mimi looking well")
  expect not has_got(tab, "Grandpa looking well")
}

test "the picture stays on the stage until the film is wound on, and on the roll after that" {
  tab = open_tab("/")
  shoot(tab, 0, "Between Waffles and Mimi")
  poses = stage(tab)
  wait(4s)
  expect stage(tab) == poses
  tab.click("Wind the film on")
  wait(4s)
  expect stage(tab) != poses and tab.attribute(css(".roll .print"), "aria-label") == poses
  expect coach(tab) == "Still to catch: Mimi and Grandpa smiling together."
}

test "a picture that repeats another has nothing new" {
  tab = open_tab("/")
  shoot_and_wind_on(tab, 1, "Right of Grandpa")
  shoot(tab, 2, "Right of Grandpa")
  expect coach(tab) == "Nothing new in that one. The chart shows what happened."
  expect tab.count(css(".roll .print")) == 2 and tab.is_visible("2 exposures left")
}

// Relatives stand 170 units apart, and the gaps are halfway between them.
test "the stage and the print put each pose, and the photographer, in the right place" {
  tab = open_tab("/")
  shoot(tab, 1, "Between Waffles and Mimi")
  for drawing in [".stage", ".roll"] {
    for (x, pose) in [(170, "smile"), (340, "laugh"), (510, "clown")] {
      expect tab.count(css("{drawing} [transform^='translate({x} '] > .pose-{pose}")) == 1
    }

    expect tab.count(css("{drawing} .photographer[transform^='translate(255 ']")) == 1
  }
}

test "the requests name each pair, and start unmet" {
  tab = open_tab("/")
  expect tab.texts(css(".pairs li")) == ["Mimi & Grandpa", "Waffles & Mimi"]
  expect tab.count(css(".singles li")) == 3 and tab.count(css(".met")) == 0
}

test "each request has the faces of those that it's about" {
  tab = open_tab("/")
  for (request, dogs, glasses) in [
    ("Waffles looking well", 1, 0),
    ("Mimi looking well", 0, 0),
    ("Grandpa looking well", 0, 1),
    ("Waffles and Mimi smiling together", 1, 0),
    ("Mimi and Grandpa smiling together", 0, 1),
  ] {
    wish = "[aria-label='{request}: not yet']"
    expect tab.count(css("{wish} .tail")) == dogs and tab.count(css("{wish} .glasses")) == glasses
  }
}
