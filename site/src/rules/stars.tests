import ./helpers { everyone, picture }

fn stars(roll: [Str], had_hint: Bool = false) -> Stars {
  stars_for(roll.map(picture), everyone(3) + [:together(0, 1)], 2, had_hint)
}

expect stars([]) == 0
expect stars(["ssx"]) == 0
expect stars(["s..", ".s."]) == 1
expect stars(["ssx", "xx."]) == 3
expect stars(["ssx", "xx."], had_hint: true) == 2

test "par counts the album's pictures, and not the exposures used" {
  expect stars(["xxx", "ssx", ".xx", "xx."]) == 3
  expect stars_for(["ssx", "xx."].map(picture), everyone(3), 1, false) == 2
}

fn has_ribbon(roll: [Str], had_hint: Bool = false) -> Bool {
  is_under_par(roll.map(picture), everyone(3) + [:together(0, 1)], 2, had_hint)
}

expect has_ribbon(["ss."]) and has_ribbon(["xxx", "ssx", "ss."])
expect not has_ribbon(["ss."], had_hint: true)
expect not has_ribbon(["ssx", "xx."]) and not has_ribbon(["..."]) and not has_ribbon([])
