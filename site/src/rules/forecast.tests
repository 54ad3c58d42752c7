import ./family { Family }
import ./helpers { shoot, three_tempers }
import ./sitting { Sitting }

fn label(mark: Mark) -> Text { "{mark.act.name}@{mark.second}" }

fn forecast(gap: Size, clear_until: Size) -> Forecast {
  Forecast(Scene { tempers: three_tempers() }, Press { second: 36, gap }, clear_until)
}

test "the fog hides reactions, but not habits" {
  expect forecast(3, 10).marks.map(label).join(" ")
    == "bark@0 wail@2 laugh@6 blink@8 clown@3 snore@6 laugh@8"
  expect forecast(3, 5).marks.map(label).join(" ") == "bark@0 wail@2 blink@8 clown@3 snore@6"
}

test "each reaction is linked to its cause" {
  links = forecast(3, 10).links.map(link => "{link.from.map(label) else "you"}>{label(link.to)}")
  expect links == ["bark@0>wail@2", "clown@3>laugh@6", "wail@2>clown@3", "you>laugh@8"]
}

test "the run's own ripples are told from the rest" {
  from_run = forecast(0, 10).marks.filter(mark => mark.is_from_run)
  expect from_run.map(label) == ["bark@6", "wail@8", "clown@9"]
}

test "acts that overlap get tracks of their own" {
  toddler = forecast(0, 10).marks.filter(mark => mark.who == 1)
  expect toddler.map(mark => "{label(mark)} {mark.track}/{mark.tracks}")
    == ["wail@2 0/1", "laugh@6 0/3", "wail@8 1/3", "blink@8 2/3"]
}

test "with no fog, the last row is what the camera gets, even with an earlier run's ripples" {
  family = Family(:winter, each(1..4))
  var sitting = Sitting(family.tempers(), family.requests)
  shoot(edit sitting, each(0, 3, 7))
  sitting.go_on()
  press = Press { second: sitting.now, gap: each(0..=7) }
  marks = Forecast(sitting.scene, press, 10).marks
  shoot(edit sitting, press.gap)
  for who in 0..7 {
    shown = marks.filter(mark => mark.who == who and mark.end() > 10).map(mark => mark.act)
    expect Set.of(shown) == Set.of(sitting.scene.acts(who, sitting.now))
  }
}
