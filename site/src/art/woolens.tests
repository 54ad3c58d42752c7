import test_tabs { css, open_tab, wait }
import ../player { FakeSpeaker, wait_for }
import ../rules/occasions { Occasion }
import ../sound { Speaker }

with test_tabs, Speaker = FakeSpeaker {}

test "everyone is wrapped up on Snow Day, the dog and the photographer too, and on no other" {
  occasion = each(Occasion.all)
  tab = open_tab("/?occasion={occasion.name}")
  tab.click("Start the timer")
  for (time, drawing) in [(2s, ".stage"), (8100ms, ".stage"), (0s, ".roll")] {
    wait(time)
    for clothes in [".scarf", ":is(.hat, .earmuffs)"] {
      expect tab.count(css("{drawing} {clothes}")) == if occasion == :winter { 8 } else { 0 }
    }
  }
}

// Later parts of a drawing lie over earlier ones. This family strikes every pose of a person's.
test "no woolens are drawn over a face, a hand or a phone" {
  set_time_limit(120s)
  tab = open_tab("/?occasion=winter&family=75")
  for _ in 0..12 {
    wait_for(tab, 1)
    expect tab.count(css(".stage .scarf ~ .head > :is(.hat, .earmuffs) ~ .brows")) == 6
    expect tab.count(css(".stage .scarf ~ .hand, .stage .scarf ~ g > .hand"))
      == tab.count(css(".stage .hand"))
    expect tab.count(css(".stage .scarf ~ .phone")) == tab.count(css(".stage .pose-phone"))
  }
}
