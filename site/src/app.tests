// These tests play the first family, and their answers were worked out by hand from its cards.
//
//     Waffles  Woof at 5 of 12   Bump +2 Achoo   Bleh +3 Smile   Haha +2 Smile
//     Mimi     Bleh at 2 of 12   Bump +2 Haha    Achoo +3 Haha   Woof +3 Waah
//     Grandpa  Snore at 3 of 12  Bump +1 Haha    Waah +3 Bleh    Bleh +2 Haha
import test_tabs { BrowserTab, css, open_tab, wait }

with test_tabs

fn stage(tab: BrowserTab) -> Text { tab.attribute(css(".stage > svg"), "aria-label") else "" }

test "the dog sets off the toddler, who sets off Grandpa" {
  tab = open_tab("/")
  wait(5500ms)
  expect stage(tab) == "Waffles is barking. Mimi is posing nicely. Grandpa is laughing."
  expect tab.texts(css(".stage .bubble")) == ["Woof!", "Smile", "Haha!"]
  wait(3s)
  expect stage(tab) == "Waffles is posing nicely. Mimi is wailing. Grandpa is posing nicely."
  wait(3s)
  expect stage(tab) == "Waffles is posing nicely. Mimi is posing nicely. Grandpa is making a face."
}
