// Several tabs on one family, which move at random.
import json
import random
import test_tabs { BrowserTab, css, open_tab, wait }
import ./player { FakeSpeaker, lunch_key, shown }
import ./rules/kept { Kept, nothing_kept }
import ./sound { Speaker }

with test_tabs, Speaker = FakeSpeaker {}

fn kept_by(tab: BrowserTab) -> Kept {
  json.decode<Kept>(tab.stored(:local, lunch_key) else return nothing_kept)
}

type Who = first | second | frozen
type Move = shutter | swap | hint | heart | start_again | agree | let_time_pass

const again = ".again, .album footer button"

fn click_if_there(tab: BrowserTab, selector: Str) {
  if tab.count(css(selector)) == 1 { tab.click(css(selector)) }
}

fn make(tab: BrowserTab, move: Move) {
  if tab.count(css("dialog")) == 1 {
    if move == :agree { tab.click("Start again") }
    return
  }

  match move {
    :shutter => tab.press("s")
    :swap => click_if_there(tab, "#swap-1:enabled")
    :hint => tab.press("h")
    :heart => click_if_there(tab, "#heart-0")
    :start_again | :agree => click_if_there(tab, again)
    :let_time_pass => wait(10s)
  }
}

// Fails if a move took back anything that was kept, other than what the player agreed to drop.
fn expect_no_loss(before: Kept, after: Kept, move: Move, question: Str) {
  if move is :start_again | :agree {
    // A tab may have more pictures than are kept, if it couldn't save them.
    offered = [1, 2, 3, 4].first_where(count => question.contains("Drop {count} picture")) else 0
    expect offered >= before.presses.size
  } else {
    expect after.presses[..min(before.presses.size, after.presses.size)] == before.presses
    expect after.swaps[..min(before.swaps.size, after.swaps.size)] == before.swaps
    expect after.had_hint or not before.had_hint
  }
}

// The frozen tab is a browser of its own, which is given each save and isn't told of it. The moves
// come from a few seeds, since 200 generated runs of four tabs take minutes.
test "no move in any tab takes back what's kept, and the other tabs show what a reload would" {
  set_time_limit(120s)
  var dice = random.new(each(0..12))
  tabs = [open_tab("/"), open_tab("/"), open_tab("/", browser: "frozen")]
  reloaded = open_tab("/")

  // These have started again while the storage was full, so their next save does the dropping.
  var restarted = List<Who>()
  for _ in 0..50 {
    (who, move) = (Who.all[dice.below(Who.all.size)], Move.all[dice.below(Move.all.size)])
    tab = tabs[Int(who)]
    (before, question) = (kept_by(tab), tab.texts(css("dialog")).join(""))
    had_begun = tab.count(css(again)) == 1
    tab.set_storage_full(dice.below(6) == 0)
    make(tab, move)
    tab.set_storage_full(false)
    if kept_by(tab) == before {
      if move is :start_again | :agree and had_begun and tab.count(css(again)) == 0 {
        restarted.push(who)
      }

      continue
    }

    if not restarted.has(who) { expect_no_loss(before, kept_by(tab), move, question) }
    restarted.clear()
    is_frozen = who == :frozen
    far_side = tabs[if is_frozen { 0 } else { 2 }]
    far_side.store(:local, lunch_key, tab.stored(:local, lunch_key), is_heard: is_frozen)
    reloaded.reload()
    for other in tabs[..2] { expect other == tab or shown(other) == shown(reloaded) }
  }
}
