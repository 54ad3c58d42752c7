// Several tabs on one family, which move at random.
import json
import random
import test_tabs { BrowserTab, css, open_tab, wait }
import ./player { FakeSpeaker, lunch_key, shown }
import ./rules/kept { Kept, nothing_kept }
import ./sound { Speaker }

with test_tabs, Speaker = FakeSpeaker {}

fn kept_by(tab: BrowserTab) -> Kept {
  json.decode<Kept>(tab.stored(:local, lunch_key) else return nothing_kept)
}

// The first two tabs share a browser, and are told of each other's saves. The third is never told,
// as if it had been frozen. For that it has a browser of its own, and the test copies saves across.
type Who = first | second | untold

// `reloaded` makes no move. It's reloaded after each save, to see what the others should show.
data Tabs { first: BrowserTab, second: BrowserTab, untold: BrowserTab, reloaded: BrowserTab }

fn Tabs.of(self, who: Who) -> BrowserTab {
  match who {
    :first => @first
    :second => @second
    :untold => @untold
  }
}

fn Tabs.copy_save_across(self, saver: Who) {
  if saver == :untold {
    @first.store(:local, lunch_key, @untold.stored(:local, lunch_key))
  } else {
    @untold.store(:local, lunch_key, @first.stored(:local, lunch_key), is_heard: false)
  }
}

fn Tabs.expect_caught_up(self, saver: Who) {
  @reloaded.reload()
  for told in [Who.first, :second] { expect told == saver or shown(@of(told)) == shown(@reloaded) }
}

type Move = shutter | swap | hint | heart | start_again | agree | let_time_pass

const again = ".again, .album footer button"

fn offers_to_start_again(tab: BrowserTab) -> Bool { tab.count(css(again)) == 1 }

fn click_if_there(tab: BrowserTab, selector: Str) {
  if tab.count(css(selector)) == 1 { tab.click(css(selector)) }
}

fn make(tab: BrowserTab, move: Move) {
  if tab.count(css("dialog")) == 1 {
    if move == :agree { tab.click("Start again") }
    return
  }

  match move {
    :shutter => tab.press("s")
    :swap => click_if_there(tab, "#swap-1:enabled")
    :hint => tab.press("h")
    :heart => click_if_there(tab, "#heart-0")
    :start_again | :agree => click_if_there(tab, again)
    :let_time_pass => wait(10s)
  }
}

// Fails if a move took back anything that was kept, other than what the player agreed to drop.
fn expect_no_loss(before: Kept, after: Kept, move: Move, question: Str) {
  if move is :start_again | :agree {
    // A tab may have more pictures than are kept, if it couldn't save them.
    offered = [1, 2, 3, 4].first_where(count => question.contains("Drop {count} picture")) else 0
    expect offered >= before.presses.size
  } else {
    expect after.presses[..min(before.presses.size, after.presses.size)] == before.presses
    expect after.swaps[..min(before.swaps.size, after.swaps.size)] == before.swaps
    expect after.had_hint or not before.had_hint
  }
}

// The moves come from a few seeds, since 200 generated runs of four tabs take minutes.
test "no move in any tab takes back what's kept, and the other tabs show what a reload would" {
  set_time_limit(120s)
  var dice = random.new(each(0..12))
  tabs = Tabs {
    first: open_tab("/"),
    second: open_tab("/"),
    untold: open_tab("/", browser: "another"),
    reloaded: open_tab("/"),
  }

  // These tabs have started again while the storage was full. If the next save is from one of them,
  // it drops what its player has already agreed to drop.
  var with_unsaved_fresh_start = List<Who>()
  for _ in 0..50 {
    (who, move) = (Who.all[dice.below(Who.all.size)], Move.all[dice.below(Move.all.size)])
    tab = tabs.of(who)
    (before, question) = (kept_by(tab), tab.texts(css("dialog")).join(""))
    could_start_again = offers_to_start_again(tab)

    tab.set_storage_full(dice.below(6) == 0)
    make(tab, move)
    tab.set_storage_full(false)

    after = kept_by(tab)
    if after != before {
      if not with_unsaved_fresh_start.has(who) { expect_no_loss(before, after, move, question) }
      with_unsaved_fresh_start.clear()
      tabs.copy_save_across(who)
      tabs.expect_caught_up(who)
    } else if move is :start_again | :agree
        and could_start_again
        and not offers_to_start_again(tab) {
      with_unsaved_fresh_start.push(who)
    }
  }
}
