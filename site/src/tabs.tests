// Several tabs on one family.
import json
import random
import test_tabs { BrowserTab, css, open_tab, wait }
import ./player {
  FakeSpeaker, click_heart, coach, finish_at_lunch, hearts, lunch_key, on_the_roll, open_paused,
  places, row, shoot_and_wind_on, stage, standing, stars, swaps_left, take_first_at_lunch,
  take_second_at_lunch,
}
import ./rules/kept { Kept, nothing_kept }
import ./sound { Speaker }

with test_tabs, Speaker = FakeSpeaker {}

// What a tab shows of its sitting. The best stars in the header are no part of that.
fn shown(tab: BrowserTab) -> Text {
  words = tab.texts(css(".paused, .swaps-left, .coach, #shutter, .film, .credit, .unsaved, dialog"))
  counts = [".print", ".fog", ".gaps :last-child > :checked"].map(it => tab.count(css(it)))
  poses = if tab.count(css(".stage")) == 1 { stage(tab) } else { "" }
  "{poses} {words.join(" | ")} {counts} {hearts(tab)}"
}

test "an older tab gets the finished album, and its heart reaches both" {
  set_time_limit(120s)
  first = open_paused("/")
  take_first_at_lunch(first)
  second = open_tab("/")
  expect second.count(css(".roll .print")) == 1
  take_second_at_lunch(first)
  finish_at_lunch(first)
  expect places(second) == "1 3 | - | 2"
  click_heart(second, 2)
  for reloaded in [first, second, first] {
    for tab in [first, second] {
      expect places(tab) == "2 3 | - | 1" and hearts(tab) == [2]
      expect stars(tab, ".album") == "3 of 3 stars"
    }

    reloaded.reload()
  }
}

test "tabs share their swaps and presses, and only the one that pressed counts down" {
  set_time_limit(120s)
  (first, second, other) = (open_paused("/"), open_paused("/"), open_paused("/?family=2"))
  untouched = shown(other)
  first.click("Swap Waffles and Mimi")
  expect second.is_visible("Paused") and row(second) == "Mimi, Waffles, Grandpa"
  expect swaps_left(second) == "1 swap left"
  second.click("Swap Waffles and Grandpa")
  for tab in [first, second] {
    expect row(tab) == "Mimi, Grandpa, Waffles" and swaps_left(tab) == "0 swaps left"
  }

  first.click("Start the timer")
  expect second.is_visible("Wind the film on") and second.count(css(".roll .print")) == 1
  wait(9900ms)
  expect first.is_visible("Say cheese…")
  wait(200ms)
  expect first.screen() == second.screen() and on_the_roll(first, 1) == on_the_roll(second, 1)
  expect shown(other) == untouched
}

test "a question about starting again closes unanswered when another tab moves" {
  set_time_limit(120s)
  first = open_paused("/")
  take_first_at_lunch(first)
  second = open_tab("/")
  second.click("Try this family again")
  expect second.has_text(css("dialog"), "Drop 1 picture and start again?")
  take_second_at_lunch(first)
  first.click("Wind the film on")
  expect second.count(css("dialog")) == 0
  for tab in [first, second] { expect tab.count(css(".roll .print")) == 2 }

  second.click("Try this family again")
  expect second.has_text(css("dialog"), "Drop 2 pictures and start again?")
  second.click("Start again")
  for tab in [first, second] { expect standing(tab) == "4 exposures left, 0 of 5" }
}

test "a tab that catches up loses its hint, but keeps its help open" {
  set_time_limit(120s)
  first = open_paused("/")
  first.click("Swap Waffles and Mimi")
  second = open_tab("/")
  for control in ["Hint", "How to play"] { second.click(control) }

  first.click("Swap Waffles and Grandpa")
  expect second.is_visible(css(".help"))
  second.click("Got it")
  expect second.is_visible("Paused") and row(second) == "Mimi, Grandpa, Waffles"
  expect swaps_left(second) == "0 swaps left" and second.count(css(".fog")) == 2
  expect second.is_checked("Right of Waffles") and coach(second).starts_with("Pick a gap to run to")
}

test "starting again keeps that tab's pause and gap, and another tab opens afresh" {
  set_time_limit(120s)
  first = open_paused("/")
  shoot_and_wind_on(first, 0, "Left of Waffles")
  second = open_tab("/")
  for control in ["Try this family again", "Start again"] { first.click(control) }

  for tab in [first, second] { expect tab.is_visible("4 exposures left") }

  expect first.is_visible("Paused") and first.is_checked("Left of Waffles")
  expect not second.is_visible("Paused") and second.is_checked("Right of Grandpa")
  poses = stage(first)
  wait(2500ms)
  expect stage(first) == poses and stage(second) != poses
}

test "a heart in an older tab doesn't wipe a finished album" {
  set_time_limit(120s)
  first = open_paused("/")
  take_first_at_lunch(first)
  second = open_tab("/")
  take_second_at_lunch(first)
  finish_at_lunch(first)
  click_heart(second, 1)
  first.reload()
  expect places(first) == "1 3 | - | 2" and hearts(first) == [1]
}

test "a tab that catches up with a press makes no sound, and the one that pressed makes it all" {
  alone = open_tab("/", browser: "another")
  alone.click("Start the timer")
  wait(12s)
  notes = Speaker.play.calls.size
  (first, second) = (open_tab("/"), open_tab("/"))
  first.click("Start the timer")
  wait(12s)
  expect notes > 0 and Speaker.play.calls.size == 2 * notes
  expect second.is_visible("Wind the film on")
}

fn kept_by(tab: BrowserTab) -> Kept {
  json.decode<Kept>(tab.stored(:local, lunch_key) else return nothing_kept)
}

type Who = first | second | frozen
type Move = shutter | swap | hint | heart | start_again | agree | let_time_pass

const again = ".again, .album footer button"

fn click_if_there(tab: BrowserTab, selector: Str) {
  if tab.count(css(selector)) == 1 { tab.click(css(selector)) }
}

fn make(tab: BrowserTab, move: Move) {
  if tab.count(css("dialog")) == 1 {
    if move == :agree { tab.click("Start again") }
    return
  }

  match move {
    :shutter => tab.press("s")
    :swap => click_if_there(tab, "#swap-1:enabled")
    :hint => tab.press("h")
    :heart => click_if_there(tab, "#heart-0")
    :start_again | :agree => click_if_there(tab, again)
    :let_time_pass => wait(10s)
  }
}

// Fails if a move took back anything that was kept, other than what the player agreed to drop.
fn expect_no_loss(before: Kept, after: Kept, move: Move, question: Str) {
  if move is :start_again | :agree {
    // A tab may have more pictures than are kept, if it couldn't save them.
    offered = [1, 2, 3, 4].first_where(count => question.contains("Drop {count} picture")) else 0
    expect offered >= before.presses.size
  } else {
    expect after.presses[..min(before.presses.size, after.presses.size)] == before.presses
    expect after.swaps[..min(before.swaps.size, after.swaps.size)] == before.swaps
    expect after.had_hint or not before.had_hint
  }
}

// The frozen tab is a browser of its own, which is given each save and isn't told of it. The moves
// come from a few seeds, since 200 generated runs of four tabs take minutes.
test "no move in any tab takes back what's kept, and the other tabs show what a reload would" {
  set_time_limit(120s)
  var dice = random.new(each(0..12))
  tabs = [open_tab("/"), open_tab("/"), open_tab("/", browser: "frozen")]
  reloaded = open_tab("/")

  // These have started again while the storage was full, so their next save does the dropping.
  var restarted = List<Who>()
  for _ in 0..50 {
    (who, move) = (Who.all[dice.below(Who.all.size)], Move.all[dice.below(Move.all.size)])
    tab = tabs[Int(who)]
    (before, question) = (kept_by(tab), tab.texts(css("dialog")).join(""))
    had_begun = tab.count(css(again)) == 1
    tab.set_storage_full(dice.below(6) == 0)
    make(tab, move)
    tab.set_storage_full(false)
    if kept_by(tab) == before {
      if move is :start_again | :agree and had_begun and tab.count(css(again)) == 0 {
        restarted.push(who)
      }

      continue
    }

    if not restarted.has(who) { expect_no_loss(before, kept_by(tab), move, question) }
    restarted.clear()
    is_frozen = who == :frozen
    far_side = tabs[if is_frozen { 0 } else { 2 }]
    far_side.store(:local, lunch_key, tab.stored(:local, lunch_key), is_heard: is_frozen)
    reloaded.reload()
    for other in tabs[..2] { expect other == tab or shown(other) == shown(reloaded) }
  }
}
