#!/usr/bin/env python3
"""Two tabs that move at the same instant keep the earlier picture, and end up showing one sitting.

A page test's tabs take turns, so this drives Chromium itself.
"""
import json
from chromium import open_tab, wait_until

FIRST_PRESS = {"second": 36, "gap": 1}
ONE_PICTURE = {"presses": [FIRST_PRESS], "is_wound_on": True, "had_hint": False}
SHOWN = "[...document.querySelectorAll('.traits h2, .swaps-left')].map(it => it.textContent).join(', ')"

# What's shown after each list of swaps that the two moves may leave.
ROWS = {(1,): "Mimi, Waffles, Grandpa, 1 swap left", (2,): "Waffles, Grandpa, Mimi, 1 swap left",
        (1, 2): "Mimi, Grandpa, Waffles, 0 swaps left", (2, 1): "Grandpa, Waffles, Mimi, 0 swaps left"}


def agree(tabs):
    kept = json.loads(tabs[0].run("localStorage.getItem('sitting/garden/1')"))
    row = ROWS.get(tuple(swap["gap"] for swap in kept.get("swaps", [])))
    return kept["presses"] == [FIRST_PRESS] and all(tab.run(SHOWN) == row for tab in tabs)


with open_tab() as first:
    tabs = [first, first.another()]
    for tab in tabs:
        tab.open("?family=1")

    for _ in range(10):
        first.run(f"localStorage.setItem('sitting/garden/1', '{json.dumps(ONE_PICTURE)}')")
        first.run("window.is_old = true")
        first.call("Page.reload")
        wait_until(lambda: not first.run("window.is_old"), lambda: "the tab didn't reload")
        wait_until(lambda: all(tab.run(SHOWN) == "Waffles, Mimi, Grandpa, 2 swaps left" for tab in tabs),
                   lambda: "the tabs didn't both bring back the picture")
        instant = first.run("Date.now() + 700")
        for gap, tab in enumerate(tabs, 1):
            tab.run(f"""window.has_moved = false; void setTimeout(() => {{
              while (Date.now() < {instant});
              document.querySelector('#swap-{gap}').click()
              window.has_moved = true
            }})""")
        wait_until(lambda: all(tab.run("window.has_moved") for tab in tabs) and agree(tabs),
                   lambda: "the tabs don't both show the kept sitting, with its picture")
