#!/usr/bin/env python3
"""Back to a page that the browser froze doesn't give back an exposure.

A page test's tab always loads the page afresh, so this drives Chromium itself.
"""
from chromium import open_tab, skip

with open_tab() as tab:
    # These two addresses both mean Sunday Lunch 1.
    tab.open("?family=1")
    tab.run("window.is_first_page = true")
    tab.open("?occasion=garden")
    tab.run("document.querySelector('#shutter').click()")
    tab.expect("?occasion=garden", "Say cheese…")
    tab.run("history.back()")
    tab.expect("?family=1", "Wind the film on")
    if not tab.run("window.is_first_page"):
        skip("this Chromium loaded the page afresh")
