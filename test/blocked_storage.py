#!/usr/bin/env python3
"""The game plays even if the browser refuses its storage."""
from browser import killed_afterward, run_tests
from player import RIBBONS, expect_in_calendar

# Each way that a browser may refuse its storage.
REFUSE = "() => { throw new DOMException('', 'SecurityError') }"
BLOCKS = [
    f"Storage.prototype.setItem = {REFUSE}",
    f"IDBFactory.prototype.open = {REFUSE}",
    "for (const name of ['localStorage', 'indexedDB'])"
    f" Object.defineProperty(window, name, {{ get: {REFUSE} }})",
]


def the_game_plays_with_storage_blocked(folder):
    for number, block in enumerate(BLOCKS):
        with killed_afterward(f"{folder}/{number}") as tab:
            tab.call("Page.enable")
            tab.call("Page.addScriptToEvaluateOnNewDocument", source=block)
            tab.visit("/")
            tab.expect("location.search", "?day=1")
            tab.type("ae ec ca bf fd db s")
            if "Storage" in block:
                tab.expect("document.querySelector('#notices button')?.textContent", "Dismiss")
            expect_in_calendar(tab, RIBBONS, "1 of 31 ribbons")


run_tests(the_game_plays_with_storage_blocked)
