#!/usr/bin/env python3
"""Plays where no crash has taken anything, but the browser's storage is slow or blocked."""
import time
from browser import Tab, killed_afterward, run_tests, waiting_after
from player import ARROWS, RIBBONS, TITLE, WINS, choose, expect_in_calendar

# Each way that a browser may refuse its storage.
REFUSE = "() => { throw new DOMException('', 'SecurityError') }"
BLOCKS = [
    f"Storage.prototype.setItem = {REFUSE}",
    f"IDBFactory.prototype.open = {REFUSE}",
    "for (const name of ['localStorage', 'indexedDB'])"
    f" Object.defineProperty(window, name, {{ get: {REFUSE} }})",
]


def moves_on_a_slow_disk_are_saved_when_it_answers(empty):
    with waiting_after(empty, "/?visit=small-gentle-1") as (tab, _):
        tab.type("ad de ba gc cb hf eg fh s")
        choose(tab, "August 2, not sent yet")
        tab.type("ac")
        tab.expect(ARROWS, "0-2")
        tab.resume_disk()
        time.sleep(1)
        tab.visit("/")
        tab.expect(TITLE, "August 2")
        tab.expect(ARROWS, "0-2")
        expect_in_calendar(tab, WINS, "1,0,0,0,0,0")


def a_held_win_and_another_tabs_progress_are_both_kept(empty):
    with waiting_after(empty, "/?day=1") as (slow, _):
        slow.type("ae ec ca bf fd db s")
        choose(slow, "Small Gentle, 0 won")
        slow.type("ad de ba gc cb hf eg fh s")

        other = Tab(slow.browser)
        other.visit("/?day=2")
        other.type("ac")
        choose(other, "Small Tricky, 0 won")
        time.sleep(1)
        slow.resume_disk()
        other.expect(TITLE, "Small Tricky 1")
        expect_in_calendar(other, RIBBONS, "1 of 31 ribbons")
        expect_in_calendar(other, WINS, "1,0,0,0,0,0")
        choose(other, "August 2, not sent yet")
        other.expect(ARROWS, "0-2")


def the_game_plays_with_storage_blocked(folder):
    for number, block in enumerate(BLOCKS):
        with killed_afterward(f"{folder}/{number}") as tab:
            tab.call("Page.enable")
            tab.call("Page.addScriptToEvaluateOnNewDocument", source=block)
            tab.visit("/")
            tab.expect("location.search", "?day=1")
            tab.type("ae ec ca bf fd db s")
            if "Storage" in block:
                tab.expect("document.querySelector('#notices button')?.textContent", "Dismiss")
            expect_in_calendar(tab, RIBBONS, "1 of 31 ribbons")


run_tests(
    moves_on_a_slow_disk_are_saved_when_it_answers,
    a_held_win_and_another_tabs_progress_are_both_kept,
    the_game_plays_with_storage_blocked,
)
