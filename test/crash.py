#!/usr/bin/env python3
"""A crash loses nothing that was played two seconds before it.

A page test can't show this, since its browser never loses what a page has stored.
"""
import json, time
from browser import killed_afterward, run_tests, wait_for_first_write
from player import ARROWS, RIBBONS, TITLE, WINS, choose, expect_in_calendar, win_by_hints

# What a build that used plain local storage has left: a ribbon, and an arrow on August 2.
EARLIER_SAVE = json.dumps({
    "entries": [[1, {"fewest_left_out": 0}], [2, {"arrows": [{"stops": [0, 2]}]}]],
    "latest_day": 2,
})


def a_win_outlasts_a_crash(profile):
    with killed_afterward(profile) as tab:
        tab.visit("/?day=1")
        tab.type("ae ec ca bf fd")
        wait_for_first_write()
        tab.type("db s")
        time.sleep(5)

    with killed_afterward(profile) as tab:
        for _ in range(2):
            tab.visit("/?day=1")
            tab.expect(ARROWS, "0-6-4 1-6-5 2-0 3-1 4-2 5-3")
            expect_in_calendar(tab, RIBBONS, "1 of 31 ribbons")


def every_kind_of_move_outlasts_a_crash(profile):
    def draw_on_the_third(tab):
        choose(tab, "August 3, not sent yet")
        tab.type("ab")

    # Each move, and the day and arrows that it leaves.
    moves = [
        (lambda tab: tab.click("Clear"), "August 2", ""),
        (lambda tab: tab.type("be ef"), "August 2", "1-6-4 4-5"),
        (lambda tab: (tab.type("b"), tab.press("Delete")), "August 2", "4-5"),
        (lambda tab: (tab.type("fd db"), tab.click("Undo")), "August 2", "4-5 5-3"),
        (lambda tab: (tab.click("Clear"), tab.click("Undo"), tab.click("Redo")), "August 2", ""),
        (draw_on_the_third, "August 3", "0-1"),
    ]

    with killed_afterward(profile) as tab:
        tab.visit("/")
        tab.run(f"localStorage.diary = {EARLIER_SAVE!r}")
        tab.quit()

    day, arrows = "August 2", "0-2"
    for move, *afterward in moves:
        with killed_afterward(profile) as tab:
            tab.visit("/")
            tab.expect(TITLE, day)
            tab.expect(ARROWS, arrows)
            move(tab)
            day, arrows = afterward
            tab.expect(ARROWS, arrows)
            time.sleep(2)

    with killed_afterward(profile) as tab:
        tab.visit("/")
        tab.expect(TITLE, day)
        tab.expect(ARROWS, arrows)
        expect_in_calendar(tab, RIBBONS, "1 of 31 ribbons")


def a_visit_outlasts_a_crash(profile):
    with killed_afterward(profile) as tab:
        tab.visit("/?day=1")
        tab.type("ae")
        wait_for_first_write()
        tab.visit("/?visit=small-tricky-1")
        arrows = win_by_hints(tab)
        assert len(arrows.split()) == 8
        time.sleep(5)

    with killed_afterward(profile) as tab:
        tab.visit("/")
        tab.expect(TITLE, "Small Tricky 1")
        tab.expect(ARROWS, arrows)
        expect_in_calendar(tab, WINS, "0,1,0,0,0,0")
        choose(tab, "August 1, not sent yet")
        time.sleep(2)

    with killed_afterward(profile) as tab:
        tab.visit("/")
        tab.expect("location.search", "?day=1")
        tab.expect(ARROWS, "0-6-4")


run_tests(a_win_outlasts_a_crash, every_kind_of_move_outlasts_a_crash, a_visit_outlasts_a_crash)
