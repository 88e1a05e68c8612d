#!/usr/bin/env python3
"""Does for visits what crash.py does for days."""
import json, time
from browser import killed_afterward, run_tests, wait_for_first_write, waiting_after
from player import ARROWS, SERIES, TITLE, WINS, choose, expect_in_calendar, win_by_hints


def a_visit_outlasts_a_crash(profile):
    with killed_afterward(profile) as tab:
        tab.visit("/?day=1")
        tab.type("ae")
        wait_for_first_write()
        tab.visit("/?visit=small-tricky-1")
        arrows = win_by_hints(tab)
        assert len(arrows.split()) == 8
        time.sleep(5)

    with killed_afterward(profile) as tab:
        tab.visit("/")
        tab.expect(TITLE, "Small Tricky 1")
        tab.expect(ARROWS, arrows)
        expect_in_calendar(tab, WINS, "0,1,0,0,0,0")
        choose(tab, "August 1, not sent yet")
        time.sleep(2)

    with killed_afterward(profile) as tab:
        tab.visit("/")
        tab.expect("location.search", "?day=1")
        tab.expect(ARROWS, "0-6-4")


def the_last_win_of_all_outlasts_a_crash_and_a_slow_disk(profile):
    visits = [{"series": name, "number": number} for name in SERIES for number in range(1, 1000)]
    with killed_afterward(profile) as tab:
        tab.visit("/?visit=small-gentle-1")
        tab.press("s")
        key = "Object.keys(localStorage).find(it => it.endsWith('travels'))"
        tab.expect(f"Boolean({key})", True)
        tab.run(f"localStorage[{key}] = {json.dumps({'won': visits[:-1]})!r}")
        tab.visit("/?visit=large-tricky-999")
        arrows = win_by_hints(tab)
        time.sleep(2)

    with waiting_after(profile, "/?visit=small-gentle-1") as (tab, _):
        tab.type("ab s")
        tab.visit_on_slow_disk("/?visit=large-tricky-999")
        tab.resume_disk()
        tab.expect(ARROWS, arrows)
        expect_in_calendar(tab, WINS, "999,999,999,999,999,999")


def playing_august_takes_no_win_that_is_slow_to_come_back(profile):
    with killed_afterward(profile) as tab:
        tab.visit("/?visit=small-gentle-1")
        win_by_hints(tab)
        time.sleep(2)

    with waiting_after(profile, "/?day=2") as (tab, _):
        tab.type("ac s")
        tab.resume_disk()
        expect_in_calendar(tab, WINS, "1,0,0,0,0,0")


run_tests(
    a_visit_outlasts_a_crash,
    the_last_win_of_all_outlasts_a_crash_and_a_slow_disk,
    playing_august_takes_no_win_that_is_slow_to_come_back,
)
