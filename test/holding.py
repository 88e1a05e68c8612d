#!/usr/bin/env python3
"""Changes are held until the disk answers, and dropped if the page is left before then."""
import json, time
from browser import Tab, killed_afterward, run_tests, wait_for_first_write, waiting_after
from player import (
    ARROWS, RIBBONS, SERIES, TITLE, WINS, choose, expect_in_calendar, outcome_of, win_by_hints,
)


def moves_on_a_slow_disk_are_saved_when_it_answers(empty):
    with waiting_after(empty, "/?visit=small-gentle-1") as (tab, _):
        tab.type("ad de ba gc cb hf eg fh s")
        choose(tab, "August 2, not sent yet")
        tab.type("ac")
        tab.expect(ARROWS, "0-2")
        tab.resume_disk()
        time.sleep(1)
        tab.visit("/")
        tab.expect(TITLE, "August 2")
        tab.expect(ARROWS, "0-2")
        expect_in_calendar(tab, WINS, "1,0,0,0,0,0")


def a_held_win_and_another_tabs_progress_are_both_kept(empty):
    with waiting_after(empty, "/?day=1") as (slow, _):
        slow.type("ae ec ca bf fd db s")
        choose(slow, "Small Gentle, 0 won")
        slow.type("ad de ba gc cb hf eg fh s")

        other = Tab(slow.browser)
        other.visit("/?day=2")
        other.type("ac")
        choose(other, "Small Tricky, 0 won")
        time.sleep(1)
        slow.resume_disk()
        other.expect(TITLE, "Small Tricky 1")
        expect_in_calendar(other, RIBBONS, "1 of 31 ribbons")
        expect_in_calendar(other, WINS, "1,0,0,0,0,0")
        choose(other, "August 2, not sent yet")
        other.expect(ARROWS, "0-2")


def a_held_outcome_is_kept_when_the_progress_replaces_its_arrows(profile):
    with killed_afterward(profile) as tab:
        tab.visit("/?day=1")
        tab.press("s")
        wait_for_first_write()
        tab.visit("/?day=1")
        tab.type("ae ec ca bf fd db s")
        time.sleep(5)

    def expect_both_outcomes(tab):
        expect_in_calendar(tab, RIBBONS, "1 of 31 ribbons")
        expect_in_calendar(tab, outcome_of(3), "August 3, 4 left out")
        tab.expect(ARROWS, "")

    with waiting_after(profile, "/?day=3") as (tab, _):
        tab.type("ac ca s")
        tab.expect(ARROWS, "0-2 2-6-0")
        expect_in_calendar(tab, RIBBONS, "0 of 31 ribbons")
        tab.resume_disk()
        expect_both_outcomes(tab)
        time.sleep(1)
        tab.visit("/?day=3")
        expect_both_outcomes(tab)
        choose(tab, "August 1, ribbon won")
        tab.expect(ARROWS, "0-6-4 1-6-5 2-0 3-1 4-2 5-3")


def nothing_writes_over_a_save_that_is_slow_to_come_back(profile):
    with killed_afterward(profile) as tab:
        tab.visit("/?day=1")
        tab.type("ae ec ca bf fd db s")
        time.sleep(2)

    with waiting_after(profile, "/?day=2") as (tab, _):
        for next_address in ["/?day=2", "/?day=1"]:
            tab.type("ac s")
            choose(tab, "August 3, not sent yet")
            tab.visit_on_slow_disk(next_address)

        tab.resume_disk()
        tab.expect(ARROWS, "0-6-4 1-6-5 2-0 3-1 4-2 5-3")
        expect_in_calendar(tab, RIBBONS, "1 of 31 ribbons")


def the_last_win_of_all_outlasts_a_crash_and_a_slow_disk(profile):
    visits = [{"series": name, "number": number} for name in SERIES for number in range(1, 1000)]
    with killed_afterward(profile) as tab:
        tab.visit("/?visit=small-gentle-1")
        tab.press("s")
        key = "Object.keys(localStorage).find(it => it.endsWith('travels'))"
        tab.expect(f"Boolean({key})", True)
        tab.run(f"localStorage[{key}] = {json.dumps({'won': visits[:-1]})!r}")
        tab.visit("/?visit=large-tricky-999")
        arrows = win_by_hints(tab)
        time.sleep(2)

    with waiting_after(profile, "/?visit=small-gentle-1") as (tab, _):
        tab.type("ab s")
        tab.visit_on_slow_disk("/?visit=large-tricky-999")
        tab.resume_disk()
        tab.expect(ARROWS, arrows)
        expect_in_calendar(tab, WINS, "999,999,999,999,999,999")


run_tests(
    moves_on_a_slow_disk_are_saved_when_it_answers,
    a_held_win_and_another_tabs_progress_are_both_kept,
    a_held_outcome_is_kept_when_the_progress_replaces_its_arrows,
    nothing_writes_over_a_save_that_is_slow_to_come_back,
    the_last_win_of_all_outlasts_a_crash_and_a_slow_disk,
)
