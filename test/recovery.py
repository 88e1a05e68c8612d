#!/usr/bin/env python3
"""Playing before a crash's progress is back costs none of that progress."""
import time
from browser import killed_afterward, run_tests, wait_for_first_write, waiting_after
from player import ARROWS, RIBBONS, WINS, choose, expect_in_calendar, win_by_hints

# An address, the keys that win there, their arrows, and what the calendar then says.
VISIT = (
    "/?visit=small-gentle-1",
    "ad de ba gc cb hf eg fh",
    "0-3 1-0 2-1 3-4 4-6 5-9-7 6-8-9-2 7-5",
    (WINS, "1,0,0,0,0,0"),
)
DAY = ("/?day=1", "ae ec ca bf fd db", "0-6-4 1-6-5 2-0 3-1 4-2 5-3", (RIBBONS, "1 of 31 ribbons"))


def win_and_crash(profile, address, keys, arrows, _):
    with killed_afterward(profile) as tab:
        tab.visit(address)
        tab.press("s")
        wait_for_first_write()
        tab.visit(address)
        tab.type(keys)
        tab.expect(ARROWS, arrows)
        tab.press("s")
        time.sleep(5)


def expect_win(tab, arrows, count):
    tab.expect(ARROWS, arrows)
    expect_in_calendar(tab, *count)


def expect_a_move_there_to_cost_nothing(crashed, address, _, arrows, count):
    with waiting_after(crashed, address) as (tab, _):
        assert tab.run(ARROWS) == "", "the crash took nothing"
        tab.type("ab")
        tab.resume_disk()
        expect_win(tab, arrows, count)
        tab.visit(address)
        expect_win(tab, arrows, count)


def a_ribbon_comes_back(crashed):
    win_and_crash(crashed, *DAY)
    expect_a_move_there_to_cost_nothing(crashed, *DAY)


def a_visits_win_comes_back(crashed):
    win_and_crash(crashed, *VISIT)
    expect_a_move_there_to_cost_nothing(crashed, *VISIT)

    address, _, arrows, count = VISIT
    for act in [lambda tab: tab.type("ac"), lambda tab: choose(tab, "August 3, not sent yet")]:
        with waiting_after(crashed, "/?day=2") as (tab, profile):
            act(tab)
            tab.resume_disk()
            expect_in_calendar(tab, *count)
            time.sleep(5)
            tab.kill()
            with killed_afterward(profile) as tab:
                tab.visit(address)
                expect_win(tab, arrows, count)


def playing_august_takes_no_win_that_is_slow_to_come_back(profile):
    with killed_afterward(profile) as tab:
        tab.visit("/?visit=small-gentle-1")
        win_by_hints(tab)
        time.sleep(2)

    with waiting_after(profile, "/?day=2") as (tab, _):
        tab.type("ac s")
        tab.resume_disk()
        expect_in_calendar(tab, WINS, "1,0,0,0,0,0")


run_tests(
    a_ribbon_comes_back,
    a_visits_win_comes_back,
    playing_august_takes_no_win_that_is_slow_to_come_back,
)
