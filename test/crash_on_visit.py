#!/usr/bin/env python3
"""Does for visits what crash.py does for days."""
import json, time
from browser import ARROWS, SERIES, SLOW_DISK, TITLE, WINS, killed_afterward, run_tests


def win_by_hints(tab):
    """Returns the arrows that won."""
    for _ in range(tab.run("document.querySelectorAll('.yard').length")):
        tab.click("Hint")
        tab.expect("document.querySelectorAll('.hint.draw').length", 1)
        stops = tab.run("document.querySelector('.hint').dataset.stops").split("-")
        for house in [stops[0], stops[-1]]:
            tab.press(chr(ord("a") + int(house)))

    tab.click("Send the baskets")
    return tab.run(ARROWS)


def a_visit_outlasts_a_crash(profile):
    with killed_afterward(profile) as tab:
        tab.visit("/?day=1")
        tab.type("ae")
        time.sleep(6)
        tab.visit("/?visit=small-tricky-1")
        arrows = win_by_hints(tab)
        assert len(arrows.split()) == 8
        time.sleep(5)

    with killed_afterward(profile) as tab:
        tab.visit("/")
        tab.expect(TITLE, "Small Tricky 1")
        tab.expect(ARROWS, arrows)
        tab.click("Small Tricky 1")
        tab.expect(WINS, "0,1,0,0,0,0")
        tab.click("August 1, not sent yet")
        time.sleep(2)

    with killed_afterward(profile) as tab:
        tab.visit("/")
        tab.expect("location.search", "?day=1")
        tab.expect(ARROWS, "0-6-4")


def the_last_win_of_all_outlasts_a_crash_and_a_slow_disk(profile):
    visits = [{"series": name, "number": number} for name in SERIES for number in range(1, 1000)]
    with killed_afterward(profile) as tab:
        tab.visit("/?visit=small-gentle-1")
        tab.press("s")
        key = "Object.keys(localStorage).find(it => it.endsWith('travels'))"
        tab.expect(f"Boolean({key})", True)
        tab.run(f"localStorage[{key}] = {json.dumps({'won': visits[:-1]})!r}")
        tab.visit("/?visit=large-tricky-999")
        arrows = win_by_hints(tab)
        time.sleep(2)

    with killed_afterward(profile) as tab:
        tab.call("Page.enable")
        tab.call("Page.addScriptToEvaluateOnNewDocument", source=SLOW_DISK)
        tab.visit("/?visit=small-gentle-1")
        tab.type("ab s")
        tab.visit("/?visit=large-tricky-999")
        tab.run("resume()")
        tab.expect(ARROWS, arrows)
        tab.click("Large Tricky 999")
        tab.expect(WINS, "999,999,999,999,999,999")


def playing_august_takes_no_win_that_is_slow_to_come_back(profile):
    with killed_afterward(profile) as tab:
        tab.visit("/?visit=small-gentle-1")
        win_by_hints(tab)
        time.sleep(2)

    with killed_afterward(profile) as tab:
        tab.call("Page.enable")
        tab.call("Page.addScriptToEvaluateOnNewDocument", source=SLOW_DISK)
        tab.visit("/?day=2")
        tab.type("ac s")
        tab.run("resume()")
        tab.click("August 2")
        tab.expect(WINS, "1,0,0,0,0,0")


run_tests(
    a_visit_outlasts_a_crash,
    the_last_win_of_all_outlasts_a_crash_and_a_slow_disk,
    playing_august_takes_no_win_that_is_slow_to_come_back,
)
