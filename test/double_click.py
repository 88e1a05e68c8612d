#!/usr/bin/env python3
"""A double click on a button that another replaces counts once.

A page test can't wait between the halves of a double click, since its browser then takes them for
two single clicks. Double clicks that close a dialog are tested in views/shield.tests.
"""
import json, time
from browser import killed_afterward, run_tests
from player import ARROWS, TITLE, choose, expect_in_calendar, outcome_of

MAIN_BUTTON = "document.querySelector('footer .primary')"


def going_on_to_the_next_day_does_not_send_it(profile):
    with killed_afterward(profile) as tab:
        size = {"width": 1280, "height": 720, "deviceScaleFactor": 1, "mobile": False}
        tab.call("Emulation.setDeviceMetricsOverride", **size)
        tab.visit("/?day=2")
        tab.type("ac")
        choose(tab, "August 1, not sent yet")
        tab.type("ae ec ca bf fd db s")
        tab.expect(f"{MAIN_BUTTON}.textContent", "On to August 2")

        box = json.loads(tab.run(f"JSON.stringify({MAIN_BUTTON}.getBoundingClientRect())"))
        middle = {"x": box["x"] + box["width"] / 2, "y": box["y"] + box["height"] / 2}
        for count in [1, 2]:
            mouse = {**middle, "button": "left", "clickCount": count}
            for step in ["mousePressed", "mouseReleased"]:
                tab.call("Input.dispatchMouseEvent", type=step, **mouse)
            time.sleep(0.15)

        tab.expect(TITLE, "August 2")
        tab.expect(ARROWS, "0-2")
        expect_in_calendar(tab, outcome_of(2), "August 2, not sent yet")


run_tests(going_on_to_the_next_day_does_not_send_it)
