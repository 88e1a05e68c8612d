#!/usr/bin/env python3
"""Files go through Chromium's own downloads and chooser, and a load outlasts a crash."""
import json, pathlib, time
from browser import killed_afterward, run_tests, wait_for_first_write, waiting_after
from player import (
    ARROWS, DIALOGS, RIBBONS, SERIES, TITLE, WINS, choose, expect_in_calendar, open_calendar,
)

REMARK = "document.querySelector('footer [role=status]').textContent"
REFUSAL = "document.querySelector('#refusal')?.textContent"


def wait_until(is_done):
    deadline = time.monotonic() + 20
    while not is_done():
        assert time.monotonic() < deadline, "it never happened"
        time.sleep(0.05)


def press_in_calendar(tab, label):
    """Presses a button by the keyboard, since only a person may open the chooser."""
    open_calendar(tab)
    tab.run(f"[...document.querySelectorAll('button')].find(it => it.textContent == {label!r}).focus()")
    tab.call("Input.dispatchKeyEvent", type="keyDown", key="Enter", text="\r")
    tab.call("Input.dispatchKeyEvent", type="keyUp", key="Enter")


def save(tab, folder, meanwhile=lambda: None):
    file = pathlib.Path(folder, "downloads", "zucchini-progress.json")
    tab.call("Browser.setDownloadBehavior", behavior="allow", downloadPath=str(file.parent))
    press_in_calendar(tab, "Save to a file")
    meanwhile()
    wait_until(lambda: file.exists() and file.stat().st_size > 0)
    tab.click("Close")
    return file


def choose_file(tab, file):
    """Dismisses the chooser if `file` is None."""
    tab.call("Page.enable")
    tab.call("Page.setInterceptFileChooserDialog", enabled=True, cancel=file is None)
    press_in_calendar(tab, "Load from a file")
    wait_until(lambda: tab.run("true") and "Page.fileChooserOpened" in tab.events)
    field = tab.events.pop("Page.fileChooserOpened")["backendNodeId"]
    if file:
        tab.call("DOM.setFileInputFiles", files=[str(file)], backendNodeId=field)


def load(tab, file):
    choose_file(tab, file)
    tab.expect(DIALOGS, 0)
    tab.expect(REMARK, "Your progress is loaded.")


def written(folder, name, text):
    file = pathlib.Path(folder, name)
    file.write_text(text)
    return file


def a_load_outlasts_a_crash(profile):
    with killed_afterward(profile) as tab:
        tab.visit("/?day=2")
        tab.type("ac")
        file = save(tab, profile)
        for is_last in [False, True]:
            tab.click("Clear")
            tab.expect(ARROWS, "")
            if is_last:
                wait_for_first_write()
            load(tab, file)
            tab.expect(ARROWS, "0-2")
        time.sleep(2)

    with killed_afterward(profile) as tab:
        tab.visit("/")
        tab.expect("location.search", "?day=2")
        tab.expect(ARROWS, "0-2")


def the_better_outcomes_outlast_a_load_and_a_crash(profile):
    def entry(left_out, *arrows):
        return {"arrows": [{"stops": stops} for stops in arrows], "fewest_left_out": left_out}

    days = [[2, entry(6, [0, 2])], [3, entry(4, [0, 2], [2, 6, 0])]]
    game = {"days": days, "won": [], "stays": [], "open": {"day": 3}}
    with killed_afterward(profile) as tab:
        tab.visit("/?day=1")
        tab.type("ae ec ca bf fd db s")
        choose(tab, "August 2, not sent yet")
        tab.type("ac ca s")
        choose(tab, "August 3, not sent yet")
        tab.type("s")
        choose(tab, "August 1, ribbon won")
        load(tab, written(profile, "file.json", json.dumps(game)))
        time.sleep(5)

    with killed_afterward(profile) as tab:
        tab.visit("/")
        days = sorted(json.loads(save(tab, profile).read_text())["days"])
        assert days == [[1, entry(0)], [2, entry(4, [0, 2])], [3, entry(4, [0, 2], [2, 6, 0])]], days


def choosing_no_file_does_nothing_and_a_refused_one_can_be_chosen_again(profile):
    with killed_afterward(profile) as tab:
        tab.visit("/?day=2")
        tab.type("ac")
        tab.run("addEventListener('cancel', () => window.was_dismissed = true, true)")
        choose_file(tab, None)
        tab.expect("window.was_dismissed", True)
        time.sleep(0.5)
        assert (tab.run(DIALOGS), tab.run(REFUSAL), tab.run(ARROWS)) == (1, None, "0-2")

        text = '{"days":[[3,{"arrows":[]}]],"won":[],"stays":[],"open":{"day":3}}'
        choose_file(tab, written(profile, "file.json", text.replace("arrows", "arrow")))
        tab.expect(REFUSAL, "That file couldn't be read.")
        load(tab, written(profile, "file.json", text))
        tab.expect(TITLE, "August 3")


def both_wait_for_what_a_crash_took(profile):
    def visit(number):
        return {"series": "small_gentle", "number": number}

    def game(won, day):
        days = [[day, {"arrows": [{"stops": [0, 2]}], "fewest_left_out": 6}]]
        return {"days": days, "won": [visit(won)], "stays": [], "open": {"day": day}}

    def resume(tab):
        time.sleep(0.5)
        tab.resume_disk()

    with killed_afterward(profile) as tab:
        tab.visit("/")
        load(tab, written(profile, "first.json", json.dumps(game(won=1, day=2))))
        time.sleep(2)

    with waiting_after(profile, "/") as (tab, _):
        saved = json.loads(save(tab, profile, meanwhile=lambda: resume(tab)).read_text())
        assert saved == game(won=1, day=2), saved

    with waiting_after(profile, "/") as (tab, _):
        choose_file(tab, written(profile, "second.json", json.dumps(game(won=2, day=1))))
        resume(tab)
        tab.expect(DIALOGS, 0)
        time.sleep(2)
        found = [tab.run(it) for it in ["location.search", TITLE, ARROWS, REMARK]]
        assert found == ["?day=1", "August 1", "0-2", "Your progress is loaded."], found
        expect_in_calendar(tab, WINS, "2,0,0,0,0,0")


def the_largest_file_comes_back_whole(profile):
    visits = [{"series": name, "number": number} for name in SERIES for number in range(1, 1000)]
    arrows = [{"stops": [house, 16, 17, 18, (house + 1) % 16]} for house in range(16)]
    game = {
        "days": [[day, {"arrows": arrows, "fewest_left_out": 0}] for day in range(1, 32)],
        "won": visits,
        "stays": [{"visit": visit, "arrows": arrows} for visit in visits[-20:]],
        "open": {"visit": visits[-1]},
    }
    with killed_afterward(profile) as tab:
        tab.visit("/")
        load(tab, written(profile, "largest.json", json.dumps(game)))
        time.sleep(2)

    with killed_afterward(profile) as tab:
        tab.visit("/")
        tab.expect(TITLE, "Large Tricky 999")
        expect_in_calendar(tab, RIBBONS, "31 of 31 ribbons")
        assert json.loads(save(tab, profile).read_text()) == game


run_tests(
    a_load_outlasts_a_crash,
    the_better_outcomes_outlast_a_load_and_a_crash,
    choosing_no_file_does_nothing_and_a_refused_one_can_be_chosen_again,
    both_wait_for_what_a_crash_took,
    the_largest_file_comes_back_whole,
)
