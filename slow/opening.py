#!/usr/bin/env python3
"""Builds the site, and checks that each of the 5,994 visits opens within two seconds in Chromium."""
import os, pathlib, subprocess, sys, time

top = pathlib.Path(__file__).resolve().parent.parent
sys.path.append(str(top / "test"))
from browser import killed_afterward, run_tests
from player import SERIES, TITLE


def seconds_to_open(tab, series, number, is_new_page=False):
    address = f"/?visit={series.replace('_', '-')}-{number}"
    start = time.monotonic()
    if is_new_page:
        tab.visit(address)
    else:
        tab.run(f"history.replaceState(history.state, '', {address!r})")
        tab.run("dispatchEvent(new PopStateEvent('popstate', { state: history.state }))")

    tab.expect(TITLE, f"{series.replace('_', ' ').title()} {number}")
    return time.monotonic() - start


def every_visit_opens_in_time(profile):
    with killed_afterward(profile) as tab:
        for series in SERIES:
            # Chromium ignores a page that changes its address 200 times in ten seconds.
            times = {n: seconds_to_open(tab, series, n, n % 100 == 1) for n in range(1, 1000)}

            # A new page is slower, since the browser hasn't optimized its code yet.
            for number in sorted(times, key=times.get)[-10:]:
                times[number] = max(times[number], seconds_to_open(tab, series, number, True))

            slowest = max(times, key=times.get)
            print(f"{series}: number {slowest} is the slowest, at {times[slowest]:.2f} s", flush=True)
            assert times[slowest] < 2


subprocess.run(["stet", "build"], cwd=top, check=True)
os.environ["SITE"] = str(top / "site/tmp/site")
run_tests(every_visit_opens_in_time)
