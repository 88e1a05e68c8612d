#!/usr/bin/env python3
"""Does what recovery.py does, with random keys, buttons, days and series."""
import random, time
from browser import killed_afterward, run_tests, wait_for_first_write, waiting_after
from player import ARROWS, RIBBONS, WINS, expect_in_calendar, open_calendar, outcome_of

# The keys that are typed at each address before the crash.
PLAY = {
    "/?day=1": "ae ec ca bf fd db s",
    "/?day=2": "ac ca s",
    "/?visit=small-gentle-1": "ad de ba gc cb hf eg fh s",
    "/?visit=small-gentle-2": "ab",
}


def any_of(selector, rng):
    found = f"document.querySelectorAll({selector!r})"
    return f"{found}[{rng.randrange(1000)} % {found}.length]?.click()"


def choose_any(tab, selector, rng):
    open_calendar(tab)
    tab.run(any_of(selector, rng))


# The buttons are found on the page, so that one that's added later gets pressed too.
DOINGS = [
    lambda tab, rng: tab.type("".join(rng.sample("abcdef", 2))),
    lambda tab, rng: (tab.type(rng.choice("abcdef")), tab.press("Delete"), tab.press("Escape")),
    lambda tab, rng: tab.run(any_of("footer button:enabled", rng)),
    lambda tab, rng: tab.run(any_of("footer button:enabled", rng)),
    lambda tab, rng: tab.press("s"),
    lambda tab, rng: choose_any(tab, ".day:nth-child(-n + 3)", rng),
    lambda tab, rng: choose_any(tab, ".series:nth-child(-n + 2)", rng),
]


def all_of_the_progress_comes_back(crashed):
    with killed_afterward(crashed) as tab:
        for address in PLAY:
            tab.visit(address)
            tab.press("s")
            time.sleep(0.5)
        wait_for_first_write()
        arrows = {}
        for address, keys in PLAY.items():
            tab.visit(address)
            tab.type(keys)
            time.sleep(0.5)
            arrows[address] = tab.run(ARROWS)
        time.sleep(2)

    for seed, start in enumerate(["/", *PLAY] * 2):
        print(f"seed {seed}, at {start}", flush=True)
        rng = random.Random(seed)
        with waiting_after(crashed, start) as (tab, _):
            assert tab.run(ARROWS) == "", "the crash took nothing"
            for doing in rng.sample(DOINGS, rng.randint(1, len(DOINGS))):
                doing(tab, rng)
            tab.resume_disk()
            time.sleep(0.5)
            for address in PLAY:
                tab.visit(address)
                tab.expect(ARROWS, arrows[address])
            expect_in_calendar(tab, RIBBONS, "1 of 31 ribbons")
            expect_in_calendar(tab, outcome_of(1), "August 1, ribbon won")
            expect_in_calendar(tab, outcome_of(2), "August 2, 4 left out")
            expect_in_calendar(tab, WINS, "1,0,0,0,0,0")


run_tests(all_of_the_progress_comes_back)
