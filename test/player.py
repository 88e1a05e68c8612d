"""What the scripts use to play the game and read the page, in a Tab from browser.py."""

SERIES = "small_gentle small_tricky medium_gentle medium_tricky large_gentle large_tricky".split()

TITLE = "document.querySelector('header button')?.textContent"
RIBBONS = "document.querySelector('dialog header p')?.textContent"
WINS = "[...document.querySelectorAll('.series small')].map(it => parseInt(it.textContent)).join()"
ARROWS = "[...document.querySelectorAll('.gift')].map(it => it.dataset.stops).sort().join(' ')"
DIALOGS = "document.querySelectorAll('dialog[open]').length"


def outcome_of(day):
    """A script for what the calendar says of a day."""
    return f"document.querySelector('.day:nth-child({day})')?.ariaLabel"


def open_calendar(tab):
    """Leaves it open if it is already."""
    if tab.run(DIALOGS) == 0:
        tab.click(tab.run(TITLE))
        tab.expect(DIALOGS, 1)


def choose(tab, label):
    """Opens a day or a series from the calendar, as in "August 3, not sent yet"."""
    open_calendar(tab)
    tab.click(label)


def expect_in_calendar(tab, script, wanted):
    open_calendar(tab)
    tab.expect(script, wanted)


def win_by_hints(tab):
    """Returns the arrows that won."""
    for _ in range(tab.run("document.querySelectorAll('.yard').length")):
        tab.click("Hint")
        tab.expect("document.querySelectorAll('.hint.draw').length", 1)
        stops = tab.run("document.querySelector('.hint').dataset.stops").split("-")
        for house in [stops[0], stops[-1]]:
            tab.press(chr(ord("a") + int(house)))

    tab.click("Send the baskets")
    return tab.run(ARROWS)
