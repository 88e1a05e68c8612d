#!/usr/bin/env python3
"""Plays the built site in Chromium, kills the browser, and looks at what's left.

A page test can't do this, since its browser never loses what a page has stored.
"""
import contextlib, http.server, json, os, pathlib, shutil, signal, subprocess, sys, tempfile
import threading, time

CHROMIUM = os.environ.get("CHROME") or os.environ.get("CHROME_PATH") or shutil.which("chromium")

DAY = "document.querySelector('header button')?.textContent"
RIBBONS = "document.querySelector('dialog header p')?.textContent"
ARROWS = "[...document.querySelectorAll('.gift')].map(it => it.dataset.stops).sort().join(' ')"

# What a build that used plain local storage has left: a ribbon, and an arrow on August 2.
EARLIER_SAVE = json.dumps({
    "entries": [[1, {"fewest_left_out": 0}], [2, {"arrows": [{"stops": [0, 2]}]}]],
    "latest_day": 2,
})

# Keeps the page from hearing that a database has opened, as if the disk were slow, until `resume()`.
SLOW_DISK = """{
  const open = IDBFactory.prototype.open, resumed = new Promise(done => window.resume = done)
  IDBFactory.prototype.open = function (...args) {
    const request = open.apply(this, args)
    request.addEventListener('success', event => {
      event.stopImmediatePropagation()
      resumed.then(() => setTimeout(() => request.dispatchEvent(new Event('success'))))
    }, { once: true })
    return request
  }
}"""


class Site(http.server.SimpleHTTPRequestHandler):
    def __init__(self, *args):
        # A browser may be killed in the middle of a request.
        with contextlib.suppress(ConnectionError):
            super().__init__(*args, directory=os.environ["SITE"])

    def log_message(self, *_):
        pass


class Tab:
    """A new tab, driven by the DevTools protocol."""

    def __init__(self, browser):
        self.browser, self.calls, self.session = browser, 0, {}
        target = self.call("Target.createTarget", url="about:blank")
        self.session = self.call("Target.attachToTarget", flatten=True, **target)

    def call(self, method, **params):
        self.calls += 1
        request = {"id": self.calls, "method": method, "params": params, **self.session}
        self.browser.stdin.write(json.dumps(request).encode() + b"\0")
        self.browser.stdin.flush()
        while True:
            reply = json.loads(b"".join(iter(lambda: self.browser.stdout.read(1) or b"\0", b"\0")))
            if reply.get("id") == self.calls:
                assert "error" not in reply, reply
                return reply["result"]

    def run(self, script):
        reply = self.call("Runtime.evaluate", expression=script)
        assert "exceptionDetails" not in reply, reply
        return reply["result"].get("value")

    def expect(self, script, wanted):
        deadline = time.monotonic() + 20
        while (found := self.run(script)) != wanted:
            assert time.monotonic() < deadline, f"wanted {wanted!r}, but the page has {found!r}"
            time.sleep(0.05)

    def visit(self, address):
        self.call("Page.navigate", url=f"http://127.0.0.1:{server.server_port}{address}")
        self.expect("document.querySelectorAll('#board').length", 1)

    def quit(self):
        """Closes the browser properly, so that it writes everything to disk."""
        self.call("Browser.close")
        self.browser.wait(30)

    def press(self, key):
        self.call("Input.dispatchKeyEvent", type="keyDown", key=key)
        self.call("Input.dispatchKeyEvent", type="keyUp", key=key)

    def type(self, initials):
        for key in initials.replace(" ", ""):
            self.press(key)

    def click(self, label):
        buttons = "[...document.querySelectorAll('button')]"
        self.run(f"{buttons}.find(it => (it.ariaLabel ?? it.textContent) == {label!r}).click()")


@contextlib.contextmanager
def killed_afterward(profile):
    """Starts Chromium, gives a tab of it, and then kills all of its processes at once."""
    # Chromium talks on descriptors 3 and 4.
    shell = ["sh", "-c", 'exec "$@" 3<&0 4>&1 >/dev/null 2>&1', "sh"]
    flags = ["--headless", "--disable-background-networking"]
    if os.geteuid() == 0:
        flags.append("--no-sandbox")  # Chromium's own sandbox doesn't run as root.
    command = [*shell, CHROMIUM, *flags, "--remote-debugging-pipe", f"--user-data-dir={profile}"]
    pipe = subprocess.PIPE
    with subprocess.Popen(command, stdin=pipe, stdout=pipe, start_new_session=True) as browser:
        try:
            yield Tab(browser)
        finally:
            if browser.poll() is None:
                os.killpg(browser.pid, signal.SIGKILL)


def a_win_outlasts_a_crash(profile):
    with killed_afterward(profile) as tab:
        tab.visit("/?day=1")
        tab.type("ae ec ca bf fd")
        # Chromium writes a site's first save to disk after five seconds, and the next much later.
        time.sleep(6)
        tab.type("db s")
        time.sleep(5)

    with killed_afterward(profile) as tab:
        for _ in range(2):
            tab.visit("/?day=1")
            tab.expect(ARROWS, "0-6-4 1-6-5 2-0 3-1 4-2 5-3")
            tab.click("August 1")
            tab.expect(RIBBONS, "1 of 31 ribbons")


def every_kind_of_move_outlasts_a_crash(profile):
    def draw_on_the_third(tab):
        tab.click("August 2")
        tab.click("August 3, not sent yet")
        tab.type("ab")

    # Each move, and the day and arrows that it leaves.
    moves = [
        (lambda tab: tab.click("Clear"), "August 2", ""),
        (lambda tab: tab.type("be ef"), "August 2", "1-6-4 4-5"),
        (lambda tab: (tab.type("b"), tab.press("Delete")), "August 2", "4-5"),
        (lambda tab: (tab.type("fd db"), tab.click("Undo")), "August 2", "4-5 5-3"),
        (lambda tab: (tab.click("Clear"), tab.click("Undo"), tab.click("Redo")), "August 2", ""),
        (draw_on_the_third, "August 3", "0-1"),
    ]

    with killed_afterward(profile) as tab:
        tab.visit("/")
        tab.run(f"localStorage.diary = {EARLIER_SAVE!r}")
        tab.quit()

    day, arrows = "August 2", "0-2"
    for move, *afterward in moves:
        with killed_afterward(profile) as tab:
            tab.visit("/")
            tab.expect(DAY, day)
            tab.expect(ARROWS, arrows)
            move(tab)
            day, arrows = afterward
            tab.expect(ARROWS, arrows)
            time.sleep(2)

    with killed_afterward(profile) as tab:
        tab.visit("/")
        tab.expect(DAY, day)
        tab.expect(ARROWS, arrows)
        tab.click(day)
        tab.expect(RIBBONS, "1 of 31 ribbons")


def nothing_writes_over_a_save_that_is_slow_to_come_back(profile):
    with killed_afterward(profile) as tab:
        tab.visit("/?day=1")
        tab.type("ae ec ca bf fd db s")
        time.sleep(2)

    with killed_afterward(profile) as tab:
        tab.call("Page.enable")
        tab.call("Page.addScriptToEvaluateOnNewDocument", source=SLOW_DISK)
        for _ in range(2):
            tab.visit("/?day=2")
            tab.type("ac s")
            tab.click("August 2")
            tab.click("August 3, not sent yet")

        tab.visit("/?day=1")
        tab.run("resume()")
        tab.expect(ARROWS, "0-6-4 1-6-5 2-0 3-1 4-2 5-3")
        tab.click("August 1")
        tab.expect(RIBBONS, "1 of 31 ribbons")


if not CHROMIUM:
    pathlib.Path(os.environ["SKIP_FILE"]).write_text("Chromium wasn't found.")
    sys.exit()

server = http.server.ThreadingHTTPServer(("127.0.0.1", 0), Site)
threading.Thread(target=server.serve_forever, daemon=True).start()
for test in [
    a_win_outlasts_a_crash,
    every_kind_of_move_outlasts_a_crash,
    nothing_writes_over_a_save_that_is_slow_to_come_back,
]:
    with tempfile.TemporaryDirectory(ignore_cleanup_errors=True) as folder:
        test(folder)
