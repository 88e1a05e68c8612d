"""What the scripts use to serve the built site, and to start, drive and kill Chromium."""
import contextlib, http.server, json, os, pathlib, shutil, signal, subprocess, sys, tempfile
import threading, time

CHROMIUM = os.environ.get("CHROME") or os.environ.get("CHROME_PATH") or shutil.which("chromium")

# Keeps the page from hearing that a database has opened, as if the disk were slow, until `resume()`.
SLOW_DISK = """{
  const open = IDBFactory.prototype.open, resumed = new Promise(done => window.resume = done)
  IDBFactory.prototype.open = function (...args) {
    const request = open.apply(this, args)
    request.addEventListener('success', event => {
      event.stopImmediatePropagation()
      resumed.then(() => setTimeout(() => request.dispatchEvent(new Event('success'))))
    }, { once: true })
    return request
  }
}"""


class Site(http.server.SimpleHTTPRequestHandler):
    def __init__(self, *args):
        # A browser may be killed in the middle of a request.
        with contextlib.suppress(ConnectionError):
            super().__init__(*args, directory=os.environ["SITE"])

    def log_message(self, *_):
        pass


class Tab:
    """A new tab, driven by the DevTools protocol."""

    def __init__(self, browser):
        self.browser, self.calls, self.session, self.events = browser, 0, {}, {}
        target = self.call("Target.createTarget", url="about:blank")
        self.session = self.call("Target.attachToTarget", flatten=True, **target)

    def call(self, method, **params):
        self.calls += 1
        request = {"id": self.calls, "method": method, "params": params, **self.session}
        self.browser.stdin.write(json.dumps(request).encode() + b"\0")
        self.browser.stdin.flush()
        while True:
            reply = json.loads(b"".join(iter(lambda: self.browser.stdout.read(1) or b"\0", b"\0")))
            if reply.get("id") == self.calls:
                assert "error" not in reply, reply
                return reply["result"]
            self.events[reply.get("method")] = reply.get("params")

    def run(self, script):
        reply = self.call("Runtime.evaluate", expression=script)
        assert "exceptionDetails" not in reply, reply
        return reply["result"].get("value")

    def expect(self, script, wanted):
        deadline = time.monotonic() + 20
        while (found := self.run(script)) != wanted:
            assert time.monotonic() < deadline, f"wanted {wanted!r}, but the page has {found!r}"
            time.sleep(0.05)

    def visit(self, address):
        self.call("Page.navigate", url=f"http://127.0.0.1:{server.server_port}{address}")
        self.expect("document.querySelectorAll('#board').length", 1)

    def visit_on_slow_disk(self, address):
        """The disk doesn't answer this page until `resume_disk`."""
        self.call("Page.enable")
        slow = self.call("Page.addScriptToEvaluateOnNewDocument", source=SLOW_DISK)
        self.visit(address)
        self.call("Page.removeScriptToEvaluateOnNewDocument", **slow)

    def resume_disk(self):
        self.run("resume()")

    def quit(self):
        """Closes the browser properly, so that it writes everything to disk."""
        self.call("Browser.close")
        self.browser.wait(30)

    def kill(self):
        """Ends all of the browser's processes at once, as a crash does."""
        os.killpg(self.browser.pid, signal.SIGKILL)
        self.browser.wait(30)

    def press(self, key):
        self.call("Input.dispatchKeyEvent", type="keyDown", key=key)
        self.call("Input.dispatchKeyEvent", type="keyUp", key=key)

    def type(self, initials):
        for key in initials.replace(" ", ""):
            self.press(key)

    def click(self, label):
        buttons = "[...document.querySelectorAll('button')]"
        self.run(f"{buttons}.find(it => (it.ariaLabel ?? it.textContent) == {label!r}).click()")


@contextlib.contextmanager
def killed_afterward(profile):
    """Starts Chromium, gives a tab of it, and then kills all of its processes at once."""
    # Chromium talks on descriptors 3 and 4.
    shell = ["sh", "-c", 'exec "$@" 3<&0 4>&1 >/dev/null 2>&1', "sh"]
    flags = ["--headless", "--disable-background-networking"]
    if os.geteuid() == 0:
        flags.append("--no-sandbox")  # Chromium's own sandbox doesn't run as root.
    command = [*shell, CHROMIUM, *flags, "--remote-debugging-pipe", f"--user-data-dir={profile}"]
    pipe = subprocess.PIPE
    with subprocess.Popen(command, stdin=pipe, stdout=pipe, start_new_session=True) as browser:
        try:
            yield Tab(browser)
        finally:
            if browser.poll() is None:
                os.killpg(browser.pid, signal.SIGKILL)


@contextlib.contextmanager
def waiting_after(crashed, address):
    """Opens the page on a slow disk, in a copy of a profile. Gives the tab and the copy."""
    with tempfile.TemporaryDirectory(ignore_cleanup_errors=True) as profile:
        shutil.copytree(crashed, profile, symlinks=True, dirs_exist_ok=True)
        with killed_afterward(profile) as tab:
            tab.visit_on_slow_disk(address)
            yield tab, profile


def wait_for_first_write():
    """Chromium writes a site's first save to disk after five seconds, and the next much later.

    So a crash takes from local storage just what is saved after this wait.
    """
    time.sleep(7)


def run_tests(*tests):
    """Serves the site, and calls each test with a new profile for the browser."""
    global server
    if not CHROMIUM:
        pathlib.Path(os.environ["SKIP_FILE"]).write_text("Chromium wasn't found.")
        sys.exit()

    server = http.server.ThreadingHTTPServer(("127.0.0.1", 0), Site)
    threading.Thread(target=server.serve_forever, daemon=True).start()
    for test in tests:
        with tempfile.TemporaryDirectory(ignore_cleanup_errors=True) as folder:
            test(folder)
