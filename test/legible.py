#!/usr/bin/env python3
"""Measures the words on buttons as Chromium styles them, which a page test can't."""
import contextlib, json, time
from browser import killed_afterward, run_tests
from player import ARROWS, TITLE

# For each word on a button that can be pressed: its contrast by WCAG's formula, and the pixels
# between it and the nearer side of the button.
MEASURES = """{
  const paint = new OffscreenCanvas(1, 1).getContext('2d')
  const brightness = colors => {
    for (paint.fillStyle of ['white', ...colors]) paint.fillRect(0, 0, 1, 1)
    const [red, green, blue] = [...paint.getImageData(0, 0, 1, 1).data].map(it => it / 255)
      .map(it => it <= 0.04045 ? it / 12.92 : ((it + 0.055) / 1.055) ** 2.4)
    return 0.2126 * red + 0.7152 * green + 0.0722 * blue + 0.05
  }
  const behind = it => it ? [...behind(it.parentElement), getComputedStyle(it).backgroundColor] : []
  const found = [], texts = document.createTreeWalker(document.body, NodeFilter.SHOW_TEXT)
  for (let text; text = texts.nextNode();) {
    const holder = text.parentElement, button = holder.closest('button:enabled')
    if (!button || !text.data.trim() || holder.getBoundingClientRect().width <= 1) continue
    const range = new Range()
    range.selectNode(text)
    const inner = range.getBoundingClientRect(), outer = button.getBoundingClientRect()
    const ground = behind(holder)
    const ratio = brightness([...ground, getComputedStyle(holder).color]) / brightness(ground)
    const room = Math.min(inner.left - outer.left, outer.right - inner.right)
    found.push([text.data, Math.max(ratio, 1 / ratio), room])
  }
  JSON.stringify(found)
}"""

DISMISS = "document.querySelector('#notices button')"


@contextlib.contextmanager
def with_notice(profile, scheme, width=390):
    """Gives a tab where a move couldn't be saved."""
    with killed_afterward(f"{profile}/{scheme}{width}") as tab:
        size = {"width": width, "height": 700, "deviceScaleFactor": 1, "mobile": False}
        tab.call("Emulation.setDeviceMetricsOverride", **size)
        mode = {"name": "prefers-color-scheme", "value": scheme}
        tab.call("Emulation.setEmulatedMedia", features=[mode])
        tab.visit("/?day=2")
        tab.run("Storage.prototype.setItem = () => { throw new DOMException('', 'SecurityError') }")
        tab.type("ac")
        tab.expect(ARROWS, "0-2")
        tab.expect(f"{DISMISS}?.textContent", "Dismiss")
        yield tab


def measures(tab):
    time.sleep(0.4)  # Colors fade from one to the next.
    return json.loads(tab.run(MEASURES))


def dismiss_can_be_read_and_pressed(profile):
    def expect_legible():
        [(contrast, room)] = [rest for word, *rest in measures(tab) if word == "Dismiss"]
        assert contrast >= 4.5 and room >= 8, (contrast, room)

    for scheme in ["light", "dark"]:
        with with_notice(profile, scheme) as tab:
            expect_legible()
            box = json.loads(tab.run(f"JSON.stringify({DISMISS}.getBoundingClientRect())"))
            mouse = {"x": box["x"] + 10, "y": box["y"] + 10, "button": "left", "clickCount": 1}
            for step in ["mouseMoved", "mousePressed"]:
                tab.call("Input.dispatchMouseEvent", type=step, **mouse)
                expect_legible()
            tab.call("Input.dispatchMouseEvent", type="mouseReleased", **mouse)
            tab.expect(f"{DISMISS} == null", True)


def every_button_can_be_read(profile):
    def expect_legible():
        found = measures(tab)
        assert len(found) >= 3, found
        assert not (poor := [it for it in found if it[1] < 4.5 or it[2] < 1]), poor

    for scheme, width in [("light", 390), ("dark", 1280)]:
        with with_notice(profile, scheme, width) as tab:
            expect_legible()
            tab.visit("/?day=1")
            tab.type("ae ec ca bf fd db")
            expect_legible()
            tab.press("s")
            tab.expect("document.querySelector('footer .primary').textContent", "On to August 2")
            expect_legible()
            for opener in [tab.run(TITLE), "How to play"]:
                tab.click(opener)
                expect_legible()
                tab.click("Close")


run_tests(dismiss_can_be_read_and_pressed, every_button_can_be_read)
