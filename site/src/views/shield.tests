// The first click of two may close a dialog, and leave the second over the map or a button.
import random
import test_tabs { BoundingBox, BrowserTab, css, wait }
import ../player {
  Device, desktop, drawn, open_calendar, open_day, open_on, phone, title_of, type_initials,
}
import ../point { Point }

with test_tabs

fn middle_of(box: BoundingBox) -> Point { Point(box.x + box.width / 2.0, box.y + box.height / 2.0) }

// Clicks or taps whatever is at this point of the window.
fn press_at(tab: BrowserTab, device: Device, point: Point) {
  on_top = css(if tab.count(css("dialog")) > 0 { "dialog" } else { ".page" })
  box = tab.bounding_box(on_top)
  if device.has_touch {
    tab.finger_down(on_top, point.x - box.x, point.y - box.y)
    tab.finger_up()
  } else {
    tab.point_at(on_top, point.x - box.x, point.y - box.y)
    tab.pointer_down()
    tab.pointer_up()
  }
}

// Presses twice on something in the calendar, and returns where that was.
fn press_twice(tab: BrowserTab, device: Device, target: Str, gap: Duration) -> Point {
  open_calendar(tab)
  wait(1s)
  point = middle_of(tab.bounding_box(target))
  press_at(tab, device, point)
  wait(gap)
  press_at(tab, device, point)
  point
}

test "a double click or tap on a day erases nothing, but a click a second later does" {
  (device, day, keys) = each((desktop, 6, "bd"), (phone, 11, "di"))
  tab = open_on(device, "/?day={day}")
  type_initials(tab, keys)
  arrow = drawn(tab)
  open_day(tab, 1)
  point = press_twice(tab, device, css(".day:nth-child({day})"), gap: each(80ms, 400ms))
  expect title_of(tab) == "August {day}" and drawn(tab) == arrow and tab.is_disabled("Undo")

  wait(1s)
  press_at(tab, device, point)
  expect drawn(tab) == "" and arrow != ""
}

test "a double click on a series erases nothing, and chooses no house" {
  tab = open_on(desktop, "/?visit=small-gentle-1")
  type_initials(tab, "ad de ba gc cb hf eg fh")
  open_day(tab, 1)
  _ = press_twice(tab, desktop, css(".series:first-child"), gap: each(80ms, 400ms))
  expect title_of(tab) == "Small Gentle 1"
  expect tab.count(css(".gift")) == 8 and tab.count(css(".giving")) == 0
}

// Points on each thing that closes the dialog: Close, some of its other buttons, and the backdrop,
// over each of the page's buttons and at random.
fn closers(tab: BrowserTab, device: Device, edit rng: random.Rng) -> List<Point> {
  dialog = tab.bounding_box(css("dialog"))
  buttons = tab.bounding_boxes(css("dialog header button, .day, .series"))
  var choices = buttons[1..].filter(box => box.y + box.height < dialog.y + dialog.height)
  rng.shuffle(edit choices)
  choices.truncate(6)

  scattered = List.filled_by(4, _ => {
    BoundingBox {
      x: F64(rng.below(device.width - 2)),
      y: F64(rng.below(device.height - 2)),
      width: 2.0,
      height: 2.0,
    }
  })

  behind = tab.bounding_boxes(css(".top button, footer button")) + scattered
  outside = behind.filter(box => not box.overlaps(dialog))
  ([buttons[0]] + choices + outside).map(middle_of)
}

// All that a second press might change.
fn state_of(tab: BrowserTab) -> List<Text?> {
  focused = tab.texts(css(":focus")).join("")
  [tab.screen(), focused, tab.stored(:unsent, "diary"), tab.stored(:unsent, "travels")]
}

test "a second press on whatever closed a dialog changes nothing" {
  set_time_limit(120s)
  (device, opener) = (each(desktop, phone), each("h1 + button", ".top .icon"))
  var rng = random.new(1)
  tab = open_on(device, "/?day=2")
  type_initials(tab, "ac ef db")
  tab.click("Undo")
  tab.click(css(opener))
  wait(1s)
  points = closers(tab, device, edit rng)
  tab.press("escape")

  // The backdrop is tried first, while Undo, Redo and Clear all have something to do.
  for point in points.reversed() {
    tab.click(css(opener))
    wait(1s)
    press_at(tab, device, point)
    expect tab.count(css("dialog")) == 0
    after_one = state_of(tab)
    wait(if rng.chance(0.5) { 80ms } else { 400ms })
    wobble = if device.has_touch { 6.0 } else { 0.0 }
    press_at(tab, device, Point(point.x, max(point.y - wobble, 1.0)))
    expect state_of(tab) == after_one
    wait(1s)
  }
}

test "quick play works straight after a dialog has closed" {
  device = each(desktop, phone)
  tab = open_on(device, "/?day=2")
  tab.click("August 2")
  wait(1s)
  press_at(tab, device, middle_of(tab.bounding_box("Close")))
  for house in [4, 5, 5, 3] {
    press_at(tab, device, middle_of(tab.bounding_box(css("#spot-{house} .yard"))))
  }

  type_initials(tab, "ac")
  expect drawn(tab) == "0-2 4-5 5-3"
}
