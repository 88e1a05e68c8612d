// The first click of two may close a dialog, and leave the second over the map or a button.
import test_tabs { BrowserTab, css, open_blank_tab, wait }
import ./player { drawn, title_of, type_initials }
import ./point { Point }
import ./save { open_day }

with test_tabs

table Device | width: Int | height: Int {
  desktop    | 1280       | 720
  phone      | 390        | 800
}

fn open_on(device: Device, address: Str) -> BrowserTab {
  tab = open_blank_tab()
  tab.resize(device.width, device.height)
  if device == :phone { tab.add_touch_screen() }
  tab.visit(address)
  tab
}

fn middle_of(tab: BrowserTab, target: Str) -> Point {
  box = tab.bounding_box(target)
  Point(box.x + box.width / 2.0, box.y + box.height / 2.0)
}

// Clicks or taps whatever is at this point of the window.
fn press_at(tab: BrowserTab, device: Device, point: Point) {
  on_top = css(if tab.count(css("dialog")) > 0 { "dialog" } else { ".page" })
  box = tab.bounding_box(on_top)
  if device == :phone {
    tab.finger_down(on_top, point.x - box.x, point.y - box.y)
    tab.finger_up()
  } else {
    tab.point_at(on_top, point.x - box.x, point.y - box.y)
    tab.pointer_down()
    tab.pointer_up()
  }
}

// Presses twice on something in the calendar, and returns where that was.
fn press_twice(tab: BrowserTab, device: Device, target: Str, gap: Duration) -> Point {
  tab.click(css("h1 + button"))
  wait(1s)
  point = middle_of(tab, target)
  press_at(tab, device, point)
  wait(gap)
  press_at(tab, device, point)
  point
}

test "a double click or tap on a day erases nothing, but a click a second later does" {
  (device, day, keys) = each((Device.desktop, 6, "bd"), (:phone, 11, "di"))
  tab = open_on(device, "/?day={day}")
  type_initials(tab, keys)
  arrow = drawn(tab)
  open_day(tab, 1)
  point = press_twice(tab, device, css(".day:nth-child({day})"), gap: each(80ms, 400ms))
  expect title_of(tab) == "August {day}" and drawn(tab) == arrow and tab.is_disabled("Undo")

  wait(1s)
  press_at(tab, device, point)
  expect drawn(tab) == "" and arrow != ""
}

test "a double click on a series erases nothing, and chooses no house" {
  tab = open_on(:desktop, "/?visit=small-gentle-1")
  type_initials(tab, "ad de ba gc cb hf eg fh")
  open_day(tab, 1)
  _ = press_twice(tab, :desktop, css(".series:first-child"), gap: each(80ms, 400ms))
  expect title_of(tab) == "Small Gentle 1"
  expect tab.count(css(".gift")) == 8 and tab.count(css(".giving")) == 0
}
