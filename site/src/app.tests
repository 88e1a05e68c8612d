import test_tabs { BrowserTab, css, open_blank_tab, open_tab, wait }
import ./player { Device, choose_file, drag, drawn, open_on, phone, title_of, type_initials }
import ./puzzles/august { puzzle_for }
import ./puzzles/series { Series }

with test_tabs

test "keys don't reach the map while the instructions are open" {
  tab = open_tab("/")
  tab.click("How to play")
  type_initials(tab, "ae")
  tab.click("Close")
  type_initials(tab, "bf")
  expect drawn(tab) == "1-6-5"
}

test "the largest neighborhood and every button fit on a phone" {
  (width, height) = each((320, 568), (360, 700), (800, 390))
  tab = open_tab("/?day=31")
  tab.resize(width, height)
  expect not tab.overflows_horizontally(css("html"))
  for box in tab.bounding_boxes(css(".yard, button")) {
    expect box.x >= 0.0 and box.x + box.width <= F64(width)
    expect box.y >= 0.0 and box.y + box.height <= F64(height)
  }
}

fn expect_buttons_fit(tab: BrowserTab, width: Int) {
  expect not tab.overflows_horizontally(css("html, footer, footer button, dialog"))
  for box in tab.bounding_boxes(css("button")) {
    expect box.x >= 0.0 and box.x + box.width <= F64(width)
  }
}

test "every screen's buttons fit, where each layout is at its narrowest" {
  set_time_limit(120s)
  (width, height) =
    each((320, 568), (360, 700), (384, 800), (704, 1000), (992, 1300), (568, 320), (992, 600))
  tab = open_blank_tab()
  if each(true, false) { tab.add_touch_screen() }
  tab.visit("/")
  tab.resize(width, height)
  tab.set_frame_rate(2)
  expect_buttons_fit(tab, width)
  type_initials(tab, "ae ec ca bf fd db s")
  expect_buttons_fit(tab, width)
  wait(5s)
  expect tab.is_visible("On to August 2")
  expect_buttons_fit(tab, width)
  for popup in ["August 1", "How to play"] {
    tab.click(popup)
    expect_buttons_fit(tab, width)
    tab.click("Close")
  }
}

test "the first day's notice covers no house" {
  tab = open_tab("/")
  notice = tab.bounding_box(css("aside"))
  expect not tab.bounding_boxes(css(".yard")).any(yard => yard.overlaps(notice))
}

test "the page survives random use" {
  set_time_limit(120s)
  open_tab("/?day=8").run_random_steps(60)
}

test "the last day can be won by dragging on an upright screen" {
  set_time_limit(120s)
  tab = open_tab("/?day=31")
  tab.resize(390, 800)
  tab.set_frame_rate(4)
  for arrow in puzzle_for(31).solution.arrows { drag(tab, arrow.stops.map(stop => Int(stop))) }
  expect tab.texts(css(".tally b")) == ["16/16"]
  tab.click("Send the baskets")
  wait(5s)
  expect tab.count(css(".heart")) == 16 and tab.is_visible("On to August 1")
}

// On a phone, a line of the title is from 14 to 17 pixels high.
fn has_short_title(tab: BrowserTab) -> Bool { tab.bounding_box(css("h1")).height <= 34.0 }

fn is_close_in_top_row(tab: BrowserTab) -> Bool {
  (heading, close) = (tab.bounding_box(css("dialog h2")), tab.bounding_box("Close"))
  heading.y < close.y + close.height / 2.0 < heading.y + heading.height
}

test "on a phone, the title takes two lines at most" {
  expect has_short_title(open_on(phone, "/?day=28"))
}

test "on a phone, Close is in the calendar's top row" {
  tab = open_on(phone, "/?day=1")
  tab.click("August 1")
  expect is_close_in_top_row(tab)
}

test "the top rows fit phones, with or without touch, and with their longest words" {
  set_time_limit(120s)
  tab = open_blank_tab()
  if each(true, false) { tab.add_touch_screen() }
  won = List.filled_by(31, i => "[{i + 1}," + `{"fewest_left_out":0}]`).join(",")
  tab.store(:local, "diary", `{"entries":[` + won + `]}`)
  tab.visit("/?day=28")
  for width in [375, 390, 412, 416, 430] {
    tab.resize(width, 800)
    expect has_short_title(tab)
    for popup in ["August 28", "How to play"] {
      tab.click(popup)
      expect is_close_in_top_row(tab)
      expect_buttons_fit(tab, width)
      tab.click("Close")
    }
  }
}

fn expect_in_view(tab: BrowserTab, selector: Str, width: Int, height: Int) {
  expect tab.count(css(selector)) > 0
  for box in tab.bounding_boxes(css(selector)) {
    expect box.x >= 0.0 and box.x + box.width <= F64(width)
    expect box.y >= 0.0 and box.y + box.height <= F64(height)
  }
}

test "the longest name of a visit fits a phone's top row" {
  set_time_limit(120s)
  tab = open_blank_tab()
  if each(true, false) { tab.add_touch_screen() }
  tab.visit("/?visit=medium-tricky-999")
  for width in [320, 375, 390, 416, 511, 512, 704] {
    tab.resize(width, 800)
    expect title_of(tab) == "Medium Tricky 999"
    expect not tab.overflows_horizontally(css("html, header, header button"))
    expect_in_view(tab, ".yard, button", width, 800)

    // From 704 pixels, the title has a desktop's larger lines.
    if 375 <= width < 704 { expect has_short_title(tab) }
  }
}

test "each series can be reached from the calendar on the narrowest phone" {
  set_time_limit(120s)
  tab = open_on(Device { ..phone, width: 320, height: 568 }, "/?day=1")
  for series in Series.all {
    tab.tap(css("h1 + button"))
    expect_buttons_fit(tab, 320)
    expect not tab.overflows_horizontally(css(".series"))
    tab.tap("{series.label}, 0 won")
    expect title_of(tab) == "{series.label} 1"
  }
}

test "on a phone held sideways, the map is drawn 280 pixels high, and every button is in view" {
  set_time_limit(120s)
  tab = open_on(Device { ..phone, width: 760, height: 360 }, "/?day=1")
  is_damaged = each(false, true)
  if is_damaged { tab.store(:unsent, "travels", "[") }
  tab.visit(if is_damaged { "/?visit=large-tricky-999" } else { "/?day=31" })
  tab.set_frame_rate(1)
  expect tab.is_visible(css(".damage")) == is_damaged

  // A box that's high enough could be too narrow, so this measures the houses themselves.
  yards = tab.bounding_boxes(css(".yard"))
  expect yards.any(top => yards.any(bottom => bottom.y + bottom.height - top.y >= 280.0))
  for bar in tab.bounding_boxes(css("header, footer, .damage")) {
    expect not yards.any(yard => yard.overlaps(bar))
  }

  expect_in_view(tab, ".yard, button, footer p", 760, 360)
  tab.tap("Send the baskets")
  wait(4s)
  expect tab.is_visible("Back to the plan")
  expect_in_view(tab, ".yard, button, footer p", 760, 360)
}

// The dialog scrolls, and hides whatever is outside its own box.
fn shows_in_dialog(tab: BrowserTab, target: Str) -> Bool {
  (frame, box) = (tab.bounding_box(css("dialog")), tab.bounding_box(target))
  frame.y <= box.y
    and box.y + box.height <= frame.y + frame.height
    and frame.x <= box.x
    and box.x + box.width <= frame.x + frame.width
}

test "on a phone, the calendar opens with a visit's series in view, and its buttons can be reached" {
  set_time_limit(120s)
  (width, height) = each((760, 360), (320, 600), (568, 320))
  (slug, label) = each(("large-tricky-7", "Large Tricky"), ("small-gentle-1", "Small Gentle"))
  tab = open_on(Device { ..phone, width, height }, "/?visit={slug}")
  tab.tap(css("h1 + button"))
  expect_in_view(tab, "dialog", width, height)
  expect shows_in_dialog(tab, "{label}, 0 won")
  expect_buttons_fit(tab, width)
  expect not tab.overflows_horizontally(css("dialog button"))

  choose_file(tab, "hello")
  expect shows_in_dialog(tab, css("#refusal"))
  expect shows_in_dialog(tab, "Save to a file") and shows_in_dialog(tab, "Load from a file")
  tab.tap("Save to a file")
  tab.tap("Close")
  expect tab.downloads().size == 1 and tab.count(css("dialog")) == 0
}
