// What page tests use to play. The first two days have this map, with a path round the outside and
// one from each house to the crossing. August 1's loops are 0-6-4-2-0 and 1-6-5-3-1.
//
//        0 Ada     1 Ben
//     2 Cy      6      3 Dot
//        4 Eli     5 Fay
import test_tabs { BrowserTab, css }
import ./point { Point }
import ./rules/arrow { Arrow }

pub fn board() -> Text { css("#board") }

// Where the page has drawn something, going by the "translate" that its transform starts with.
pub fn place_of(tab: BrowserTab, selector: Str) -> Point {
  transform = tab.attribute(css(selector), "transform") else panic("there's no transform")
  numbers = transform.replace("translate(", "").replace(",", " ").cut(')').0.split(' ').list()
  [x, y] = numbers.filter_map(it => it.to_float()) else panic("the transform has another form")
  Point(x, y)
}

pub fn point_at_spot(tab: BrowserTab, spot: Int) {
  place = place_of(tab, "#spot-{spot}")
  tab.point_at(board(), place.x, place.y)
}

// Drags over these spots, and keeps the button down.
pub fn begin_drag(tab: BrowserTab, spots: [Int]) {
  point_at_spot(tab, spots[0])
  tab.pointer_down()
  for spot in spots[1..] { point_at_spot(tab, spot) }
}

pub fn drag(tab: BrowserTab, spots: [Int]) {
  begin_drag(tab, spots)
  tab.pointer_up()
}

pub fn click_spots(tab: BrowserTab, spots: [Int]) {
  for spot in spots { drag(tab, [spot]) }
}

// Draws by the keyboard, so "ae ec" is from Ada to Eli, and from Eli to Cy.
pub fn type_initials(tab: BrowserTab, initials: Str) {
  for initial in initials.chars {
    if initial != ' ' { tab.press("{initial}") }
  }
}

// Draws by choosing each stop, so that the arrows take just these routes.
pub fn draw_arrows(tab: BrowserTab, arrows: [Arrow]) {
  for stop in arrows.flat_map(arrow => arrow.stops) { tab.press_in(css("#spot-{stop}"), "enter") }
}

// The day or the visit, as the header names it.
pub fn title_of(tab: BrowserTab) -> Text { tab.texts(css("h1 + button")).join("") }

// What the calendar says of August, and then of each series, as in "1 of 31 ribbons" and "2 won".
pub fn counts(tab: BrowserTab) -> List<Text> {
  tab.click(css("h1 + button"))
  words = tab.texts(css("dialog header p, .series small"))
  tab.click("Close")
  words
}

pub fn choose_series(tab: BrowserTab, label: Str) {
  tab.click(css("h1 + button"))
  tab.click(css(".series b", text: label))
}

// The arrows on the map in their givers' order, as in "0-6-4 4-2". `only` narrows the selector.
pub fn drawn(tab: BrowserTab, only: Str = "") -> Text {
  houses_with(tab, "#gift-", only)
    .map(giver => tab.attribute(css("#gift-{giver}"), "data-stops") else "")
    .join(" ")
}

// The houses whose yards have something that matches `selector`.
pub fn houses_showing(tab: BrowserTab, selector: Str) -> List<Int> {
  houses_with(tab, "#spot-", " {selector}")
}

fn houses_with(tab: BrowserTab, prefix: Str, suffix: Str) -> List<Int> {
  houses = List.filled_by(tab.count(css(".yard")), i => Int(i))
  houses.filter(house => tab.count(css("{prefix}{house}{suffix}")) > 0)
}
