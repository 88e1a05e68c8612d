// What page tests use to play. The first two days have this map, with a path round the outside and
// one from each house to the crossing. August 1's loops are 0-6-4-2-0 and 1-6-5-3-1.
//
//        0 Ada     1 Ben
//     2 Cy      6      3 Dot
//        4 Eli     5 Fay
import test_tabs { BrowserTab, TabStorageArea, css, open_blank_tab, open_tab, wait }
import ./backup { Backup, backup_in }
import ./point { Point }
import ./puzzles/series { Number, Visit }
import ./rules/arrow { Arrow }

pub const damage_message = "Some of your saved progress couldn't be read."
pub const loaded_message = "Your progress is loaded."

// It has a ribbon for August 1, and Ada's arrow to Cy on August 2.
pub const sound_diary = `{"entries":[[1,{"arrows":[],"fewest_left_out":0}],[2,{"arrows":[{"stops":[0,2]}]}]],"latest_day":2}`

// It opens August 2, which has Ada's arrow to Cy and six left out.
pub const plain_file = `{"days":[[2,{"arrows":[{"stops":[0,2]}],"fewest_left_out":6}]],"won":[],"stays":[],"open":{"day":2}}`

// A touch screen has larger buttons and text than a narrow window does.
pub data Device { width: Int, height: Int, has_touch: Bool }

pub const desktop = Device { width: 1280, height: 720, has_touch: false }
pub const phone = Device { width: 390, height: 800, has_touch: true }

pub fn open_on(device: Device, address: Str) -> BrowserTab {
  tab = open_blank_tab()
  tab.resize(device.width, device.height)
  if device.has_touch { tab.add_touch_screen() }
  tab.visit(address)
  tab
}

// Opens the page in a browser that has this text, or none, as its diary.
pub fn open_with_diary(area: TabStorageArea, text: Str?) -> BrowserTab {
  tab = open_tab("/")
  tab.store(area, "diary", text, is_heard: false)
  tab.visit("/")
  tab
}

pub fn board() -> Text { css("#board") }

// Where the page has drawn something, going by the "translate" that its transform starts with.
pub fn place_of(tab: BrowserTab, selector: Str) -> Point {
  transform = tab.attribute(css(selector), "transform") else panic("there's no transform")
  numbers = transform.replace("translate(", "").replace(",", " ").cut(')').0.split(' ').list()
  [x, y] = numbers.filter_map(it => it.to_float()) else panic("the transform has another form")
  Point(x, y)
}

pub fn point_at_spot(tab: BrowserTab, spot: Int) {
  place = place_of(tab, "#spot-{spot}")
  tab.point_at(board(), place.x, place.y)
}

// Drags over these spots, and keeps the button down.
pub fn begin_drag(tab: BrowserTab, spots: [Int]) {
  point_at_spot(tab, spots[0])
  tab.pointer_down()
  for spot in spots[1..] { point_at_spot(tab, spot) }
}

pub fn drag(tab: BrowserTab, spots: [Int]) {
  begin_drag(tab, spots)
  tab.pointer_up()
}

pub fn click_spots(tab: BrowserTab, spots: [Int]) {
  for spot in spots { drag(tab, [spot]) }
}

// Draws by the keyboard, so "ae ec" is from Ada to Eli, and from Eli to Cy.
pub fn type_initials(tab: BrowserTab, initials: Str) {
  for initial in initials.chars {
    if initial != ' ' { tab.press("{initial}") }
  }
}

// Draws by choosing each stop, so that the arrows take just these routes.
pub fn draw_arrows(tab: BrowserTab, arrows: [Arrow]) {
  for stop in arrows.flat_map(arrow => arrow.stops) { tab.press_in(css("#spot-{stop}"), "enter") }
}

// The arrows on the map in their givers' order, as in "0-6-4 4-2". `only` narrows the selector.
pub fn drawn(tab: BrowserTab, only: Str = "") -> Text {
  houses_with(tab, "#gift-", only)
    .map(giver => tab.attribute(css("#gift-{giver}"), "data-stops") else "")
    .join(" ")
}

// The houses whose yards have something that matches `selector`.
pub fn houses_showing(tab: BrowserTab, selector: Str) -> List<Int> {
  houses_with(tab, "#spot-", " {selector}")
}

fn houses_with(tab: BrowserTab, prefix: Str, suffix: Str) -> List<Int> {
  houses = List.filled_by(tab.count(css(".yard")), i => Int(i))
  houses.filter(house => tab.count(css("{prefix}{house}{suffix}")) > 0)
}

// Opens the page at a query such as "day=2", and gives the arrows there.
pub fn drawn_at(tab: BrowserTab, query: Str) -> Text {
  tab.visit("/?{query}")
  drawn(tab)
}

// The day or the visit, as the header names it.
pub fn title_of(tab: BrowserTab) -> Text { tab.texts(css("h1 + button")).join("") }

pub fn open_calendar(tab: BrowserTab) { tab.click(css("h1 + button")) }

pub fn open_day(tab: BrowserTab, day: Int) {
  open_calendar(tab)
  tab.click(css(".day:nth-child({day})"))
}

pub fn choose_series(tab: BrowserTab, label: Str) {
  open_calendar(tab)
  tab.click(css(".series b", text: label))
}

// What the calendar says of August, and then of each series, as in "1 of 31 ribbons" and "2 won".
pub fn counts(tab: BrowserTab) -> List<Text> {
  open_calendar(tab)
  words = tab.texts(css("dialog header p, .series small"))
  tab.click("Close")
  words
}

// What the calendar says of August 1, 2 and 3.
pub fn first_outcomes(tab: BrowserTab) -> List<Text> {
  open_calendar(tab)
  labels = [1, 2, 3].map(day => tab.attribute(css(".day:nth-child({day})"), "aria-label") else "")
  tab.click("Close")
  labels
}

// Opens the visit, draws its solution and sends the baskets.
pub fn win(tab: BrowserTab, slug: Str) {
  visit = Visit.from_slug(slug) else panic("there's no such visit")
  if tab.address() != "/?visit={slug}" { tab.visit("/?visit={slug}") }
  tab.set_frame_rate(1)
  draw_arrows(tab, visit.puzzle().solution.arrows)
  tab.click("Send the baskets")
  wait(6s)
}

// The arrows that win that number of Small Gentle.
pub fn solution(number: Number) -> List<Arrow> {
  Visit { series: :small_gentle, number }.puzzle().solution.arrows
}

// Opens that number of Small Gentle, and counts its arrows.
pub fn arrows_at(tab: BrowserTab, number: Number) -> Int {
  tab.visit("/?visit=small-gentle-{number}")
  tab.count(css(".gift"))
}

pub fn draw_first_arrow(tab: BrowserTab, number: Number) {
  expect arrows_at(tab, number) == 0
  draw_arrows(tab, solution(number)[..1])
}

// Returns the file's text.
pub fn save_file(tab: BrowserTab) -> Text {
  count = tab.downloads().size
  open_calendar(tab)
  tab.click("Save to a file")
  tab.click("Close")
  [file] = tab.downloads()[count..] else panic("there should be one download")
  expect file.name == "zucchini-progress.json"
  file.text()
}

// Saves to a file, and reads it back.
pub fn saved_backup(tab: BrowserTab) -> Backup {
  backup_in(save_file(tab)) else panic("the file can't be read")
}

// The calendar has to be open.
pub fn choose_file(tab: BrowserTab, contents: [u8]) {
  tab.add_file("zucchini-progress.json", "application/json", contents)
  tab.type(css("input[type=file]"), "zucchini-progress.json")
}

pub fn load_file(tab: BrowserTab, text: Str) {
  open_calendar(tab)
  choose_file(tab, text)
  expect tab.is_visible(loaded_message) and tab.count(css("dialog")) == 0
  expect tab.is_disabled("Undo") and tab.is_disabled("Redo")
}
