// Saving to a file, and loading from one. What a crash leaves is tested in test/files.py.
import test_tabs { BrowserTab, TabStorageArea, css, open_tab, wait }
import ../player {
  arrows_at, choose_file, counts, damage_message, draw_first_arrow, drawn, drawn_at, first_outcomes,
  load_file, loaded_message, open_calendar, open_day, plain_file, save_file, saved_backup,
  sound_diary, title_of, type_initials, win,
}
import ../rules/sample { arrows }

with test_tabs

const refused = "That file couldn't be read."

// Every key that the browser has, and its text.
fn storage_of(tab: BrowserTab) -> List<(Text, Text?)> {
  [TabStorageArea.local, :unsent].flat_map(
    area => tab.stored_keys(area).map(key => ("{area.name}/{key}", tab.stored(area, key)))
  )
}

test "saving changes nothing in the browser, whatever it holds" {
  tab = open_tab("/")
  tab.store(each(TabStorageArea.local, :unsent), "diary", each(none, some(sound_diary), "["))
  tab.visit("/?day=5")
  (stored, screen) = (storage_of(tab), tab.screen())
  expect saved_backup(tab).open == :day(5)
  expect storage_of(tab) == stored and tab.screen() == screen
}

test "the file has an earlier build's progress, and any that this tab hasn't heard of" {
  tab = open_tab("/?day=3")
  tab.store(each(TabStorageArea.local, :unsent), "diary", sound_diary, is_heard: false)
  tab.store(:unsent, "travels", `{"won":[{"series":"small_gentle","number":1}]}`, is_heard: false)
  backup = saved_backup(tab)
  expect backup.days.get(1)?.fewest_left_out == 0 and backup.days.get(2)?.arrows == arrows("02")
  expect backup.won.size == 1
}

test "the file has a move that the browser had no room for, and Undo still takes it back" {
  tab = open_tab("/?day=2")
  tab.set_storage_full(true)
  type_initials(tab, "ac")
  expect saved_backup(tab).days.get(2)?.arrows == arrows("02")
  tab.click("Undo")
  expect drawn(tab) == ""
}

// Plays in a browser of its own, and returns the file that's saved there.
fn well_played_file() -> Text {
  tab = open_tab("/?day=1", browser: "old phone")
  type_initials(tab, "ae ec ca bf fd db s")
  open_day(tab, 2)
  type_initials(tab, "ac s")
  for number in 1..=2 { win(tab, "small-gentle-{number}") }
  tab.visit("/?visit=large-tricky-7")
  type_initials(tab, "ea")
  save_file(tab)
}

test "a file's progress takes the place of the browser's, and outlasts a reload" {
  set_time_limit(120s)
  tab = open_tab("/?day=2")
  if each(false, true) {
    type_initials(tab, "ca")
    open_day(tab, 3)
    type_initials(tab, "ac")
    expect drawn(tab) == "0-2"
  }

  load_file(tab, well_played_file())
  for _ in 0..2 {
    expect tab.address() == "/?visit=large-tricky-7" and title_of(tab) == "Large Tricky 7"
    expect tab.count(css(".gift")) == 1
      and drawn(tab).starts_with("4-")
      and drawn(tab).ends_with("-0")
    expect counts(tab)[..3] == ["1 of 31 ribbons", "2 won", "0 won"]
    tab.click("Large Tricky 7")
    expect tab.is_visible("August 2, 6 left out")
    tab.visit("/")
  }

  expect drawn_at(tab, "day=1") == "0-6-4 1-6-5 2-0 3-1 4-2 5-3"
  expect drawn_at(tab, "day=2") == "0-2" and drawn_at(tab, "day=3") == ""
  for number in 1..=2 {
    expect drawn_at(tab, "visit=small-gentle-{number}").words().count() == 8
  }
}

test "a load keeps the browser's ribbons and wins, but not their arrows" {
  set_time_limit(120s)
  other = open_tab("/", browser: "old phone")
  win(other, "small-gentle-2")
  win(other, "small-tricky-1")
  other.visit("/?day=1")
  other.press("s")

  tab = open_tab("/?day=1")
  type_initials(tab, "ae ec ca bf fd db s")
  for number in 1..=2 { win(tab, "small-gentle-{number}") }
  load_file(tab, save_file(other))
  tab.visit("/")
  expect title_of(tab) == "August 1" and drawn(tab) == ""
  expect drawn_at(tab, "visit=small-gentle-1") == ""
  expect counts(tab)[..3] == ["1 of 31 ribbons", "2 won", "1 won"]
}

// Types each day's keys, from August 1 on.
fn play_days(tab: BrowserTab, keys: [Str]) {
  for at, initials in keys {
    open_day(tab, at + 1)
    type_initials(tab, initials)
  }
}

test "after a load, each day has the better outcome and the file's arrows, in every tab" {
  set_time_limit(120s)
  elsewhere = open_tab("/", browser: "old phone")
  play_days(elsewhere, ["", "ac s", "ac ca s"])
  (tab, other) = (open_tab("/"), open_tab("/?day=2"))
  play_days(tab, ["ae ec ca bf fd db s", "ac ca s", "s"])
  load_file(tab, save_file(elsewhere))

  best: List<Text> = ["August 1, ribbon won", "August 2, 4 left out", "August 3, 4 left out"]
  expect first_outcomes(tab) == best and counts(tab)[0] == "1 of 31 ribbons"
  expect first_outcomes(other) == best and drawn(other) == "0-2"
  expect [1, 2, 3].map(day => drawn_at(tab, "day={day}")) == ["", "0-2", "0-2 2-6-0"]
  expect first_outcomes(tab) == best
}

test "a file that's refused changes nothing, and the calendar says so" {
  set_time_limit(120s)
  file = well_played_file()
  tab = open_tab("/?day=2")
  type_initials(tab, "ac")
  stored = storage_of(tab)
  picture: List<u8> = [0x89, 'P', 'N', 'G', 0x0d, 0x0a, 0x1a, 0x0a, 0, 0, 0, 0x0d]
  texts = ["", "hello", `{}`, file[..file.size / 2], file.replace("[0,2]", "[0]")]
  for contents in texts.map(text => concat([text])) + [picture] {
    tab.click("August 2")
    expect not tab.is_visible(refused)
    choose_file(tab, contents)
    expect tab.texts(css("dialog [role=alert]")) == [refused]
    tab.click("Close")
  }

  expect storage_of(tab) == stored and tab.address() == "/?day=2" and drawn(tab) == "0-2"
  tab.click("Undo")
  expect drawn(tab) == ""

  tab.click("August 2")
  choose_file(tab, "hello")
  choose_file(tab, file)
  expect tab.is_visible(loaded_message)
}

test "the visits' arrows keep their order of play" {
  set_time_limit(5m)
  other = open_tab("/", browser: "old phone")
  for number in 1..=20 { draw_first_arrow(other, number) }
  tab = open_tab("/")
  load_file(tab, save_file(other))
  expect title_of(tab) == "Small Gentle 20"
  draw_first_arrow(tab, 21)
  expect arrows_at(tab, 1) == 0
  for number in 2..=21 { expect arrows_at(tab, number) == 1 }
}

test "other tabs stay in their own neighborhoods" {
  set_time_limit(120s)
  (on_day, on_visit) = (open_tab("/?day=3"), open_tab("/?visit=small-gentle-1"))
  type_initials(on_day, "ac")
  load_file(open_tab("/?day=5"), well_played_file())
  expect on_day.address() == "/?day=3" and drawn(on_day) == "" and on_day.is_disabled("Undo")
  expect title_of(on_visit) == "Small Gentle 1" and on_visit.count(css(".gift")) == 8
}

test "a load keeps a visit's win that this tab hasn't heard of, even in a damaged save" {
  tab = open_tab("/")
  won = `{"won":[{"series":"small_gentle","number":1}` + each("", ",7") + `]}`
  tab.store(:unsent, "travels", won, is_heard: false)
  load_file(tab, plain_file)
  tab.reload()
  expect counts(tab)[1] == "1 won"
}

test "a load keeps a ribbon that this tab hasn't heard of, even in a damaged save" {
  tab = open_tab("/")
  text = sound_diary.replace(":2}", each(":2}", ":40}"))
  tab.store(each(TabStorageArea.local, :unsent), "diary", text, is_heard: false)
  load_file(tab, plain_file)
  tab.reload()
  expect counts(tab)[0] == "1 of 31 ribbons"
}

test "a load ends the evening and leaves nothing to undo, even if the arrows are the same" {
  tab = open_tab("/?day=2")
  tab.set_frame_rate(2)
  type_initials(tab, each("ac", "ac ?", "ac s", "ac e"))
  load_file(tab, plain_file)
  wait(5s)
  expect tab.is_visible(loaded_message)
    and drawn(tab) == "0-2"
    and tab.count(css(".hint, .pile")) == 0
}

test "Back returns from a file's day to the one before" {
  tab = open_tab("/?day=3")
  load_file(tab, plain_file)
  expect tab.address() == "/?day=2"
  tab.back()
  expect title_of(tab) == "August 3"
}

test "a load ends the message about a damaged save, whose text is copied" {
  (area, key) = each((TabStorageArea.local, "diary"), (:unsent, "diary"), (:unsent, "travels"))
  tab = open_tab("/")
  tab.store(area, key, "[")
  other = open_tab("/?day=3")
  file = save_file(tab)
  expect tab.is_visible(damage_message) and other.is_visible(damage_message)
  load_file(tab, file)
  expect not tab.is_visible(damage_message) and not other.is_visible(damage_message)
  tab.reload()
  expect not tab.is_visible(damage_message) and tab.stored(area, "{key}.unread") == "["
}

test "a file can be played on when nothing can be saved" {
  tab = open_tab("/")
  tab.set_storage_full(true)
  load_file(tab, plain_file)
  type_initials(tab, "ef")
  expect drawn(tab) == "0-2 4-5"
}

test "a file's arrows that break the rules are left off, with no message about damage" {
  tab = open_tab("/")
  entry = `{"arrows":[{"stops":[0,2]},{"stops":[2,0]},{"stops":[1,99]}]}`
  load_file(tab, `{"days":[[1,` + entry + `]],"won":[],"stays":[],"open":{"day":1}}`)
  expect title_of(tab) == "August 1" and drawn(tab) == "2-0" and not tab.is_visible(damage_message)
}

// A file from another browser, where August 2 was sent with just Ada's arrow to Cy.
fn six_left_out_file() -> Text {
  tab = open_tab("/?day=2", browser: "old phone")
  type_initials(tab, "ac s")
  save_file(tab)
}

test "a file loads with a byte-order mark, or indented with CRLF line ends" {
  file = six_left_out_file()
  tab = open_tab("/")
  load_file(tab, each("\u{feff}{file}", file.replace(",", ",\r\n  ") + "\r\n"))
  expect drawn(tab) == "0-2" and first_outcomes(tab)[1] == "August 2, 6 left out"
}

test "a file with a number too large to read is refused" {
  file = six_left_out_file().replace(":6}", ":99999999999999999999}")
  tab = open_tab("/")
  open_calendar(tab)
  choose_file(tab, file)
  expect tab.texts(css("dialog [role=alert]")) == [refused]
  expect tab.is_visible("August 2, not sent yet")
}

test "a file's outcome counts as none if it leaves out more than the day's houses" {
  (count, words) = each((6, "6 left out"), (7, "not sent yet"), (999, "not sent yet"))
  third = `[3,{"arrows":[{"stops":[0,2]},{"stops":[2,6,0]}],"fewest_left_out":4}]`
  tab = open_tab("/")
  load_file(tab, plain_file.replace(":6}]", ":{count}\}],{third}"))
  expect first_outcomes(tab)[1..] == ["August 2, {words}", "August 3, 4 left out"]
  expect drawn(tab) == "0-2" and not tab.is_visible(damage_message)
}

test "the help mentions both buttons, and what a load keeps" {
  tab = open_tab("/")
  tab.click("How to play")
  expect tab.has_text(css("dialog"), "Save to a file in the calendar, and then Load from a file")
  expect tab.has_text(css("dialog"), "A load keeps your ribbons and wins")
}
