// What a crash leaves is tested in test/crash.py.
import test_tabs { BrowserTab, TabStorageArea, open_tab }
import ./player { counts, damage_message, drawn, open_day, sound_diary, type_initials }

with test_tabs

fn open_with(area: TabStorageArea, text: Str?) -> BrowserTab {
  tab = open_tab("/")
  tab.store(area, "diary", text, is_heard: false)
  tab.visit("/")
  tab
}

test "an earlier build's save carries over, and doesn't come back over later play" {
  tab = open_with(:local, sound_diary)
  expect tab.address() == "/?day=2" and drawn(tab) == "0-2" and counts(tab)[0] == "1 of 31 ribbons"
  tab.click("Clear")
  tab.reload()
  expect drawn(tab) == "" and counts(tab)[0] == "1 of 31 ribbons"
  open_day(tab, 3)
  tab.visit("/")
  expect tab.address() == "/?day=3"
}

test "whatever is saved first takes all of an earlier build's save with it" {
  tab = open_with(:local, sound_diary)
  (keys, arrows) = each(("ef", "0-2 4-5"), ("s", "0-2"), ("", "0-2"))
  if keys == "" { open_day(tab, 3) } else { type_initials(tab, keys) }
  tab.store(:local, "diary", none)
  tab.visit("/?day=2")
  expect drawn(tab) == arrows and counts(tab)[0] == "1 of 31 ribbons"
}

test "the first move starts from the newest save of an earlier build's tab" {
  tab = open_with(:local, `{"latest_day":2}`)
  is_heard = each(true, false)
  tab.store(:local, "diary", sound_diary, is_heard: is_heard)
  expect drawn(tab) == if is_heard { "0-2" } else { "" }
  type_initials(tab, "ef")
  tab.reload()
  expect drawn(tab) == "0-2 4-5" and counts(tab)[0] == "1 of 31 ribbons"
}

test "after later play, an earlier build's tab adds its ribbons but not its arrows" {
  tab = open_with(:unsent, `{"entries":[[1,{"fewest_left_out":3}],[3,{"fewest_left_out":0}]]}`)
  tab.store(:local, "diary", sound_diary)
  tab.visit("/?day=2")
  expect drawn(tab) == "" and counts(tab)[0] == "2 of 31 ribbons"
}

test "opening the page saves nothing" {
  tab = open_with(:local, each(some(sound_diary), none))
  tab.visit("/?day=5")
  expect tab.stored_keys(:unsent).is_empty()
}

// August 2's first arrow has only one stop, and there's no day 40.
const damaged_save = `{"entries":[[1,{"arrows":[],"fewest_left_out":0}],[2,{"arrows":[{"stops":[0]},{"stops":[0,2]}],"fewest_left_out":0}]],"latest_day":40}`

const cut_save = `{"entries":[[1,`

test "a damaged save keeps its sound parts, and the page says so until the next move" {
  tab = open_with(each(TabStorageArea.local, :unsent), damaged_save)
  expect tab.address() == "/?day=1"
    and counts(tab)[0] == "2 of 31 ribbons"
    and tab.is_visible(damage_message)
  open_day(tab, 2)
  expect drawn(tab) == "0-2"

  type_initials(tab, "ef")
  tab.reload()
  expect drawn(tab) == "0-2 4-5" and counts(tab)[0] == "2 of 31 ribbons"
  expect not tab.is_visible(damage_message)
}

test "a save that's cut short starts the month afresh, and the page says so" {
  tab = open_with(each(TabStorageArea.local, :unsent), cut_save)
  expect tab.is_visible(damage_message) and counts(tab)[0] == "0 of 31 ribbons"
  type_initials(tab, "ae")
  tab.reload()
  expect drawn(tab) == "0-6-4" and not tab.is_visible(damage_message)
}

test "the message outlasts looking around, and any move ends it for good" {
  tab = open_with(each(TabStorageArea.local, :unsent), damaged_save)
  open_day(tab, 2)
  tab.reload()
  type_initials(tab, "? a")
  expect tab.is_visible(damage_message)

  move = each("b", "delete", "s", "Clear")
  if move == "Clear" { tab.click(move) } else { tab.press(move) }
  expect not tab.is_visible(damage_message)
  tab.reload()
  expect not tab.is_visible(damage_message) and counts(tab)[0] == "2 of 31 ribbons"
}

test "a copy of the damaged text is kept through later play" {
  (area, text) = (each(TabStorageArea.local, :unsent), each(damaged_save, cut_save))
  tab = open_with(area, text)
  if each(true, false) { open_day(tab, 2) }
  type_initials(tab, "ef")
  tab.reload()
  type_initials(tab, "fd s")
  expect tab.stored(area, "diary.unread") == text
}

test "a sound save, or none, gets no message" {
  tab = open_with(each(TabStorageArea.local, :unsent), each(some(sound_diary), none))
  expect not tab.is_visible(damage_message)
}

test "a save that's cut short brings back no arrow of an earlier build's, but keeps its ribbon" {
  tab = open_with(:local, sound_diary)
  tab.store(:unsent, "diary", cut_save)
  tab.visit("/?day=2")
  expect tab.is_visible(damage_message) and drawn(tab) == "" and counts(tab)[0] == "1 of 31 ribbons"
}
