// What the page does with a damaged save. Picking out its sound parts is tested in salvage.tests.
import test_tabs { TabStorageArea, open_tab }
import ./player {
  choose_series, counts, damage_message, drawn, open_day, open_with_diary, sound_diary,
  type_initials,
}

with test_tabs

// August 2's first arrow has only one stop, and there's no day 40.
const damaged_save = `{"entries":[[1,{"arrows":[],"fewest_left_out":0}],[2,{"arrows":[{"stops":[0]},{"stops":[0,2]}],"fewest_left_out":0}]],"latest_day":40}`

const cut_save = `{"entries":[[1,`

test "a damaged save keeps its sound parts, and the page says so until the next move" {
  tab = open_with_diary(each(TabStorageArea.local, :unsent), damaged_save)
  expect tab.address() == "/?day=1"
    and counts(tab)[0] == "2 of 31 ribbons"
    and tab.is_visible(damage_message)
  open_day(tab, 2)
  expect drawn(tab) == "0-2"

  type_initials(tab, "ef")
  tab.reload()
  expect drawn(tab) == "0-2 4-5" and counts(tab)[0] == "2 of 31 ribbons"
  expect not tab.is_visible(damage_message)
}

test "a save that's cut short starts the month afresh, and the page says so" {
  tab = open_with_diary(each(TabStorageArea.local, :unsent), cut_save)
  expect tab.is_visible(damage_message) and counts(tab)[0] == "0 of 31 ribbons"
  type_initials(tab, "ae")
  tab.reload()
  expect drawn(tab) == "0-6-4" and not tab.is_visible(damage_message)
}

test "the message outlasts looking around, and any move ends it for good" {
  tab = open_with_diary(each(TabStorageArea.local, :unsent), damaged_save)
  open_day(tab, 2)
  tab.reload()
  type_initials(tab, "? a")
  expect tab.is_visible(damage_message)

  move = each("b", "delete", "s", "Clear")
  if move == "Clear" { tab.click(move) } else { tab.press(move) }
  expect not tab.is_visible(damage_message)
  tab.reload()
  expect not tab.is_visible(damage_message) and counts(tab)[0] == "2 of 31 ribbons"
}

test "a copy of the damaged text is kept through later play" {
  (area, text) = (each(TabStorageArea.local, :unsent), each(damaged_save, cut_save))
  tab = open_with_diary(area, text)
  if each(true, false) { open_day(tab, 2) }
  type_initials(tab, "ef")
  tab.reload()
  type_initials(tab, "fd s")
  expect tab.stored(area, "diary.unread") == text
}

test "a sound save, or none, gets no message" {
  tab = open_with_diary(each(TabStorageArea.local, :unsent), each(some(sound_diary), none))
  expect not tab.is_visible(damage_message)
}

test "a save that's cut short brings back no arrow of an earlier build's, but keeps its ribbon" {
  tab = open_with_diary(:local, sound_diary)
  tab.store(:unsent, "diary", cut_save)
  tab.visit("/?day=2")
  expect tab.is_visible(damage_message) and drawn(tab) == "" and counts(tab)[0] == "1 of 31 ribbons"
}

test "whichever save is damaged, it's copied, and a move anywhere ends the message" {
  set_time_limit(120s)
  (area, key) = each((TabStorageArea.local, "diary"), (:unsent, "diary"), (:unsent, "travels"))
  tab = open_tab("/")
  tab.store(area, key, "[")
  choose_series(tab, "Small Gentle")
  if each(true, false) { open_day(tab, 2) }
  tab.reload()
  expect tab.is_visible(damage_message)
  tab.press("s")
  tab.reload()
  expect not tab.is_visible(damage_message) and tab.stored(area, "{key}.unread") == "["
}
