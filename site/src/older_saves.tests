// Carrying over what earlier builds saved.
import test_tabs { open_tab }
import ./player {
  counts, drawn, first_outcomes, load_file, open_day, open_with_diary, plain_file, sound_diary,
  type_initials,
}

with test_tabs

test "an earlier build's save carries over, and doesn't come back over later play" {
  tab = open_with_diary(:local, sound_diary)
  expect tab.address() == "/?day=2" and drawn(tab) == "0-2" and counts(tab)[0] == "1 of 31 ribbons"
  tab.click("Clear")
  tab.reload()
  expect drawn(tab) == "" and counts(tab)[0] == "1 of 31 ribbons"
  open_day(tab, 3)
  tab.visit("/")
  expect tab.address() == "/?day=3"
}

test "whatever is saved first takes all of an earlier build's save with it" {
  tab = open_with_diary(:local, sound_diary)
  (keys, arrows) = each(("ef", "0-2 4-5"), ("s", "0-2"), ("", "0-2"))
  if keys == "" { open_day(tab, 3) } else { type_initials(tab, keys) }
  tab.store(:local, "diary", none)
  tab.visit("/?day=2")
  expect drawn(tab) == arrows and counts(tab)[0] == "1 of 31 ribbons"
}

test "the first move starts from the newest save of an earlier build's tab" {
  tab = open_with_diary(:local, `{"latest_day":2}`)
  is_heard = each(true, false)
  tab.store(:local, "diary", sound_diary, is_heard: is_heard)
  expect drawn(tab) == if is_heard { "0-2" } else { "" }
  type_initials(tab, "ef")
  tab.reload()
  expect drawn(tab) == "0-2 4-5" and counts(tab)[0] == "1 of 31 ribbons"
}

test "after later play, an earlier build's tab adds its ribbons but not its arrows" {
  tab = open_with_diary(
    :unsent,
    `{"entries":[[1,{"fewest_left_out":3}],[3,{"fewest_left_out":0}]]}`,
  )
  tab.store(:local, "diary", sound_diary)
  tab.visit("/?day=2")
  expect drawn(tab) == "" and counts(tab)[0] == "2 of 31 ribbons"
}

const earlier_diary = `{"entries":[[1,{"fewest_left_out":0}],[2,{"fewest_left_out":3}]]}`

const earlier_outcomes: List<Text> = [
  "August 1, ribbon won",
  "August 2, 3 left out",
  "August 3, not sent yet",
]

test "a load keeps an earlier build's outcomes, and a ribbon that its tab wins later is kept" {
  tab = open_tab("/")
  tab.store(:local, "diary", earlier_diary, is_heard: each(true, false))
  if each(true, false) { open_day(tab, 3) }
  load_file(tab, plain_file)
  expect tab.stored(:local, "diary") == earlier_diary
  tab.reload()
  expect first_outcomes(tab) == earlier_outcomes and drawn(tab) == "0-2"

  tab.store(:local, "diary", earlier_diary.replace("3", "0"))
  expect counts(tab)[0] == "2 of 31 ribbons"
}

test "an earlier build's outcomes count, even if a past load set them aside" {
  tab = open_tab("/")
  tab.store(:local, "diary", each(some(earlier_diary), none))
  tab.store(:unsent, "superseded", earlier_diary)
  tab.store(:unsent, "diary", `{}`)
  tab.reload()
  if each(true, false) { load_file(tab, plain_file) }
  expect first_outcomes(tab) == earlier_outcomes
}
