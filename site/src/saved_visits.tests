// What's saved of visits. What a crash leaves is tested in test/crash.py.
import test_tabs { TabStorageArea, css, open_tab }
import ./player {
  arrows_at, choose_series, counts, damage_message, draw_first_arrow, drawn, open_day, title_of,
  type_initials, win,
}
import ./puzzles/series { Number, Visit }
import ./rules/arrow { Arrow }

with test_tabs

// The page wrote this before there were visits. It has a ribbon, and Ada's arrow to Cy on August 2.
const diary_before = `{"entries":[[1,{"arrows":[],"fewest_left_out":0}],[2,{"arrows":[{"stops":[0,2]}]}]],"latest_day":2,"is_salvaged":false}`

test "arrows are kept for the 20 visits with the latest moves, and a win for good" {
  set_time_limit(5m)
  tab = open_tab("/?day=2")
  type_initials(tab, "ac")
  win(tab, "small-gentle-1")
  for number in 2..=20 { draw_first_arrow(tab, number) }
  for number in 21..=22 {
    expect arrows_at(tab, number) == 0
    tab.click("Hint")
  }

  choose_series(tab, "Small Tricky")
  expect arrows_at(tab, 1) == 8
  draw_first_arrow(tab, 21)
  expect arrows_at(tab, 1) == 0 and counts(tab)[1] == "1 won"
  for number in 2..=21 { expect arrows_at(tab, number) == 1 }
  tab.visit("/?day=2")
  expect drawn(tab) == "0-2"
}

test "an address with neither opens the day or the visit that was last opened" {
  set_time_limit(120s)
  tab = open_tab("/")
  choose_series(tab, "Small Tricky")
  tab.visit("/")
  expect title_of(tab) == "Small Tricky 1"
  open_day(tab, 1)
  tab.visit("/")
  expect title_of(tab) == "August 1"
  for query in ["visit=small-gentle-4", "day=3"] {
    tab.visit("/?{query}")
    tab.press("s")
    tab.visit("/")
    expect tab.address() == "/?{query}"
  }
}

test "opening the page at a visit saves nothing" {
  expect open_tab("/?visit=small-gentle-1").stored_keys(:unsent).is_empty()
}

test "nothing that's done on a visit changes August's save" {
  set_time_limit(120s)
  tab = open_tab("/?day=2")
  tab.store(:unsent, "diary", diary_before)
  choose_series(tab, "Small Gentle")
  win(tab, "small-gentle-1")
  for button in ["Back to the plan", "Clear", "Undo", "Redo", "Hint", "Send the baskets"] {
    tab.click(button)
  }

  expect tab.stored(:unsent, "diary") == diary_before
  tab.back()
  expect drawn(tab) == "0-2" and counts(tab)[..2] == ["1 of 31 ribbons", "1 won"]
}

test "a tab of an earlier build can't take a visit's win or arrows away" {
  tab = open_tab("/?visit=small-gentle-1")
  win(tab, "small-gentle-1")
  tab.store(each(TabStorageArea.local, :unsent), "diary", diary_before)
  expect arrows_at(tab, 1) == 8 and counts(tab)[..2] == ["1 of 31 ribbons", "1 won"]
}

test "visits go on when nothing can be saved" {
  tab = open_tab("/?visit=small-gentle-1")
  tab.set_storage_full(true)
  win(tab, "small-gentle-1")
  open_day(tab, 1)
  tab.back()
  expect tab.count(css(".gift")) == 8 and counts(tab)[1] == "1 won"
}

test "earlier progress carries over, and a visit's damaged arrow costs nothing else" {
  set_time_limit(120s)
  tab = open_tab("/")
  tab.store(each(TabStorageArea.local, :unsent), "diary", diary_before, is_heard: false)
  tab.visit("/")
  expect title_of(tab) == "August 2" and drawn(tab) == "0-2" and not tab.is_visible(damage_message)
  expect counts(tab)[0] == "1 of 31 ribbons"
  for number in 1..=2 { win(tab, "small-gentle-{number}") }

  sound = tab.stored(:unsent, "travels") else panic("nothing was saved")
  first = `"number":1},"arrows":[{"stops":[`
  damaged = sound.replace(first, "{first}-1,")
  tab.store(:unsent, "travels", damaged, is_heard: false)
  expect arrows_at(tab, 1) == 7 and arrows_at(tab, 2) == 8 and tab.is_visible(damage_message)
  open_day(tab, 2)
  expect drawn(tab) == "0-2" and counts(tab)[..2] == ["1 of 31 ribbons", "2 won"]
  expect tab.stored(:unsent, "travels.unread") == damaged
}
