// What's saved of visits. What a crash leaves is tested in test/crash.py.
import json
import test_tabs { TabStorageArea, css, open_tab }
import ./player {
  arrows_at, choose_series, counts, damage_message, draw_arrows, draw_first_arrow, drawn, open_day,
  solution, title_of, type_initials, win,
}
import ./puzzles/series { Number, Visit }
import ./rules/arrow { Arrow }

with test_tabs

// The page wrote this before there were visits. It has a ribbon, and Ada's arrow to Cy on August 2.
const diary_before = `{"entries":[[1,{"arrows":[],"fewest_left_out":0}],[2,{"arrows":[{"stops":[0,2]}]}]],"latest_day":2,"is_salvaged":false}`

test "arrows are kept for the 20 visits with the latest moves, and a win for good" {
  set_time_limit(5m)
  tab = open_tab("/?day=2")
  type_initials(tab, "ac")
  win(tab, "small-gentle-1")
  for number in 2..=20 { draw_first_arrow(tab, number) }
  for number in 21..=22 {
    expect arrows_at(tab, number) == 0
    tab.click("Hint")
  }

  choose_series(tab, "Small Tricky")
  expect arrows_at(tab, 1) == 8
  draw_first_arrow(tab, 21)
  expect arrows_at(tab, 1) == 0 and counts(tab)[1] == "1 won"
  for number in 2..=21 { expect arrows_at(tab, number) == 1 }
  tab.visit("/?day=2")
  expect drawn(tab) == "0-2"
}

test "an address with neither opens the day or the visit that was last opened" {
  set_time_limit(120s)
  tab = open_tab("/")
  choose_series(tab, "Small Tricky")
  tab.visit("/")
  expect title_of(tab) == "Small Tricky 1"
  open_day(tab, 1)
  tab.visit("/")
  expect title_of(tab) == "August 1"
  for query in ["visit=small-gentle-4", "day=3"] {
    tab.visit("/?{query}")
    tab.press("s")
    tab.visit("/")
    expect tab.address() == "/?{query}"
  }
}

test "opening the page at a visit saves nothing" {
  expect open_tab("/?visit=small-gentle-1").stored_keys(:unsent).is_empty()
}

test "nothing that's done on a visit changes August's save" {
  set_time_limit(120s)
  tab = open_tab("/?day=2")
  tab.store(:unsent, "diary", diary_before)
  choose_series(tab, "Small Gentle")
  win(tab, "small-gentle-1")
  for button in ["Back to the plan", "Clear", "Undo", "Redo", "Hint", "Send the baskets"] {
    tab.click(button)
  }

  expect tab.stored(:unsent, "diary") == diary_before
  tab.back()
  expect drawn(tab) == "0-2" and counts(tab)[..2] == ["1 of 31 ribbons", "1 won"]
}

test "two tabs keep each other's ribbons and wins" {
  set_time_limit(120s)
  (first, second) = (open_tab("/?day=1"), open_tab("/?visit=small-tricky-1"))
  win(second, "small-tricky-1")
  second.click("On to number 2")
  type_initials(first, "ae ec ca bf fd db s")
  win(second, "small-tricky-2")
  for tab in [first, second] {
    tab.reload()
    expect counts(tab)[..3] == ["1 of 31 ribbons", "0 won", "2 won"]
  }
}

test "two tabs on the same visit share one plan" {
  (first, second) = (open_tab("/?visit=small-gentle-1"), open_tab("/?visit=small-gentle-1"))
  draw_arrows(first, solution(1)[..1])
  draw_arrows(second, solution(1)[1..2])
  expect first.count(css(".gift")) == 2 and drawn(first) == drawn(second)
  expect first.is_disabled("Undo")
}

type Doing = draw | send | open_day | open_series

test "a win and an arrow that this tab hasn't heard of survive whatever it does" {
  set_time_limit(120s)
  tab = open_tab(each("/?day=1", "/?visit=small-gentle-1"))
  visit = `{"series":"small_gentle","number":1}`
  stay = `{"visit":`
    + visit
    + `,"arrows":`
    + json.encode(solution(1).filter(it => it.giver() == 7))
    + `}`
  saved = `{"won":[` + visit + `],"stays":[` + stay + `],"latest":` + visit + `}`
  tab.store(:unsent, "travels", saved, is_heard: false)
  match each(Doing.all) {
    :draw => type_initials(tab, "ab")
    :send => tab.press("s")
    :open_day => open_day(tab, 2)
    :open_series => choose_series(tab, "Small Tricky")
  }

  tab.visit("/?visit=small-gentle-1")
  expect tab.count(css("#gift-7")) == 1 and counts(tab)[1] == "1 won"
}

test "a tab of an earlier build can't take a visit's win or arrows away" {
  tab = open_tab("/?visit=small-gentle-1")
  win(tab, "small-gentle-1")
  tab.store(each(TabStorageArea.local, :unsent), "diary", diary_before)
  expect arrows_at(tab, 1) == 8 and counts(tab)[..2] == ["1 of 31 ribbons", "1 won"]
}

test "visits go on when nothing can be saved" {
  tab = open_tab("/?visit=small-gentle-1")
  tab.set_storage_full(true)
  win(tab, "small-gentle-1")
  open_day(tab, 1)
  tab.back()
  expect tab.count(css(".gift")) == 8 and counts(tab)[1] == "1 won"
}

test "earlier progress carries over, and a visit's damaged arrow costs nothing else" {
  set_time_limit(120s)
  tab = open_tab("/")
  tab.store(each(TabStorageArea.local, :unsent), "diary", diary_before, is_heard: false)
  tab.visit("/")
  expect title_of(tab) == "August 2" and drawn(tab) == "0-2" and not tab.is_visible(damage_message)
  expect counts(tab)[0] == "1 of 31 ribbons"
  for number in 1..=2 { win(tab, "small-gentle-{number}") }

  sound = tab.stored(:unsent, "travels") else panic("nothing was saved")
  first = `"number":1},"arrows":[{"stops":[`
  damaged = sound.replace(first, "{first}-1,")
  tab.store(:unsent, "travels", damaged, is_heard: false)
  expect arrows_at(tab, 1) == 7 and arrows_at(tab, 2) == 8 and tab.is_visible(damage_message)
  open_day(tab, 2)
  expect drawn(tab) == "0-2" and counts(tab)[..2] == ["1 of 31 ribbons", "2 won"]
  expect tab.stored(:unsent, "travels.unread") == damaged
}

test "whichever save is damaged, it's copied, and a move anywhere ends the message" {
  set_time_limit(120s)
  (area, key) = each((TabStorageArea.local, "diary"), (:unsent, "diary"), (:unsent, "travels"))
  tab = open_tab("/")
  tab.store(area, key, "[")
  choose_series(tab, "Small Gentle")
  if each(true, false) { open_day(tab, 2) }
  tab.reload()
  expect tab.is_visible(damage_message)
  tab.press("s")
  tab.reload()
  expect not tab.is_visible(damage_message) and tab.stored(area, "{key}.unread") == "["
}
