// Getting to a visit, and playing it.
import json
import test_tabs { css, open_tab, wait }
import ./player { choose_series, counts, draw_arrows, drawn, title_of, type_initials, win }
import ./puzzles/series { Series, Visit }
import ./travels { Travels }

with test_tabs

test "the calendar offers each series, and Back returns from one" {
  tab = open_tab("/")
  expect counts(tab) == ["0 of 31 ribbons", "0 won", "0 won", "0 won", "0 won", "0 won", "0 won"]
  (label, slug, house_count) = each(
    ("Small Gentle", "small-gentle-1", 8),
    ("Small Tricky", "small-tricky-1", 8),
    ("Medium Gentle", "medium-gentle-1", 12),
    ("Medium Tricky", "medium-tricky-1", 12),
    ("Large Gentle", "large-gentle-1", 16),
    ("Large Tricky", "large-tricky-1", 16),
  )
  choose_series(tab, label)
  expect tab.address() == "/?visit={slug}" and title_of(tab) == "{label} 1"
  expect tab.count(css(".yard")) == house_count and drawn(tab) == ""
  tab.back()
  expect tab.address() == "/?day=1" and title_of(tab) == "August 1"
}

test "a visit in the address beats a day, and a bad one is ignored" {
  set_time_limit(120s)
  tab = open_tab("/?visit=large-tricky-7")
  draw_arrows(tab, Visit { series: :large_tricky, number: 7 }.puzzle().solution.arrows[..1])
  arrow = drawn(tab)
  expect tab.count(css(".yard")) == 16 and tab.count(css(".gift")) == 1
  for query in ["", "?visit=large-tricky-0", "?visit=large-tricky-1000", "?visit=huge-gentle-1"] {
    tab.visit("/{query}")
    expect title_of(tab) == "Large Tricky 7" and drawn(tab) == arrow
    expect tab.address() == "/?visit=large-tricky-7"
  }

  tab.visit("/?day=3&visit=small-gentle-5")
  expect title_of(tab) == "Small Gentle 5"
  tab.visit("/?day=3&visit=nonsense")
  expect title_of(tab) == "August 3"
}

test "a win leads on to the next number that isn't won, and isn't lost by playing again" {
  set_time_limit(120s)
  tab = open_tab("/")
  for number in [2, 1, 999, 1] {
    win(tab, "small-gentle-{number}")
    expect tab.texts(css("footer .primary")) == ["On to number 3"]
  }

  tab.click("Back to the plan")
  tab.click("Clear")
  tab.click("Send the baskets")
  wait(6s)
  expect tab.count(css(".pile")) == 8 and tab.texts(css("footer button")) == ["Back to the plan"]
  expect counts(tab) == ["0 of 31 ribbons", "3 won", "0 won", "0 won", "0 won", "0 won", "0 won"]
  choose_series(tab, "Small Gentle")
  expect title_of(tab) == "Small Gentle 3"
}

test "Undo stays in its own neighborhood, and Back returns to the arrows that won" {
  tab = open_tab("/?visit=small-tricky-7")
  win(tab, "small-tricky-7")
  tab.click("On to number 8")
  expect tab.address() == "/?visit=small-tricky-8" and drawn(tab) == "" and tab.is_disabled("Undo")
  type_initials(tab, "ab")
  expect tab.count(css(".gift")) == 1
  tab.click("Undo")
  expect drawn(tab) == "" and tab.is_disabled("Undo")
  tab.back()
  expect title_of(tab) == "Small Tricky 7" and tab.count(css(".gift")) == 8
  expect tab.is_disabled("Undo") and tab.is_disabled("Redo")
}

test "there's no next number once a series is all won" {
  set_time_limit(120s)
  tab = open_tab("/")
  all = List.filled_by(999, i => Visit { series: :small_gentle, number: i + 1 })
  saved = Travels { won: Set.of(all.filter(visit => visit.number != 500)) }
  tab.store(:unsent, "travels", json.encode(saved))
  win(tab, "small-gentle-500")
  expect tab.count(css(".heart")) == 8 and tab.texts(css("footer button")) == ["Back to the plan"]
  choose_series(tab, "Small Gentle")
  expect title_of(tab) == "Small Gentle 1" and counts(tab)[1] == "999 won"
}

test "sending the baskets with somebody left out isn't a win" {
  tab = open_tab("/?visit=small-gentle-1")
  draw_arrows(tab, Visit { series: :small_gentle, number: 1 }.puzzle().solution.arrows[1..])
  tab.click("Send the baskets")
  expect counts(tab)[1] == "0 won"
}

test "drawing each hint that the page shows wins a visit" {
  set_time_limit(120s)
  tab = open_tab("/?visit=small-tricky-999")
  for _ in 0..8 {
    tab.click("Hint")
    stops = tab.attribute(css(".hint.draw"), "data-stops") else panic("there's no hint")
    for stop in stops.split('-') { tab.press_in(css("#spot-{stop}"), "enter") }
  }

  tab.click("Send the baskets")
  expect counts(tab)[2] == "1 won"
}

test "the help explains both levels" {
  tab = open_tab("/")
  tab.click("How to play")
  expect tab.has_text(css("dialog"), "In a Gentle one, there's always a house with just one")
  expect tab.has_text(css("dialog"), "In a Tricky one, that gets you halfway at most.")
}
