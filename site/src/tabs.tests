// Several tabs in one browser. A tab can miss another's save, or hear of it only after the player's
// next move.
import json
import test_tabs { BrowserTab, css, open_tab, wait }
import ./player {
  choose_series, counts, draw_arrows, drawn, houses_showing, load_file, open_day, save_file,
  solution, type_initials, win,
}

with test_tabs

test "two tabs on different days don't lose each other's arrows" {
  (first, second) = (open_tab("/?day=1"), open_tab("/?day=2"))
  type_initials(first, "ae")
  type_initials(second, "be")
  type_initials(first, "ec")
  second.reload()
  first.reload()
  expect drawn(first) == "0-6-4 4-2" and drawn(second) == "1-6-4"
}

test "two tabs on the same day share one plan" {
  (first, second) = (open_tab("/"), open_tab("/"))
  type_initials(first, "ae")
  type_initials(second, "ec")
  expect drawn(first) == "0-6-4 4-2" and drawn(second) == "0-6-4 4-2"
  expect first.is_disabled("Undo") and second.is_enabled("Undo")
}

test "two tabs on the same visit share one plan" {
  (first, second) = (open_tab("/?visit=small-gentle-1"), open_tab("/?visit=small-gentle-1"))
  draw_arrows(first, solution(1)[..1])
  draw_arrows(second, solution(1)[1..2])
  expect first.count(css(".gift")) == 2 and drawn(first) == drawn(second)
  expect first.is_disabled("Undo")
}

test "two tabs keep each other's ribbons and wins" {
  set_time_limit(120s)
  (first, second) = (open_tab("/?day=1"), open_tab("/?visit=small-tricky-1"))
  win(second, "small-tricky-1")
  second.click("On to number 2")
  type_initials(first, "ae ec ca bf fd db s")
  win(second, "small-tricky-2")
  for tab in [first, second] {
    tab.reload()
    expect counts(tab)[..3] == ["1 of 31 ribbons", "0 won", "2 won"]
  }
}

test "two tabs follow a load, and the same file can be loaded again" {
  (first, second) = (open_tab("/?day=2"), open_tab("/?day=2"))
  type_initials(first, "ac")
  file = save_file(first)
  for _ in 0..2 {
    first.click("Clear")
    expect drawn(first) == "" and drawn(second) == ""
    load_file(first, file)
    expect drawn(first) == "0-2" and drawn(second) == "0-2"
  }
}

test "a ribbon that another tab has just won survives a move or a worse outcome here" {
  tab = open_tab("/")
  tab.store(:unsent, "diary", `{"entries":[[1,{"fewest_left_out":0}]]}`, is_heard: false)
  type_initials(tab, each("ae", "s"))
  tab.reload()
  tab.click("August 1")
  expect tab.is_visible("August 1, ribbon won")
}

test "an arrow that another tab has just saved survives a move here" {
  tab = open_tab("/")
  tab.store(:unsent, "diary", `{"entries":[[1,{"arrows":[{"stops":[0,6,4]}]}]]}`, is_heard: false)
  type_initials(tab, "bf")
  expect drawn(tab) == "0-6-4 1-6-5"
  tab.reload()
  expect drawn(tab) == "0-6-4 1-6-5"
}

type Doing = draw | send | open_day | open_series

test "a win and an arrow that this tab hasn't heard of survive whatever it does" {
  set_time_limit(120s)
  tab = open_tab(each("/?day=1", "/?visit=small-gentle-1"))
  visit = `{"series":"small_gentle","number":1}`
  stay = `{"visit":`
    + visit
    + `,"arrows":`
    + json.encode(solution(1).filter(it => it.giver() == 7))
    + `}`
  saved = `{"won":[` + visit + `],"stays":[` + stay + `],"latest":` + visit + `}`
  tab.store(:unsent, "travels", saved, is_heard: false)
  match each(Doing.all) {
    :draw => type_initials(tab, "ab")
    :send => tab.press("s")
    :open_day => open_day(tab, 2)
    :open_series => choose_series(tab, "Small Tricky")
  }

  tab.visit("/?visit=small-gentle-1")
  expect tab.count(css("#gift-7")) == 1 and counts(tab)[1] == "1 won"
}

// Each thing that a player can do, and the arrows that August 1 should have afterward.
table Move   | arrows: Str {
  draw       | "0-6-4 1-6-5 2-0 4-2"
  erase      | "2-0 4-2"
  clear      | ""
  undo       | "0-6-4 2-0 4-2"
  redo       | "0-6-4 2-0 4-2"
  send       | "0-6-4 2-0 4-2"
  replan     | "0-6-4 2-0 4-2"
  choose_day | "0-6-4 2-0 4-2"
}

// It has Ada's arrow, a step to undo and one to redo. Unknown to it, another tab has closed the
// loop.
fn stale_tab(next: Move) -> BrowserTab {
  tab = open_tab("/")
  tab.set_frame_rate(2)
  type_initials(tab, "ae fd")
  tab.click("Undo")
  if next == :choose_day { tab.visit("/?day=2") }
  if next == :replan { play(:send, tab) }
  arrows = `[{"stops":[0,6,4]},{"stops":[4,2]},{"stops":[2,0]}]`
  tab.store(:unsent, "diary", `{"entries":[[1,{"arrows":` + arrows + "}]]}", is_heard: false)
  tab
}

fn play(move: Move, tab: BrowserTab) {
  match move {
    :draw => type_initials(tab, "bf")
    :erase => tab.press_in(css("#spot-0"), "delete")
    :clear => tab.click("Clear")
    :undo => tab.click("Undo")
    :redo => tab.click("Redo")
    :send => tab.click("Send the baskets")
    :replan => tab.click("Back to the plan")
    :choose_day => {
      tab.click("August 2")
      tab.click("August 1, not sent yet")
    }
  }

  wait(5s)
}

test "every move starts from the newest save, and leaves the map showing what's saved" {
  move = each(Move.all)
  tab = stale_tab(move)
  play(move, tab)
  expect drawn(tab) == move.arrows
  tab.visit("/")
  expect drawn(tab) == move.arrows
}

test "Undo brings back another tab's arrows too" {
  move = each(Move.draw, :erase, :clear)
  tab = stale_tab(move)
  play(move, tab)
  tab.press("ctrl+z")
  expect drawn(tab) == "0-6-4 2-0 4-2"
}

test "the outcome that's recorded is the one that's shown" {
  tab = stale_tab(:send)
  play(:send, tab)
  expect houses_showing(tab, ".pile") == [1, 3, 5]
  tab.click("August 1")
  expect tab.is_visible("August 1, 3 left out")
}
