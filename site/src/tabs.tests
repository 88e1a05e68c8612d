// A tab can miss another's save, or hear of it only after the player's next move.
import test_tabs { BrowserTab, css, open_tab, wait }
import ./player { drawn, houses_showing, type_initials }

with test_tabs

// Each thing that a player can do, and the arrows that August 1 should have afterward.
table Move   | arrows: Str {
  draw       | "0-6-4 1-6-5 2-0 4-2"
  erase      | "2-0 4-2"
  clear      | ""
  undo       | "0-6-4 2-0 4-2"
  redo       | "0-6-4 2-0 4-2"
  send       | "0-6-4 2-0 4-2"
  replan     | "0-6-4 2-0 4-2"
  choose_day | "0-6-4 2-0 4-2"
}

// It has Ada's arrow, a step to undo and one to redo. Unknown to it, another tab has closed the
// loop.
fn stale_tab(next: Move) -> BrowserTab {
  tab = open_tab("/")
  tab.set_frame_rate(2)
  type_initials(tab, "ae fd")
  tab.click("Undo")
  if next == :choose_day { tab.visit("/?day=2") }
  if next == :replan { play(:send, tab) }
  arrows = `[{"stops":[0,6,4]},{"stops":[4,2]},{"stops":[2,0]}]`
  tab.store(:unsent, "diary", `{"entries":[[1,{"arrows":` + arrows + "}]]}", is_heard: false)
  tab
}

fn play(move: Move, tab: BrowserTab) {
  match move {
    :draw => type_initials(tab, "bf")
    :erase => tab.press_in(css("#spot-0"), "delete")
    :clear => tab.click("Clear")
    :undo => tab.click("Undo")
    :redo => tab.click("Redo")
    :send => tab.click("Send the baskets")
    :replan => tab.click("Back to the plan")
    :choose_day => {
      tab.click("August 2")
      tab.click("August 1, not sent yet")
    }
  }

  wait(5s)
}

test "every move starts from the newest save, and leaves the map showing what's saved" {
  move = each(Move.all)
  tab = stale_tab(move)
  play(move, tab)
  expect drawn(tab) == move.arrows
  tab.visit("/")
  expect drawn(tab) == move.arrows
}

test "Undo brings back another tab's arrows too" {
  move = each(Move.draw, :erase, :clear)
  tab = stale_tab(move)
  play(move, tab)
  tab.press("ctrl+z")
  expect drawn(tab) == "0-6-4 2-0 4-2"
}

test "the outcome that's recorded is the one that's shown" {
  tab = stale_tab(:send)
  play(:send, tab)
  expect houses_showing(tab, ".pile") == [1, 3, 5]
  tab.click("August 1")
  expect tab.is_visible("August 1, 3 left out")
}
