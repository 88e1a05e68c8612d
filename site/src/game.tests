import test_tabs { css, open_tab, role }
import ./player { board, click_spots, drag, drawn, place_of, type_initials }

with test_tabs

test "the tally counts only houses in loops that will trade" {
  tab = open_tab("/")
  type_initials(tab, "ae ec")
  expect tab.texts(css(".tally b")) == ["0/6"]
  type_initials(tab, "ca bf")
  expect tab.texts(css(".tally b")) == ["3/6"]
  expect tab.texts(role(:status))
    == ["Nobody gives until the loop is closed. Who gets Fay's tomatoes?"]
}

test "a click on an arrow erases it, and so does Delete on its giver" {
  tab = open_tab("/")
  type_initials(tab, "ae ec bf")
  middle = place_of(tab, "#spot-6").toward(place_of(tab, "#spot-4"), 0.5)
  tab.point_at(board(), middle.x, middle.y)
  tab.pointer_down()
  tab.pointer_up()
  expect drawn(tab) == "1-6-5 4-2"
  tab.press_in(css("#spot-1"), "delete")
  expect drawn(tab) == "4-2"
}

test "a click on an arrow erases it where it goes over a crossing too" {
  tab = open_tab("/")
  type_initials(tab, "af")
  click_spots(tab, [6])
  expect drawn(tab) == ""
}

test "Delete after an initial leaves alone the house that was last dragged from" {
  tab = open_tab("/")
  drag(tab, [2, 0])
  type_initials(tab, "bf b")
  tab.press("delete")
  expect drawn(tab) == "2-0"
}

type Choosing = by_initial | by_enter | by_click

test "Delete erases the arrow of the house that was just chosen, however it was chosen" {
  set_time_limit(120s)
  tab = open_tab("/")
  type_initials(tab, "ae ec ca bf fd db")
  arrows = ["0-6-4", "1-6-5", "2-0", "3-1", "4-2", "5-3"]
  way = each(Choosing.all)
  for house, initial in ["a", "b", "c", "d", "e", "f"] {
    match way {
      :by_initial => tab.press(initial)
      :by_enter => tab.press_in(css("#spot-{house}"), "enter")
      :by_click => click_spots(tab, [house])
    }

    tab.press("delete")
    expect drawn(tab) == arrows.filter(arrow => arrow != arrows[house]).join(" ")
    tab.press("ctrl+z")
  }
}

test "Undo brings back what was cleared or pushed aside, and Redo goes forward again" {
  tab = open_tab("/")
  expect tab.is_disabled("Undo") and tab.is_disabled("Redo") and tab.is_disabled("Clear")
  type_initials(tab, "ca")
  drag(tab, [0, 2])
  tab.click("Clear")
  expect drawn(tab) == ""
  tab.click("Undo")
  expect drawn(tab) == "0-2"
  tab.press("ctrl+z")
  expect drawn(tab) == "2-0"
  tab.click("Redo")
  expect drawn(tab) == "0-2"
}

test "drawing an arrow twice is one step" {
  tab = open_tab("/")
  type_initials(tab, "ca ae ca")
  tab.click("Undo")
  expect drawn(tab) == "2-0"
}

test "Escape puts the basket down, and the page stops asking about it" {
  tab = open_tab("/")
  type_initials(tab, "a")
  expect tab.texts(role(:status)) == ["Who gets Ada's carrots?"]
  tab.press("escape")
  expect tab.texts(role(:status)) == [remarks.opening(1)]
  type_initials(tab, "ec")
  expect drawn(tab) == "4-2"
}

test "the second day's swap works as its opening remark says" {
  tab = open_tab("/?day=2")
  expect tab.has_text(role(:status), "If two houses swap, one has to go by the crossing.")
  type_initials(tab, "ac ca")
  expect drawn(tab, only: ".trading") == "0-2 2-6-0"

  drag(tab, [2, 0])
  type_initials(tab, "a")
  tab.press_in(css("#spot-6"), "enter")
  type_initials(tab, "c")
  expect drawn(tab, only: ".trading") == "0-6-2 2-0"
}

test "two neighbors are joined by the crossing if their path is taken, unless it's dragged along" {
  tab = open_tab("/?day=2")
  if each(true, false) { type_initials(tab, "ac ca") } else { click_spots(tab, [0, 2, 2, 0]) }
  expect drawn(tab) == "0-2 2-6-0" and tab.texts(css(".tally b")) == ["2/6"]

  tab.click("Undo")
  drag(tab, [2, 0])
  expect drawn(tab) == "2-0"
  expect tab.has_text(role(:status), "That path is too narrow to share, so Ada's arrow gave way.")
}

test "two neighbors with no other route are joined by the path that's taken" {
  tab = open_tab("/?day=4")
  type_initials(tab, "ce ec")
  expect drawn(tab) == "4-2" and tab.has_text(role(:status), "Cy's arrow gave way.")
}

test "two neighbors are joined the long way if it's free, and the short way if both cost an arrow" {
  tab = open_tab("/?day=6")
  type_initials(tab, "dg gd")
  expect drawn(tab) == "3-6 6-8-9-3"

  tab.click("Clear")
  type_initials(tab, "ae dg gd")
  expect drawn(tab) == "0-9-8-4 6-3" and tab.has_text(role(:status), "Dot's arrow gave way.")
}

test "capital initials draw too, and the arrows and Undo outlast turning the window upright" {
  tab = open_tab("/?day=1")
  tab.resize(1280, 800)
  type_initials(tab, "AE EC CA")
  expect drawn(tab) == "0-6-4 2-0 4-2"
  tab.resize(390, 800)
  expect drawn(tab) == "0-6-4 2-0 4-2" and tab.texts(css(".tally b")) == ["3/6"]
  tab.click("Undo")
  expect drawn(tab) == "0-6-4 4-2"
}
