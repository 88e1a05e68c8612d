import test_tabs { css, open_tab, role }
import ./player {
  begin_drag, board, click_spots, drag, drawn, houses_showing, place_of, point_at_spot,
  type_initials,
}

with test_tabs

test "one drag draws a whole loop" {
  tab = open_tab("/")
  drag(tab, [0, 6, 4, 2, 0])
  expect drawn(tab) == "0-6-4 2-0 4-2"
}

test "clicking a giver and a receiver draws an arrow, with or without the crossing" {
  tab = open_tab("/")
  click_spots(tab, [0, 4, 1, 6, 3])
  expect drawn(tab) == "0-6-4 1-6-3"
}

test "the keyboard draws arrows too" {
  tab = open_tab("/")
  tab.press_in("Ada has carrots, and wants garlic", "enter")
  tab.press_in("Eli has peas, and wants carrots", "space")
  expect drawn(tab) == "0-6-4"
}

test "a basket is put down by a click on its house or on the grass" {
  tab = open_tab("/")
  click_spots(tab, [0])
  expect houses_showing(tab, ".giving") == [0]
  click_spots(tab, [0])
  expect houses_showing(tab, ".giving") == []

  click_spots(tab, [0])
  tab.point_at(board(), 0.0, -130.0)
  tab.pointer_down()
  tab.pointer_up()
  click_spots(tab, [4])
  expect drawn(tab) == "" and houses_showing(tab, ".giving") == [4]
}

test "a drag starts afresh, even if another basket had been picked up" {
  tab = open_tab("/")
  click_spots(tab, [0])
  drag(tab, [5, 3])
  expect drawn(tab) == "5-3" and houses_showing(tab, ".giving") == []
}

test "an arrow that's let go on a crossing can be carried on" {
  tab = open_tab("/")
  drag(tab, [2, 0, 6])
  drag(tab, [6, 4])
  expect drawn(tab) == "0-6-4 2-0"
}

test "an arrow that a drag pushes aside comes back if the drag backs up" {
  tab = open_tab("/")
  drag(tab, [2, 0])
  begin_drag(tab, [0, 2])
  expect drawn(tab) == "0-2"
  point_at_spot(tab, 0)
  tab.pointer_up()
  expect drawn(tab) == "2-0"
}

test "an interrupted touch draws nothing" {
  tab = open_tab("/")
  tab.finger_down(board(), -259.0, 2.0)
  tab.finger_move(board(), -133.0, -224.0)
  expect drawn(tab) == "2-0" and tab.count(css(".trail")) == 1
  tab.cancel_touch()
  expect drawn(tab) == "" and tab.count(css(".trail")) == 0
}

test "an interrupted touch erases nothing" {
  tab = open_tab("/")
  type_initials(tab, "ca")
  tab.finger_down(board(), -196.0, -111.0)
  tab.cancel_touch()
  expect drawn(tab) == "2-0"
}

// Ways for a touch to end that make it neither a tap nor a drag to a house.
type Mishap = interrupted | escaped | slid_onto_grass | slid_and_came_back

test "wherever a touch begins, it changes nothing unless it's finished" {
  set_time_limit(120s)
  tab = open_tab("/")
  type_initials(tab, "cd")
  mishap = each(Mishap.all)

  // These are Cy's yard, two places on the arrow, and the crossing that it goes over.
  for share in [0.0, 0.4, 0.7, 1.0] {
    start = place_of(tab, "#spot-2").toward(place_of(tab, "#spot-6"), share)
    tab.finger_down(board(), start.x, start.y)
    match mishap {
      :interrupted => tab.cancel_touch()
      :escaped => tab.press("escape")
      :slid_onto_grass | :slid_and_came_back => tab.finger_move(board(), -130.0, -75.0)
    }

    if mishap == :slid_and_came_back { tab.finger_move(board(), start.x, start.y) }
    if mishap != :interrupted { tab.finger_up() }
    expect drawn(tab) == "2-6-3" and houses_showing(tab, ".giving") == []
  }
}

test "a tap that wobbles still erases an arrow" {
  tab = open_tab("/")
  type_initials(tab, "ca")
  tab.finger_down(board(), -196.0, -111.0)
  tab.finger_move(board(), -180.0, -100.0)
  tab.finger_up()
  expect drawn(tab) == ""
}

test "a second finger doesn't disturb the first" {
  tab = open_tab("/")
  tab.finger_down(board(), -259.0, 2.0)
  tab.finger_down(board(), 256.0, 6.0, finger: 2)
  tab.finger_move(board(), 132.0, -227.0, finger: 2)
  tab.finger_up(finger: 2)
  tab.finger_move(board(), -133.0, -224.0)
  tab.finger_up()
  expect drawn(tab) == "2-0"
}

test "a basket can't be sent through other people's yards" {
  tab = open_tab("/?day=12")
  type_initials(tab, "dg")
  expect drawn(tab) == "" and tab.has_text(role(:status), "Dot's basket can't get there.")
  type_initials(tab, "a")
  expect drawn(tab) == "3-0"
}

test "a right click, a browser's shortcut and a key's repeat aren't taps" {
  tab = open_tab("/")
  tab.right_click(css("#spot-0"))
  expect houses_showing(tab, ".giving") == []
  tab.press(each("ctrl+c", "meta+c", "alt+c"))
  expect houses_showing(tab, ".giving") == []
  tab.key_down("c")
  tab.key_repeat("c")
  expect houses_showing(tab, ".giving") == [2]
}

test "holding Enter on a receiver doesn't pick up its basket" {
  tab = open_tab("/")
  type_initials(tab, "a")
  tab.focus(css("#spot-4"))
  tab.key_down("enter")
  tab.key_repeat("enter")
  expect drawn(tab) == "0-6-4" and houses_showing(tab, ".giving") == []
}

test "any key that chooses a house is one tap, however long it's held" {
  tab = open_tab("/")
  (keys, repeats) = (each(("a", "e"), ("enter", "enter"), ("space", "space")), each(1..=3))
  for (house, key) in [(0, keys.0), (4, keys.1)] {
    tab.focus(css("#spot-{house}"))
    tab.key_down(key)
    for _ in 0..repeats { tab.key_repeat(key) }
    tab.key_up(key)
  }

  expect drawn(tab) == "0-6-4" and houses_showing(tab, ".giving") == []
}

test "the tally and the houses that light up keep pace with a drag" {
  tab = open_tab("/")
  begin_drag(tab, [0, 6, 4])
  expect houses_showing(tab, ".eager") == [2]
  for spot in [2, 0] { point_at_spot(tab, spot) }
  expect tab.texts(css(".tally b")) == ["3/6"] and houses_showing(tab, ".eager") == []
}
