import test_tabs { css, open_tab }
import ../player { click_spots, drag, drawn, houses_showing, place_of, type_initials }

with test_tabs

test "each house shows its name, its surplus and its wishes" {
  tab = open_tab("/")
  expect tab.texts(css("#board .cottage")) == ["Ada", "Ben", "Cy", "Dot", "Eli", "Fay"]
  expect tab.count(css("#spot-0 .surplus [data-crop=carrot]")) == 3
  expect tab.attribute(css("#spot-0 .wish .vegetable"), "data-crop") == "garlic"
  expect tab.attribute(css("#spot-5 .wish .vegetable"), "data-crop") == "corn"
  expect tab.count(css(".footpath")) == 12 and tab.count(css(".paving")) == 1
}

test "the map turns to suit an upright screen" {
  tab = open_tab("/")
  expect tab.attribute(css("#spot-2"), "transform") == "translate(-259 2)"
  tab.resize(390, 800)
  expect tab.attribute(css("#spot-2"), "transform") == "translate(2 -259)"
}

test "picking up a basket lights up the houses that want it" {
  tab = open_tab("/")
  click_spots(tab, [0])
  expect houses_showing(tab, ".eager") == [4]
}

test "an arrow's in its crop's color, and its head is at the edge of its receiver's yard" {
  tab = open_tab("/")
  drag(tab, [0, 6, 4])
  expect tab.attribute(css("#gift-0"), "color") == "#f0821e"
  expect 80.0 < place_of(tab, "#gift-0 .head").distance(place_of(tab, "#spot-4")) < 90.0
}

test "the map marks the loop that trades, the wishes that are met and the gift that isn't wanted" {
  tab = open_tab("/")
  drag(tab, [0, 6, 4, 2, 0])
  drag(tab, [3, 1, 6, 3])
  expect drawn(tab, only: ".trading") == "0-6-4 2-0 4-2"
  expect drawn(tab, only: ".unwanted") == "1-6-3"
  expect houses_showing(tab, ".trading") == [0, 2, 4]
  expect houses_showing(tab, ".tick") == [0, 1, 2, 4]
}

test "a longer wish list shows every wish, and ticks just the one that's met" {
  tab = open_tab("/?day=2")
  type_initials(tab, "ea")
  expect tab.attribute(css("#spot-0 .wish:has(.tick) .vegetable"), "data-crop") == "garlic"
  expect tab.attribute(css("#spot-0 .wish:not(:has(.tick)) .vegetable"), "data-crop") == "eggplant"
}

test "the mark for a met wish is centered on its vegetable, and reaches no other's middle" {
  set_time_limit(120s)
  tab = open_tab("/?day=31")
  type_initials(tab, "ed")
  expect tab.attribute(css("#spot-3 .wish:has(.ring) .vegetable"), "data-crop") == "garlic"
  middles = tab.bounding_boxes(css("#spot-3 .wish .vegetable")).map(it => it.x + it.width / 2.0)
  expect middles.size == 3
  for part in [".ring", ".tick"] {
    mark = tab.bounding_box(css(part))
    expect (mark.x + mark.width / 2.0 - middles[1]).abs() < 1.0
    expect middles[0] < mark.x and mark.x + mark.width < middles[2]
  }
}

test "paths are drawn between the spots that they join" {
  tab = open_tab("/")
  ring = [0, 1, 3, 5, 4, 2]
  for i, house in ring {
    for other in [ring[(i + 1) % 6], 6] {
      from = place_of(tab, "#spot-{min(house, other)}")
      to = place_of(tab, "#spot-{max(house, other)}")
      ends = "[points^='{from.x}.0,{from.y}.0'][points$=' {to.x}.0,{to.y}.0']"
      expect tab.count(css(".footpath{ends}")) == 1
    }
  }
}
