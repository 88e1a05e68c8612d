import test_tabs { css, open_tab }

with test_tabs

test "each house shows its name, its surplus and its wishes" {
  tab = open_tab("/")
  expect tab.texts(css(".cottage")) == ["Ada", "Ben", "Cy", "Dot", "Eli", "Fay"]
  expect tab.count(css("#spot-0 .surplus [data-crop=carrot]")) == 3
  expect tab.attribute(css("#spot-0 .wish .vegetable"), "data-crop") == "garlic"
  expect tab.attribute(css("#spot-5 .wish .vegetable"), "data-crop") == "corn"
  expect tab.count(css(".footpath")) == 12 and tab.count(css(".paving")) == 1
}

test "the map turns to suit an upright screen" {
  tab = open_tab("/")
  expect tab.attribute(css("#spot-2"), "transform") == "translate(-259 2)"
  tab.resize(390, 800)
  expect tab.attribute(css("#spot-2"), "transform") == "translate(2 -259)"
}
