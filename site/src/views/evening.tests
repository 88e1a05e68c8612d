import test_tabs { BrowserTab, css, open_tab, role, wait }
import ../player { drag, drawn, houses_showing, place_of, type_initials }

with test_tabs

fn send(initials: Str) -> BrowserTab {
  tab = open_tab("/")
  tab.set_frame_rate(10)
  type_initials(tab, initials)
  tab.click("Send the baskets")
  tab
}

test "a basket goes from its giver, by the crossing, to its receiver" {
  tab = send("ae ec ca")
  expect place_of(tab, "#basket-0").distance(place_of(tab, "#spot-0")) < 60.0
  wait(1850ms)
  expect place_of(tab, "#basket-0").distance(place_of(tab, "#spot-6")) < 60.0
  wait(2s)
  expect place_of(tab, "#basket-0").distance(place_of(tab, "#spot-4")) < 60.0
  expect tab.count(css("#basket-0 [data-crop=carrot]")) == 3
}

test "only a closed loop's baskets leave, and everyone else gets zucchini" {
  tab = send("ae ec ca bf fd")
  expect tab.texts(role(:status)) == ["3 baskets set off into the dusk…"]
  expect tab.count(css(".traveler")) == 3 and houses_showing(tab, ".pile") == []
  wait(4s)
  expect houses_showing(tab, ".pile") == [1, 3, 5]
  expect houses_showing(tab, ".surplus") == [1, 3, 5]
  expect tab.texts(role(:status))
    == ["Ben, Dot and Fay were left out, and find zucchini on their porches."]
  expect not tab.is_visible(role(:img, "A blue ribbon"))
}

test "a loop through everyone doesn't trade if a gift in it is unwanted" {
  tab = send("ab bd df fe ec ca")
  wait(2s)
  expect tab.count(css(".traveler")) == 0 and tab.count(css(".pile")) == 6
  expect tab.texts(role(:status)) == ["Nobody traded. There's zucchini on every porch."]
}

test "leaving nobody out wins the ribbon" {
  tab = send("ae ec ca bf fd db")
  wait(4s)
  expect tab.count(css(".traveler")) == 6 and tab.count(css(".pile")) == 0
  expect tab.is_visible(role(:img, "A blue ribbon"))
}

test "arrows can't be drawn or erased until the player goes back to the plan" {
  tab = send("ae ec ca")
  type_initials(tab, "bf")
  drag(tab, [5, 3])
  tab.press_in(css("#spot-0"), "delete")
  wait(4s)
  tab.click("Back to the plan")
  expect drawn(tab) == "0-6-4 2-0 4-2" and tab.count(css(".pile")) == 0
  type_initials(tab, "bf")
  expect drawn(tab) == "0-6-4 1-6-5 2-0 4-2"
}

test "Undo calls off a delivery, and sending twice doesn't restart one" {
  tab = send("ae ec ca bf")
  wait(1s)
  tab.press("ctrl+z")
  wait(4s)
  expect tab.count(css(".traveler")) == 0 and tab.count(css(".pile")) == 0

  tab.press("s")
  wait(3s)
  expect tab.count(css(".traveler")) == 3 and tab.count(css(".pile")) == 0
  tab.press("s")
  wait(1s)
  expect tab.count(css(".pile")) == 3
}

test "baskets that have been delivered make the whole journey when they're sent again" {
  tab = send("ae ec ca")
  wait(4s)
  tab.click("Back to the plan")
  tab.click("Send the baskets")
  wait(200ms)
  expect place_of(tab, "#basket-0").distance(place_of(tab, "#spot-0")) < 60.0
}
