// Moving between August's days, and what the calendar says of them.
import test_tabs { css, open_blank_tab, open_tab, role, wait }
import ./player { begin_drag, drawn, type_initials }

with test_tabs

test "a win leads on to the next day, and Back returns to the arrows that won" {
  tab = open_tab("/")
  type_initials(tab, "ae ec ca bf fd db s")
  wait(4s)
  tab.click("On to August 2")
  expect tab.address() == "/?day=2" and drawn(tab) == "" and tab.is_disabled("Undo")
  expect tab.is_visible("Ada has radishes, and wants eggplants or garlic")
  tab.back()
  expect drawn(tab) == "0-6-4 1-6-5 2-0 3-1 4-2 5-3"
}

test "the calendar keeps each day's best outcome, and opens any day" {
  tab = open_tab("/")
  type_initials(tab, "ae ec ca bf fd db s")
  tab.press("ctrl+z")
  tab.press("s")
  tab.visit("/?day=2")
  type_initials(tab, "be ef fd db s")
  tab.click("August 2")
  expect tab.is_visible("1 of 31 ribbons") and tab.count(css(".day .ribbon")) == 1
  expect tab.is_visible("August 1, ribbon won") and tab.is_visible("August 2, 2 left out")
  tab.click("August 31, not sent yet")
  wait(4s)
  expect tab.texts(css(".tally b")) == ["0/16"] and tab.count(css(".pile")) == 0
}

test "a better outcome replaces a worse one, but a worse one doesn't replace a better" {
  tab = open_tab("/?day=2")
  type_initials(tab, "s")
  tab.reload()
  type_initials(tab, "be ef fd db s")
  tab.press("ctrl+z")
  tab.press("s")
  wait(2s)
  expect tab.count(css(".pile")) == 6
  tab.reload()
  tab.click("August 2")
  expect tab.is_visible("August 2, 2 left out") and tab.is_visible("0 of 31 ribbons")
}

test "a day that isn't in August opens the first" {
  tab = open_tab("/?day={each("0", "32", "soon")}")
  expect tab.address() == "/?day=1" and tab.is_visible("August 1")
}

test "a month that was saved earlier loads, and its last ribbon can be won" {
  tab = open_blank_tab()
  won = List.filled_by(30, i => "[{i + 2}," + `{"arrows":[],"fewest_left_out":0}]`).join(",")
  first = `[1,{"arrows":[{"stops":[0,6,4]},{"stops":[4,2]},{"stops":[2,0]}],"fewest_left_out":3}]`
  tab.store(:local, "diary", `{"entries":[` + "{first},{won}" + `],"latest_day":31}`)
  tab.visit("/")
  tab.click("August 31")
  closing = "A whole August, and not one zucchini. Come September, it'll be apples."
  expect tab.is_visible("30 of 31 ribbons") and not tab.is_visible(closing)

  tab.click("August 1, 3 left out")
  type_initials(tab, "bf fd db s")
  wait(4s)
  expect tab.texts(css("footer button")) == ["Back to the plan"]
  tab.click("August 1")
  expect tab.is_visible("31 of 31 ribbons") and tab.is_visible(closing)
}

test "going back to a smaller day in the middle of a drag draws nothing" {
  tab = open_tab("/")
  tab.click("August 1")
  tab.click("August 31, not sent yet")
  begin_drag(tab, [15, 14])
  tab.back()
  tab.pointer_up()
  expect drawn(tab) == "" and tab.count(css(".yard")) == 6
}

test "some days open with a remark of their own" {
  (day, remark) = each(
    (8, "It's National Sneak Some Zucchini onto Your Neighbor's Porch Day. Be careful."),
    (18, "It gets harder from here. Before you take a path, ask who else needs it."),
    (31, "It's the last day of August, and the zucchini are the size of canoes."),
  )
  expect open_tab("/?day={day}").texts(role(:status)) == [remark]
}
