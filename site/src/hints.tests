import random
import test_tabs { css, open_tab, role }
import ./player { drawn, type_initials }
import ./puzzles/august { puzzle_for }
import ./rules/sample { arrows, plan_of }
import ./rules/search { all_arrows }
import ./rules/trade { left_out }

fn words_for(plan: Str) -> Text? { hint_for(plan_of(plan), plan_of("01 12 23 30"))?.words }

expect words_for("12 23 30") == "Only Ben can still take Ada's tomatoes."
expect words_for("23 30") == "Only Cy can still take Ben's corn."
expect words_for("12 03") == "Dot doesn't want Ada's tomatoes."
expect words_for("23 042") == "If Cy gets Ada's tomatoes, somebody will be left out."
expect words_for("041 12 23 30") is none

test "a gift with two takers is still forced if its receiver has no other hope" {
  plan = plan_of("")
  expect why_forced(arrows("01")[0], open_gifts(plan), plan)
    == "All that Ben can still hope for is Ada's tomatoes."
}

test "a hint finds the route that's in the way, and passes over one that's harmless" {
  puzzle = puzzle_for(1)
  plan = puzzle.blank_plan().adding(arrows("31 260"))
  expect hint_for(plan, puzzle.solution)?.words
    == "Cy's arrow goes to the right house, but try another route."

  swap = puzzle_for(2)
  expect hint_for(swap.blank_plan().adding(arrows("02 465")), swap.solution)?.arrow
    == arrows("465")[0]
}

test "following the hints wins any day, from any scribble" {
  puzzle = puzzle_for(each(1..=31))
  var rng = random.new(each(0..5))
  var plan = puzzle.blank_plan()
  plan = plan.adding(rng.sample(all_arrows(plan.town), 5) + rng.sample(open_gifts(plan), 20))
  for _ in 0..2 * plan.town.houses.size {
    hint = hint_for(plan, puzzle.solution) else break
    match hint.advice {
      :draw => plan.draw(hint.arrow)
      :erase => plan.erase(hint.arrow.giver())
    }
  }

  expect left_out(plan).is_empty()
}

test "a hint marks the map until the next move" with test_tabs {
  tab = open_tab("/")
  type_initials(tab, "ae ec ca fd db")
  tab.click("Hint")
  expect tab.texts(role(:status)) == ["Only Fay can still take Ben's corn."]
  expect tab.attribute(css(".hint.draw"), "data-stops") == "1-6-5"
  expect drawn(tab) == "0-6-4 2-0 3-1 4-2 5-3"

  type_initials(tab, "ba")
  expect tab.count(css(".hint")) == 0
  tab.press("?")
  expect tab.attribute(css(".hint.erase"), "data-stops") == "1-0"
}
