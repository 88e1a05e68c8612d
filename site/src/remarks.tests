import random
import ./puzzles/august { puzzle_for }
import ./rules/sample { arrows, plan_of }
import ./rules/stroke { Stroke }

fn remark(before: Str, gifts: Str) -> Text { on_draw(plan_of(before), arrows(gifts)) }

test "an open chain asks about the house at its far end" {
  expect remark("12", "01") == "Nobody gives until the loop is closed. Who gets Cy's carrots?"
}

test "a closed loop is told apart from a finished puzzle, and from a loop that won't trade" {
  expect remark("042 23", "30") == "That closes a loop of 3."
  expect remark("01 12", "23 30") == "Everyone's in a loop. Send the baskets!"
  expect remark("12 240", "01")
    == "The loop is closed, but won't trade. Ada doesn't want Cy's carrots."
}

test "an arrow that's pushed aside is explained, unless its own giver chose another" {
  expect remark("30", "03")
    == "That path is too narrow to share, so Dot's arrow gave way. Dot doesn't want Ada's tomatoes."
  expect remark("12 23 30", "042")
    == "Cy takes only one basket, so Ben's arrow gave way. That closes a loop of 3."
  expect remark("01 23 30", "042") == "That closes a loop of 3."
}

test "an arrow that's pushed aside later in a stroke is explained too" {
  expect remark("32", "01 12").starts_with("Cy takes only one basket, so Dot's arrow gave way.")
}

test "two arrows that are pushed aside at once are both named" {
  expect remark("10 21", "01").starts_with("Ben's and Cy's arrows gave way.")
}

test "on every day, a stroke's remark names just the houses that it leaves with no arrow" {
  puzzle = puzzle_for(each(1..=31))
  (full, town) = (puzzle.solution, puzzle.solution.town)
  for start in town.house_spots() {
    var rng = random.new(start), stroke = Stroke(start)
    for _ in 0..20 {
      stroke = stroke.reaching(rng.below(puzzle.places.size), full) else continue
      if stroke.gifts.is_empty() { continue }
      (losses, rest) = on_draw(full, stroke.gifts).cut_text("gave way")
      after = full.adding(stroke.gifts)
      for house in town.house_spots() {
        is_named = rest is not none and losses.contains("{town.name(house)}'s")
        expect is_named == (after.arrow_from(house) is none)
      }
    }
  }
}

test "the outcome names whoever was left out" {
  expect on_delivery(plan_of("042 23 30"))
    == "Ben was left out, and finds zucchini piled on the porch."
  expect on_delivery(plan_of("01 140"))
    == "Cy and Dot were left out, and find zucchini on their porches."
}
