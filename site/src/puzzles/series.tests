import ../rules/referee { deduced_in, only_choices_in, wins_in }
import ./august { expect_sensible }

// Numbers 1 to 20, and 999.
pub fn samples_of(series: Series) -> List<Visit> {
  List.filled_by(21, i => Visit { series, number: if i < 20 { i + 1 } else { 999 } })
}

// The referee finds that it has one answer, and the size and the level that its name says.
pub fn expect_as_named(series: Series, puzzle: Puzzle) {
  expect_sensible(puzzle)
  town = puzzle.solution.town
  (size, level) = series.label.cut(' ')
  expect (size, town.houses.size) is ("Small", 8) | ("Medium", 12) | ("Large", 16)

  answer = Set.of(puzzle.solution.arrows.map(gift => (gift.giver(), gift.receiver())))
  wins = wins_in(town)
  expect not wins.is_empty()
  for win in wins {
    expect Set.of(win.map(route => (route.from, route.to))) == answer
  }

  if level == "Gentle" {
    expect only_choices_in(town) == answer
  } else {
    expect level == "Tricky" and only_choices_in(town).size <= town.houses.size / 2
    expect Set.of(deduced_in(town).map(route => (route.from, route.to))) == answer
  }
}

test "a neighborhood has its size, one answer and its level" {
  set_time_limit(120s)
  for visit in samples_of(each(Series.all)) { expect_as_named(visit.series, visit.puzzle()) }
}

test "no two have the same houses, and most of a series' maps and crops differ too" {
  set_time_limit(120s)
  towns = Series.all.flat_map(series => samples_of(series)).map(it => it.puzzle().solution.town)
  expect Set.of(towns.map(town => town.houses)).size == 6 * 21
  for alike in towns.chunks(21) {
    expect Set.of(alike.map(town => town.paths)).size >= 15
    expect Set.of(alike.map(town => town.houses.map(house => house.surplus))).size == 21
  }
}

test "a visit is found by its slug" (visit: Visit) { expect Visit.from_slug(visit.slug()) == visit }

test "no other spelling is a visit" {
  for end in ["", "-", "-0", "-1000", "--7", "-07", "-+7", "-7 ", "-7-7", "-99999999999999999999"] {
    expect Visit.from_slug("large-tricky{end}") is none
  }

  for text in ["", "7", "-7", "large-7", "huge-gentle-1", "large_tricky-7", "Large-Tricky-7"] {
    expect Visit.from_slug(text) is none
  }
}
