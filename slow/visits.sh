#!/bin/sh
# Gives all 5,994 neighborhoods the tests that `stet test` gives a sample of them.
set -e
cd "$(dirname "$0")/.."

# `stet test` would run this file every time if it were kept anywhere but in tmp/.
mkdir -p tmp
trap 'rm tmp/every_visit.tests' EXIT
cat > tmp/every_visit.tests <<'END'
import /site/src/hints { Scribble, expect_true_hints, expect_win_by_choosing_houses }
import /site/src/puzzles/series { Series, Visit, expect_as_named }

test "every neighborhood is as it's named, and its hints win it" {
  set_time_limit(20m)
  chosen = each(Series.all)
  for number in 1..=999 {
    puzzle = Visit { series: chosen, number }.puzzle()
    expect_as_named(chosen, puzzle)
    expect_win_by_choosing_houses(puzzle)
    expect_true_hints(puzzle, Scribble.all[number % 3])
  }
}
END
stet test --optimized tmp/every_visit.tests
