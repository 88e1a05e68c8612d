#!/bin/sh
# Gives all 5,994 neighborhoods the tests that `stet test` gives a sample of them.
set -e
cd "$(dirname "$0")/.."

# `stet test` would run this file every time if it were kept anywhere but in tmp/.
mkdir -p tmp
trap 'rm tmp/every_visit.tests' EXIT
cat > tmp/every_visit.tests <<'END'
import /site/src/hints { Scribble, expect_true_hints, expect_win_with_no_route_lit }
import /site/src/puzzles/published { digest_of, digests }
import /site/src/puzzles/series { Series, Visit, expect_as_named }

fn all_of(series: Series) -> List<Visit> {
  List.filled_by(999, i => Visit { series, number: i + 1 })
}

test "every neighborhood is the one that was published" {
  set_time_limit(20m)
  chosen = each(Series.all)
  expect digest_of(all_of(chosen)) == digests(chosen).1
}

test "every neighborhood is as it's named, and its hints win it" {
  set_time_limit(20m)
  chosen = each(Series.all)
  puzzles = all_of(chosen).map(visit => visit.puzzle())
  expect Set.of(puzzles.map(puzzle => puzzle.solution.town.houses)).size == 999
  for i, puzzle in puzzles {
    expect_as_named(chosen, puzzle)
    expect_win_with_no_route_lit(puzzle)
    expect_true_hints(puzzle, Scribble.all[i % 3])
  }
}
END
stet test --optimized tmp/every_visit.tests

# A page runs the generator as JavaScript.
stet test --js tmp/every_visit.tests --only published
