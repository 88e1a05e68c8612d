import ../rules/referee { only_choices_in }
import ../rules/sample { square }
import ./august { puzzle_for }

test "a beginner can follow a chain of houses that each have one choice" {
  expect can_reason_out(square(), :beginner)
}

test "nobody can settle a town whose loop works both ways round" {
  var town = square()
  for edit house in town.houses { house.wishes = [:tomato, :corn, :carrot, :peas] }
  expect not can_reason_out(town, :expert)
  expect level_of(town) is none
}

test "only-choice steps stall on four days, and three of those are tricky" {
  day = each(1..=31)
  town = puzzle_for(day).solution.town
  expected: (Int, Level?) = match day {
    21 => (3, :tricky)
    26 => (5, :tricky)
    27 => (12, none)
    31 => (1, :tricky)
    else => (town.houses.size, :gentle)
  }

  expect (settled_count(town, :beginner), level_of(town)) == expected
  expect only_choices_in(town).size == expected.0
}
