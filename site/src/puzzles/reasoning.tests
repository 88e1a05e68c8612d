import ../rules/sample { square }

test "a beginner can follow a chain of houses that each have one choice" {
  expect can_reason_out(square(), :beginner)
}

test "nobody can settle a town whose loop works both ways round" {
  var town = square()
  for edit house in town.houses { house.wishes = [:tomato, :corn, :carrot, :peas] }
  expect not can_reason_out(town, :expert)
}
