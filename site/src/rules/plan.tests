import ./sample { arrows, plan_of }

test "a house's new gift replaces its old one" {
  expect plan_of("01 23 042").arrows == arrows("23 042")
}

test "a new gift to a house replaces the one that it was getting" {
  expect plan_of("12 042").arrows == arrows("042")
}

test "a path goes to the newer arrow, whichever way the older one ran" {
  expect plan_of("01 10").arrows == arrows("10")
  expect plan_of("042 241").arrows == arrows("241")
}

test "two arrows may meet at a crossing" { expect plan_of("042 143").arrows == arrows("042 143") }

test "an arrow that leaves the paths, cuts through a yard or ends nowhere is left out" {
  stray = each("02", "012", "04", "41", "040", "09", "00")
  expect plan_of("01 {stray}").arrows == arrows("01")
}

test "erasing takes away only that house's gift" {
  var plan = plan_of("01 12 23")
  plan.erase(1)
  expect plan.arrows == arrows("01 23")
}
