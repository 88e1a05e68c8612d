import ./sample { arrows, plan_of, spots }

test "with no arrows, everyone is left out" { expect left_out(plan_of("")) == spots("0123") }

test "a chain of wanted gifts doesn't trade until it's closed" {
  expect trades(plan_of("01 12 23")).is_empty()
  expect trades(plan_of("01 12 23 30")) == arrows("01 12 23 30")
  expect left_out(plan_of("01 12 23 30")).is_empty()
}

test "a short loop trades, and leaves out whoever isn't in it" {
  expect trades(plan_of("042 23 30")) == arrows("042 23 30")
  expect left_out(plan_of("042 23 30")) == spots("1")
}

test "one unwanted gift stops its whole loop" { expect trades(plan_of("01 12 240")).is_empty() }

test "two houses can swap, but only by different paths" {
  expect trades(plan_of("01 140 23")) == arrows("01 140")
  expect trades(plan_of("01 10")).is_empty()
}
