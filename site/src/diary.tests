test "the next day to win skips those that are won, and goes round the end of the month" {
  var diary = Diary {}
  for day in [1, 30, 31] { diary.note_outcome(day, 0) }
  diary.note_outcome(2, 3)
  expect diary.next_to_win(28) == 29 and diary.next_to_win(29) == 2
  for day in 1..=31 { diary.note_outcome(day, 0) }
  expect diary.next_to_win(5) is none and diary.ribbon_count() == 31
}

test "a saved day that isn't in August has no ribbon" {
  diary = json.decode<Diary>(`{"entries":[[31,{"fewest_left_out":0}],[32,{"fewest_left_out":0}]]}`)
  expect diary.ribbon_count() == 1
}
