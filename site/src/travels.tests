fn small_gentle(number: Number) -> Visit { Visit { series: :small_gentle, number } }

test "the next number skips those that are won in its own series, and goes round from 999" {
  var travels = Travels {}
  for number in [2, 1, 999, 1] { travels.note_move(small_gentle(number), [], is_win: true) }
  travels.note_move(small_gentle(1), [], is_win: false)
  travels.note_move(Visit { series: :small_tricky, number: 3 }, [], is_win: true)
  expect Series.all.map(series => travels.win_count(series)) == [3, 1, 0, 0, 0, 0]
  expect travels.next_to_win(small_gentle(each(1, 998, 999))) == small_gentle(3)
  expect travels.next_to_win(small_gentle(997)) == small_gentle(998)
  expect Series.all.map(series => travels.first_to_win(series).number) == [3, 1, 1, 1, 1, 1]
}

test "a series that's all won has no next number, and opens at 1" {
  var travels = Travels {}
  for number in 1..=998 { travels.note_move(small_gentle(number), [], is_win: true) }
  expect travels.first_to_win(:small_gentle) == small_gentle(999)
  travels.note_move(small_gentle(999), [], is_win: true)
  expect travels.win_count(:small_gentle) == 999 and travels.next_to_win(small_gentle(5)) is none
  expect travels.first_to_win(:small_gentle) == small_gentle(1)
}

// There are 24 of these, so that some are dropped and some come back.
type FewNumbers = Int where 1 <= it <= 4

test "a visit's arrows last until there have been moves in 20 others" (
  picks: List<(Series, FewNumbers)>,
) {
  visits = Series.all.flat_map(series => List.filled_by(4, i => Visit { series, number: i + 1 }))
  moves = visits + picks.map(((series, number)) => Visit { series, number })
  var travels = Travels {}
  for i, visit in moves {
    travels.note_move(visit, [Arrow { stops: [0, i] }], is_win: false)
  }

  for visit in visits {
    last = moves.find_last_where(it => it == visit) else panic("each has had a move")
    is_kept = Set.of(moves[last + 1..]).size < 20
    expect travels.arrows_in(visit) == if is_kept { [Arrow { stops: [0, last] }] } else { [] }
  }
}
