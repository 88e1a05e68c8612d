import ./rules/sample { arrows }

// The first build that had files wrote this. Every later one has to load it, so don't change it.
const first_file = `{"days":[[1,{"arrows":[],"fewest_left_out":0}],[2,{"arrows":[{"stops":[0,2]}],"fewest_left_out":6}]],"won":[{"series":"small_gentle","number":2}],"stays":[{"visit":{"series":"large_tricky","number":7},"arrows":[{"stops":[4,0]}]},{"visit":{"series":"small_gentle","number":2},"arrows":[]}],"open":{"visit":{"series":"large_tricky","number":7}}}`

test "the first build's file can be read" {
  backup = backup_in(first_file) else panic("it was refused")
  small = Visit { series: :small_gentle, number: 2 }
  large = Visit { series: :large_tricky, number: 7 }
  expect backup.days.size == 2 and backup.days.get(1) == Entry { fewest_left_out: 0 }
  expect backup.days.get(2) == Entry { arrows: arrows("02"), fewest_left_out: 6 }
  expect backup.won.keys() == [small] and backup.open == :visit(large)
  expect backup.stays
    == [Stay { visit: large, arrows: arrows("40") }, Stay { visit: small, arrows: [] }]
  expect backup_in(`{"days":[],"won":[],"stays":[],"open":{"day":31}}`)?.open == :day(31)
}

test "whatever the browser holds, its file can be read" (
  diary: Diary,
  travels: Travels,
  open: Neighborhood,
) {
  backup = backup_in(file_text(diary, travels, open)) else panic("it was refused")
  for day in 1..=31 { expect backup.days.get(day) == diary.entries.get(day) }
  expect backup.won == travels.won and backup.stays == travels.stays and backup.open == open
}

test "what isn't a saved game is refused" {
  deep = "[".repeat(20_000) + "]".repeat(20_000)
  expect backup_in(each("", "hello", `{}`, "[]", "null", deep[..])) is none
  expect backup_in(each(json.encode(Diary {}), json.encode(Travels {}), first_file.repeat(2)))
    is none
}

test "a file that's cut short anywhere is refused" {
  for size in 0..first_file.size { expect backup_in(first_file[..size]) is none }
}

test "a file with any part that can't be read is refused" {
  (sound, damaged) = each(
    (`[1,{`, `[40,{`),
    (`[1,{`, `[2,{`),
    (`:6}`, `:-1}`),
    (`"fewest_left_out":0`, `"fewest_left_oot":0`),
    (`"arrows":[],`, `"arrows":null,`),
    (`"arrows":[],`, `"arrows":[],"arrows":[],`),
    (`[0,2]`, `[0]`),
    (`[4,0]`, `[4,"0"]`),
    (`"won":[{"series":"small_gentle","number":2}],`, ""),
    (`"won":[{"series":"small`, `"won":[{"series":"huge`),
    (`"number":2},`, `"number":1000},`),
    (`"open":{"visit":{"series":"large_tricky","number":7}}`, `"open":{"day":32}`),
  )
  expect backup_in(first_file.replace(sound, damaged)) is none
}
