import ./diary { Entry }
import ./puzzles/august { Day }
import ./rules/arrow { Arrow }
import ./rules/sample { arrows }

// JSON that's wrong for every part of a save.
table Junk | text: Str {
  negative | "-1"
  fraction | "0.5"
  huge     | "99999999999999999999999"
  word     | `"0"`
  truth    | "false"
  list     | "[[]]"
}

// A part of a save, and the junk that has replaced it, if any has.
data Part<T> { value: T, junk: Junk? }
data DaySample { arrows: Part<List<Part<Arrow>>>, best: Part<u8> }

fn written(junk: Junk?, sound: Str) -> Text { junk?.text else sound }

test "each outcome, each arrow and the last day is kept or dropped on its own" (
  days: [Part<DaySample>; 4],
  latest: Part<Day>,
) {
  var entries = List<Text>(), is_damaged = latest.junk is not none
  for i, day in days {
    (drawn, best) = (day.value.arrows, day.value.best)
    list = drawn.value.map(it => written(it.junk, json.encode(it.value))).join(",")
    entry = `{"arrows":`
      + written(drawn.junk, "[{list}]")
      + `,"fewest_left_out":`
      + written(best.junk, "{best.value}")
      + `}`
    entries.push(written(day.junk, "[{10 * i + 1},{entry}]"))
    junks = [day.junk, drawn.junk, best.junk] + drawn.value.map(it => it.junk)
    if junks.any(it => it is not none) { is_damaged = true }
  }

  last = written(latest.junk, "{latest.value}")
  diary = diary_in(`{"entries":[` + entries.join(",") + `],"latest_day":` + last + `}`)
  expect diary.latest_day == if latest.junk is none { latest.value } else { 1 }
  for i, day in days {
    (drawn, best) = (day.value.arrows, day.value.best)
    var kept = Entry {}
    if day.junk is none and best.junk is none { kept.fewest_left_out = Size(best.value) }
    if day.junk is none and drawn.junk is none {
      kept.arrows = drawn.value.filter(it => it.junk is none).map(it => it.value)
    }

    expect diary.entry(10 * i + 1) == kept
  }

  expect diary.is_salvaged == is_damaged
}

test "an arrow that can't be read costs nothing else" {
  deep = "[".repeat(20_000) + "]".repeat(20_000)
  bad = each(
    "null",
    `{}`,
    `{"stops":[]}`,
    `{"stops":[0]}`,
    `{"stops":[0,-1,2]}`,
    `{"stops":[0,"6",2]}`,
    `{"stops":[0,1],"stops":[1,0]}`,
    `"\ud800"`,
    deep[..],
  )
  diary = diary_in(`{"entries":[[2,{"arrows":[` + bad + `,{"stops":[4,5]}],"fewest_left_out":0}]]}`)
  expect diary.entry(2) == Entry { arrows: arrows("45"), fewest_left_out: 0 } and diary.is_salvaged
}

test "no other entry costs a ribbon, even one for the same day" {
  won = `[1,{"fewest_left_out":0}]`
  bad = each("null", "[]", "[1]", "[1,null]", `["1",{}]`, `[1,{}]`, `[1,{"fewest_left_out":4}]`)
  diary = diary_in(`{"entries":[` + each("{won},{bad}", "{bad},{won}") + `]}`)
  expect diary.entry(1).fewest_left_out == 0 and diary.is_salvaged
}

test "a text that's cut short anywhere isn't guessed at" {
  whole = `{"entries":[[1,{"arrows":[{"stops":[0,2]}],"fewest_left_out":0}]],"latest_day":2}`
  for size in 0..whole.size {
    expect diary_in(whole[..size]) == Diary { is_salvaged: true }
  }
}

test "JSON that isn't a diary starts the month afresh" {
  expect diary_in(each("null", "[]", "7", `"diary"`)) == Diary { is_salvaged: true }
}

data StaySample { visit: Part<Visit>, arrows: List<Part<Arrow>> }

fn written_list<T: json.Json>(parts: [Part<T>]) -> Text {
  "[{parts.map(it => written(it.junk, json.encode(it.value))).join(",")}]"
}

fn sound_values<T: Copy>(parts: [Part<T>]) -> List<T> {
  parts.filter(it => it.junk is none).map(it => it.value)
}

test "each win, each of a visit's arrows and the last visit is kept or dropped on its own" (
  won: List<Part<Visit>>,
  stays: List<Part<StaySample>>,
  latest: Part<Visit>,
) {
  entries = stays.map(stay => {
    visit = written(stay.value.visit.junk, json.encode(stay.value.visit.value))
    written(stay.junk, `{"visit":` + visit + `,"arrows":` + written_list(stay.value.arrows) + `}`)
  })

  last = written(latest.junk, json.encode(latest.value))
  found = travels_in(
    `{"won":` + written_list(won) + `,"stays":[` + entries.join(",") + `],"latest":` + last + `}`
  )
  kept = sound_values(stays).filter(it => it.visit.junk is none)
  expect found.won == Set.of(sound_values(won))
  expect found.stays
    == kept.map(it => Stay { visit: it.visit.value, arrows: sound_values(it.arrows) })
  expect found.latest == sound_values([latest]).first()

  is_whole = found.won.size == won.size
    and kept.size == stays.size
    and latest.junk is none
    and kept.all(stay => stay.arrows.all(it => it.junk is none))
  expect found.is_salvaged == not is_whole
}

test "a list of wins that can't be read costs no arrows, and the other way round" {
  visit = Visit { series: :large_tricky, number: 7 }
  stays = [Stay { visit, arrows: arrows("01") }]
  junk = each(Junk.all).text
  expect travels_in(`{"won":` + junk + `,"stays":` + json.encode(stays) + `}`)
    == Travels { stays, is_salvaged: true }
  expect travels_in(`{"won":[` + json.encode(visit) + `],"stays":` + junk + `}`)
    == Travels { won: Set.of([visit]), is_salvaged: true }
}

test "a win of a visit that doesn't exist is dropped" {
  bad = each(
    `"small_gentle","number":0`,
    `"small_gentle","number":1000`,
    `"huge_gentle","number":1`,
  )
  found = travels_in(`{"won":[{"series":` + bad + `},{"series":"small_gentle","number":2}]}`)
  expect found.won.keys() == [Visit { series: :small_gentle, number: 2 }] and found.is_salvaged
}
