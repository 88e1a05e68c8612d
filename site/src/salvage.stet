// Reads a saved diary or saved travels, which may be damaged.
import json
import ./diary { Diary }
import ./puzzles/august { Day }
import ./puzzles/series { Visit }
import ./rules/arrow { Arrow }
import ./travels { Stay, Travels }

// A repeated name or deep nesting spoils only the part that it's in.
const leniently = json.Options { allow_duplicates: true, keep_deeper_raw: true }

pub fn diary_in(text: Str) -> Diary {
  // A sound save is read whole, and any other is marked.
  claim match json.try_decode<Diary>(text) {
    some(whole) => result == whole
    none => result.is_salvaged
  }

  if json.try_decode<Diary>(text) is some(whole) { return whole }
  doc = json.parse_with(text, leniently) catch _ { return Diary { is_salvaged: true } }
  sound_parts(items_in(doc.at("entries")), day_in(doc.at("latest_day")) else 1)
}

// Each of `entries` should be a day and its Entry.
fn sound_parts(entries: [json.Node], latest_day: Day) -> Diary {
  claim result.is_salvaged and result.latest_day == latest_day

  // A ribbon that can be read is never lost, and none is made up.
  claim every day in 1..=31 {
    (result.entry(day).fewest_left_out == 0) == has_ribbon(entries, day)
  }

  var diary = Diary {}
  for at, pair in entries {
    invariant every it in 1..=31 {
      (diary.entry(it).fewest_left_out == 0) == has_ribbon(entries[..at], it)
    }

    day = day_in(pair.item(0)) else continue
    diary.note_arrows(day, diary.entry(day).arrows + arrows_in(pair.item(1).at("arrows")))
    best = pair.item(1).at("fewest_left_out").as_int() else continue
    diary.note_outcome(day, Size.of(best) else continue)
  }

  Diary { ..diary, latest_day, is_salvaged: true }
}

spec fn has_ribbon(entries: [json.Node], day: Int) -> Bool {
  any pair in entries {
    pair.item(0).as_int() == day and pair.item(1).at("fewest_left_out").as_int() == 0
  }
}

pub fn travels_in(text: Str) -> Travels {
  claim match json.try_decode<Travels>(text) {
    some(whole) => result == whole
    none => result.is_salvaged
  }

  if json.try_decode<Travels>(text) is some(whole) { return whole }
  doc = json.parse_with(text, leniently) catch _ { return Travels { is_salvaged: true } }
  Travels {
    won: wins_among(items_in(doc.at("won"))),
    stays: items_in(doc.at("stays")).filter_map(stay_in),
    latest: visit_in(doc.at("latest")),
    is_salvaged: true,
  }
}

fn wins_among(items: [json.Node]) -> Set<Visit> {
  // A win that can be read is never lost, and none is made up.
  claim every visit: Visit {
    result.has(visit) == (any item in items { visit_in(item) == visit })
  }

  Set.of(items.filter_map(visit_in))
}

fn visit_in(item: json.Node) -> Visit? { json.try_decode<Visit>(item.json()) }

fn stay_in(item: json.Node) -> Stay? {
  Stay { visit: try visit_in(item.at("visit")), arrows: arrows_in(item.at("arrows")) }
}

fn items_in(list: json.Node) -> List<json.Node> { list.as_list()?.list() else [] }

fn day_in(number: json.Node) -> Day? { Day.of(try number.as_int()) }

fn arrows_in(list: json.Node) -> List<Arrow> {
  items_in(list).filter_map(item => json.try_decode<Arrow>(item.json()))
}
