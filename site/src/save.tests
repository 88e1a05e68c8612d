// What the browser remembers of August. See also saved_visits.tests, older_saves.tests,
// damaged_saves.tests and tabs.tests. What a crash leaves is tested in test/crash.py.
import test_tabs { BrowserTab, css, open_blank_tab, open_tab, wait }
import ./player {
  damage_message, drawn, load_file, open_with_diary, saved_backup, sound_diary, type_initials,
}
import ./puzzles/august { puzzle_for }

with test_tabs

test "opening the page again picks up where the player left off" {
  tab = open_tab("/?day=2")
  type_initials(tab, "be ef")
  tab.visit("/")
  expect tab.address() == "/?day=2" and drawn(tab) == "1-6-4 4-5"
}

test "opening the page saves nothing" {
  tab = open_with_diary(:local, each(some(sound_diary), none))
  tab.visit("/?day=5")
  expect tab.stored_keys(:unsent).is_empty()
}

test "saved arrows that break the rules are dropped" {
  tab = open_blank_tab()
  tab.store(
    :local,
    "diary",
    `{"entries":[[1,{"arrows":[{"stops":[0,2]},{"stops":[2,0]},{"stops":[1,99]}]}]]}`,
  )
  tab.visit("/")
  expect drawn(tab) == "2-0"
}

test "the game goes on when nothing can be saved" {
  tab = open_tab("/")
  tab.set_storage_full(true)
  type_initials(tab, "ae ec")
  expect drawn(tab) == "0-6-4 4-2"

  type_initials(tab, "ca bf fd db s")
  wait(4s)
  tab.click("On to August 2")
  tab.back()
  tab.click("August 1")
  expect drawn(tab) == "0-6-4 1-6-5 2-0 3-1 4-2 5-3" and tab.is_visible("August 1, ribbon won")
}

// Everywhere that an outcome can come from.
type Source = file | current | earlier | superseded | damaged

fn open_with_outcomes(source: Source, counts: [Int], browser: Str) -> BrowserTab {
  tab = open_tab("/", browser: browser)
  days = List
    .filled_by(31, i => `[` + "{i + 1}" + `,{"fewest_left_out":` + "{counts[i]}" + `}]`)
    .join(",")
  match source {
    :file => load_file(tab, `{"days":[` + days + `],"won":[],"stays":[],"open":{"day":1}}`)
    :current => tab.store(:unsent, "diary", `{"entries":[` + days + `]}`)
    :earlier => tab.store(:local, "diary", `{"entries":[` + days + `]}`)
    :superseded => tab.store(:unsent, "superseded", `{"entries":[` + days + `]}`)
    :damaged => tab.store(:unsent, "diary", `{"entries":[` + days + `],"latest_day":40}`)
  }

  tab.reload()
  tab
}

test "on every day, an outcome from anywhere is shown and saved just if it's possible" {
  set_time_limit(120s)
  source = each(Source.all)
  houses = List.filled_by(31, i => Int(puzzle_for(i + 1).solution.town.houses.size))
  excesses = [0, 1, 1 << 32, 1 << 53]
  for turn in 0..excesses.size {
    counts = List.filled_by(31, i => houses[i] + excesses[(i + turn) % excesses.size])
    tab = open_with_outcomes(source, counts, browser: "browser {turn}")
    expect tab.is_visible(damage_message) == (source == :damaged)
    saved = saved_backup(tab)
    tab.click("August 1")
    for i, count in counts {
      possible = if count <= houses[i] { Size.of(count) } else { none }
      words = if possible is none { "not sent yet" } else { "{count} left out" }
      expect tab.attribute(css(".day:nth-child({i + 1})"), "aria-label")
        == "August {i + 1}, {words}"
      expect saved.days.get(i + 1)?.fewest_left_out == possible
    }
  }
}
