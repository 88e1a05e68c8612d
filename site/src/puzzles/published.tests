// People share a day's address, and their saved arrows are numbers of that day's spots. So
// published.txt records the 31 neighborhoods as they were first published, and `digests` does so
// for the visits. If a test here fails, the generator has changed them, and it's the generator that
// has to be mended.
import codec
import sha256
import test_tabs { BrowserTab, css, open_tab }
import ../player { place_of }
import ../point { svg_points }
import ./august { Day, puzzle_for }
import ./puzzle { Puzzle }
import ./series { Series, Visit, samples_of }

const record: Str = embed "published.txt"

fn published(day: Day) -> Text { record.trim().split_text("\n\n")[day - 1] }

fn describe(title: Str, puzzle: Puzzle) -> Text {
  town = puzzle.solution.town
  houses = town.houses.map(house => {
    "{house.name} {house.surplus.name} for {house.wishes.map(wish => wish.name).join("/")}"
  })

  """
    {title}
    houses: {houses.join(", ")}
    paths: {town.paths.map(path => "{path.low}-{path.high}").join(" ")}
    places: {puzzle.places.map(place => "{place.x},{place.y}").join(" ")}
    """
}

test "every day's puzzle is the one that was published" {
  day = each(1..=31)
  expect describe("August {day}", puzzle_for(day)) == published(day)
}

// A page runs the generator as JavaScript, which the other tests don't.
test "every day's address shows the puzzle that was published" with test_tabs {
  set_time_limit(120s)
  day = each(1..=31)
  puzzle = puzzle_for(day)
  expect describe("August {day}", puzzle) == published(day)
  expect_shown(open_tab("/?day={day}"), puzzle)
}

// The first is of a series' samples, and the second, which slow/visits.sh checks, is of all 999.
pub table digests(series: Series) -> (Str, Str) {
  :small_gentle  => ("82305c5a44d4a27a", "bb223b76bc06093b")
  :small_tricky  => ("f57cd89ff1d23213", "f4d66f7c1dd8c66e")
  :medium_gentle => ("4c8c3eb2dcfabad4", "dfe0ebd799b5adb2")
  :medium_tricky => ("fabf3c038526211c", "b54760e0c0d8d9dd")
  :large_gentle  => ("c33b2a1a8a1e2ed1", "a2b001a2935657cc")
  :large_tricky  => ("86a1bcab901a63a4", "2f887d4a8cc6f217")
}

pub fn digest_of(visits: [Visit]) -> Text {
  text = visits.map(visit => describe(visit.slug(), visit.puzzle())).join("\n\n")
  codec.hex(sha256.sha256(text)[..8])
}

test "each series' samples are the puzzles that were published" {
  set_time_limit(120s)
  chosen = each(Series.all)
  expect digest_of(samples_of(chosen)) == digests(chosen).0
}

test "a visit's address shows its puzzle, whatever has been saved" with test_tabs {
  set_time_limit(120s)
  chosen = each(Series.all)
  tab = open_tab("/")
  for number in [1, 999, 1] {
    visit = Visit { series: chosen, number }
    tab.visit("/?visit={visit.slug()}")
    expect_shown(tab, visit.puzzle())
    tab.press("s")
  }
}

fn expect_shown(tab: BrowserTab, puzzle: Puzzle) {
  for spot, house in puzzle.solution.town.houses {
    expect tab.has_text(css("#spot-{spot} .cottage"), house.name)
    expect tab.count(css("#spot-{spot} .surplus [data-crop={house.surplus.name}]")) == 3
    expect tab.count(css("#spot-{spot} .wish")) == house.wishes.size
    for i, wish in house.wishes {
      shown = css("#spot-{spot} .wish:nth-of-type({i + 1}) .vegetable")
      expect tab.attribute(shown, "data-crop") == wish.name
    }
  }

  expect tab.count(css(".spot")) == puzzle.places.size
  for spot, place in puzzle.places { expect place_of(tab, "#spot-{spot}") == place }

  expect tab.count(css(".footpath")) == puzzle.solution.town.paths.size
  for path in puzzle.solution.town.paths {
    (from, to) = (svg_points([puzzle.places[path.low]]), svg_points([puzzle.places[path.high]]))
    expect tab.count(css(".footpath[points^='{from} '][points$=' {to}']")) == 1
  }
}
