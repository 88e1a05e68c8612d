// People share a day's address, and their saved arrows are numbers of that day's spots. So
// published.txt records the 31 neighborhoods as they were first published. If a test here fails,
// the generator has changed them, and it's the generator that has to be mended.
import test_tabs { css, open_tab }
import ../player { place_of }
import ../point { svg_points }
import ./august { Day, puzzle_for }
import ./puzzle { Puzzle }

const record: Str = embed "published.txt"

fn published(day: Day) -> Text { record.trim().split_text("\n\n")[day - 1] }

fn describe(day: Day, puzzle: Puzzle) -> Text {
  town = puzzle.solution.town
  houses = town.houses.map(house => {
    "{house.name} {house.surplus.name} for {house.wishes.map(wish => wish.name).join("/")}"
  })

  """
    August {day}
    houses: {houses.join(", ")}
    paths: {town.paths.map(path => "{path.low}-{path.high}").join(" ")}
    places: {puzzle.places.map(place => "{place.x},{place.y}").join(" ")}
    """
}

test "every day's puzzle is the one that was published" {
  day = each(1..=31)
  expect describe(day, puzzle_for(day)) == published(day)
}

// A page runs the generator as JavaScript, which the other tests don't.
test "every day's address shows the puzzle that was published" with test_tabs {
  set_time_limit(120s)
  day = each(1..=31)
  puzzle = puzzle_for(day)
  expect describe(day, puzzle) == published(day)

  tab = open_tab("/?day={day}")
  for spot, house in puzzle.solution.town.houses {
    expect tab.has_text(css("#spot-{spot} .cottage"), house.name)
    expect tab.count(css("#spot-{spot} .surplus [data-crop={house.surplus.name}]")) == 3
    expect tab.count(css("#spot-{spot} .wish")) == house.wishes.size
    for i, wish in house.wishes {
      shown = css("#spot-{spot} .wish:nth-of-type({i + 1}) .vegetable")
      expect tab.attribute(shown, "data-crop") == wish.name
    }
  }

  expect tab.count(css(".spot")) == puzzle.places.size
  for spot, place in puzzle.places { expect place_of(tab, "#spot-{spot}") == place }

  expect tab.count(css(".footpath")) == puzzle.solution.town.paths.size
  for path in puzzle.solution.town.paths {
    (from, to) = (svg_points([puzzle.places[path.low]]), svg_points([puzzle.places[path.high]]))
    expect tab.count(css(".footpath[points^='{from} '][points$=' {to}']")) == 1
  }
}
