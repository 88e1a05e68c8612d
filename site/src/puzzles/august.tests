import ../rules/referee { deduced_in, routes_in, wins_in }
import ../rules/sample { plan_of }
import ../rules/search { all_arrows, completion, open_gifts }
import ../rules/town { Spot, Town }

// This follows the arrows by hand, and shares no code with the rules.
test "every day's solution takes each house round a loop of wanted gifts" {
  solution = puzzle_for(each(1..=31)).solution
  (houses, routes) = (solution.town.houses, solution.arrows.map(arrow => arrow.stops))
  everyone = List.filled_by(houses.size, i => Size(i))
  expect routes.map(stops => stops[0]).sorted() == everyone
  expect routes.map(stops => stops[stops.size - 1]).sorted() == everyone

  var unused = solution.town.paths.map(path => (path.low, path.high))
  for stops in routes {
    expect houses[stops[stops.size - 1]].wishes.has(houses[stops[0]].surplus)
    for i in 1..stops.size {
      ends = (min(stops[i - 1], stops[i]), max(stops[i - 1], stops[i]))
      expect unused.has(ends)
      unused.retain(path => path != ends)
    }
  }
}

test "every day has just one answer to who gives to whom" {
  puzzle = puzzle_for(each(1..=31))
  for gift in open_gifts(puzzle.blank_plan()) {
    if puzzle.solution.arrow_from(gift.giver())?.receiver() == gift.receiver() { continue }
    expect completion(puzzle.blank_plan().adding([gift])) is none
  }
}

test "all the wins that the referee finds have the same houses give to the same houses" {
  solution = puzzle_for(each(1..=31)).solution
  planted = solution.arrows.map(gift => (gift.giver(), gift.receiver())).sorted()
  wins = wins_in(solution.town)
  expect not wins.is_empty()
  for win in wins { expect win.map(route => (route.from, route.to)) == planted }
}

test "on every day, the referee can tell who gives to whom without guessing" {
  solution = puzzle_for(each(1..=31)).solution
  expect Set.of(deduced_in(solution.town).map(route => (route.from, route.to)))
    == Set.of(solution.arrows.map(gift => (gift.giver(), gift.receiver())))
}

test "the search knows the same routes as the referee, on every day's map" {
  town = puzzle_for(each(1..=31)).solution.town
  expect all_arrows(town).map(arrow => arrow.stops).sorted()
    == routes_in(town).map(route => route.arrow.stops).sorted()
}

fn reachable_count(town: Town) -> Int {
  var reached = Set<Spot>.of([0])
  for _ in town.paths {
    for path in town.paths {
      if reached.has(path.low) { reached.add(path.high) }
      if reached.has(path.high) { reached.add(path.low) }
    }
  }

  reached.size
}

pub fn expect_sensible(puzzle: Puzzle) {
  expect reachable_count(puzzle.solution.town) == puzzle.places.size
  for house in puzzle.solution.town.houses {
    expect 1 <= house.wishes.size <= 3 and Set.of(house.wishes).size == house.wishes.size
    expect not house.wishes.has(house.surplus)
  }
}

test "every day's map is in one piece, and its wish lists are short and make sense" {
  expect_sensible(puzzle_for(each(1..=31)))
}

test "a plan that leaves somebody out can't be a puzzle's solution" {
  expect Puzzle.checked(plan_of("042 23 30"), []) is none
  expect Puzzle.checked(plan_of("01 12 23 30"), []) is not none
}

test "every day's shortest answer has two arrows that meet at a crossing" {
  blank = puzzle_for(each(1..=31)).blank_plan()
  crossings = (completion(blank) else []).flat_map(gift => gift.stops[1..gift.stops.size - 1])
  expect Set.of(crossings).size < crossings.size
}

test "the wish that the solution meets is about as often in one place on its list as another" {
  // For each house in the month, how long its list is and where that wish is on it.
  var met = List<(Size, Size?)>()
  for day in 1..=31 {
    solution = puzzle_for(day).solution
    for gift in solution.arrows {
      wishes = solution.town.houses[gift.receiver()].wishes
      met.push((wishes.size, wishes.find(gift.crop(solution.town))))
    }
  }

  for length in 2..=3 {
    fair_share = met.count(it => it.0 == length) / length
    for place in 0..length {
      count = met.count(it => it.0 == length and it.1 == place)
      expect (count - fair_share).abs() < fair_share / 3
    }
  }
}
