// A slow, plain reading of the spec, for tests to compare with. It shares only types with the code.
import ./arrow { Arrow }
import ./sample { arrows, square }
import ./town { Spot, Town }

// `paths` has a bit for each of the town's paths that the arrow runs along.
pub data Route { arrow: Arrow, from: Spot, to: Spot, paths: u64, is_wanted: Bool }

pub fn Route.can_go_with(self, other: Route) -> Bool {
  @from != other.from and @to != other.to and @paths & other.paths == 0
}

// Every way from one house to another.
pub fn routes_in(town: Town) -> List<Route> {
  var routes = List<Route>()
  for house in 0..town.houses.size { routes += routes_after([house], 0, town) }
  routes
}

fn routes_after(walked: [Spot], used: u64, town: Town) -> List<Route> {
  (from, here) = (walked[0], walked[walked.size - 1])
  var routes = List<Route>()
  for number, path in town.paths {
    if path.low != here and path.high != here { continue }
    to: Spot = path.low + path.high - here
    if walked.has(to) { continue }
    (stops, paths) = (walked + [to], used | (u64(1) << number))
    if town.houses.get(to) is some(receiver) {
      is_wanted = receiver.wishes.has(town.houses[from].surplus)
      routes.push(Route { arrow: Arrow { stops }, from, to, paths, is_wanted })
    } else {
      routes += routes_after(stops, paths, town)
    }
  }

  routes
}

// Every plan that leaves nobody out, each with its routes in their givers' order.
pub fn wins_in(town: Town) -> List<List<Route>> {
  wins_from(0, routes_in(town).filter(route => route.is_wanted), town.houses.size)
}

fn wins_from(house: Int, free: [Route], house_count: Int) -> List<List<Route>> {
  if house == house_count { return [[]] }
  if any later in house..house_count { not free.any(route => route.from == later) } { return [] }
  free.filter(route => route.from == house).flat_map(route => {
    still_free = free.filter(other => other.can_go_with(route))
    wins_from(house + 1, still_free, house_count).map(rest => [route] + rest)
  })
}

// The wanted routes that are left after crossing out, again and again, each one that would leave
// some house with no way to give or no way to receive.
pub fn deduced_in(town: Town) -> List<Route> {
  var routes = routes_in(town).filter(route => route.is_wanted)
  loop {
    kept = routes.filter(route => {
      rest = routes.filter(other => other == route or other.can_go_with(route))
      every house in 0..town.houses.size {
        rest.any(other => other.from == house) and rest.any(other => other.to == house)
      }
    })

    if kept == routes { return kept }
    routes = kept
  }
}

// The pairs of giver and receiver that only-choice steps settle.
pub fn only_choices_in(town: Town) -> Set<(Spot, Spot)> {
  var routes = routes_in(town).filter(route => route.is_wanted)
  loop {
    settled = routes.filter(route => {
      routes.all(other => other.from != route.from or other.to == route.to)
        or routes.all(other => other.to != route.to or other.from == route.from)
    })

    pairs = Set.of(settled.map(route => (route.from, route.to)))
    kept = routes.filter(route => {
      pairs.all(pair => {
        pair == (route.from, route.to)
          or settled.any(way => (way.from, way.to) == pair and way.can_go_with(route))
      })
    })

    if kept == routes { return pairs }
    routes = kept
  }
}

// The loop has to go round the square, and no two sides that touch can both go by the crossing.
test "the referee finds the square's seven wins" {
  wins = wins_in(square()).map(win => win.map(route => route.arrow))
  expected = [
    "01 12 23 30", "01 12 23 340", "01 12 243 30", "01 142 23 30", "01 142 23 340", "041 12 23 30",
    "041 12 243 30",
  ]
  expect wins == expected.map(win => arrows(win))
}
