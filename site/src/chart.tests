import ./puzzles/august { puzzle_for }
import ./rules/referee { routes_in }

test "on every day, a press on a spot finds it, and every yard is within the map" {
  chart = Chart(puzzle_for(each(1..=31)), is_upright: each(false, true))
  for spot, place in chart.places {
    expect chart.spot_at(place) == spot
    expect place.x.abs() + yard_radius < chart.width / 2.0
    expect place.y.abs() + yard_radius < chart.height / 2.0
  }
}

test "on every day, no arrow is drawn over a yard or a crossing that isn't on its route" {
  puzzle = puzzle_for(each(1..=31))
  chart = Chart(puzzle)
  for route in routes_in(puzzle.solution.town) {
    touched = chart.route_line(route.arrow.stops).filter_map(point => chart.spot_at(point))
    expect touched.all(spot => route.arrow.stops.has(spot))
  }
}

test "on every day, a press on an arrow is on that arrow and no other" {
  puzzle = puzzle_for(each(1..=31))
  (chart, arrows) = (Chart(puzzle), puzzle.solution.arrows)
  for arrow in arrows {
    line = chart.route_line(arrow.stops)
    for percent in 0..=100 {
      press = point.along(line, F64(percent) / 100.0)
      if chart.spot_at(press) is not none { continue }
      expect arrows.filter(other => chart.is_on_route(press, other.stops)) == [arrow]
    }
  }
}

test "on every day, an arrow can be tapped all along its line, except where another overlaps it" {
  puzzle = puzzle_for(each(1..=31))
  (chart, arrows) = (Chart(puzzle, is_upright: each(false, true)), puzzle.solution.arrows)
  lines = arrows.map(arrow => {
    line = chart.route_line(arrow.stops)
    List.filled_by(101, percent => point.along(line, F64(percent) / 100.0))
  })

  for i, line in lines {
    for tap in line {
      found = chart.arrow_at(tap, arrows)
      if chart.places[..chart.house_count].any(house => house.distance(tap) <= yard_radius) {
        expect found is none
      } else if found != arrows[i] {
        // An arrow is drawn 16 wide.
        expect found is some(other)
          and arrows.find(other) is some(j)
          and lines[j].any(step => step.distance(tap) <= 8.0)
      }
    }
  }
}
