import random
import ../puzzles/august { puzzle_for }
import ./referee { Route, routes_in }
import ./sample { arrows, plan_of, spots, square }
import ./town { Footpath }

// Drags over these spots, and passes by any that can't be reached.
fn drag(digits: Str, plan: Plan = plan_of("")) -> Stroke {
  route = spots(digits)
  var stroke = Stroke(route[0])
  for spot in route { stroke = stroke.reaching(spot, plan) else stroke }
  stroke
}

test "a stroke finishes an arrow at each house" {
  expect drag("0124") == Stroke { gifts: arrows("01 12"), trail: spots("24") }
}

test "a stroke finds its own way through a crossing" { expect drag("02").gifts == arrows("042") }

test "going back the way it came takes a stroke back" {
  expect drag("040") == Stroke(0)
  expect drag("0121") == drag("01")
  expect drag("0424") == drag("04")
  expect drag("020") == Stroke(0)
}

test "going back by another path is a swap" { expect drag("0410").gifts == arrows("041 10") }

test "a stroke stops once its loop is closed, and can't give to a house twice" {
  expect drag("012301").gifts == arrows("01 12 23 30")
  expect drag("01231").gifts == arrows("01 12 23")
}

test "a stroke goes round a path that's taken, unless it's led right along it" {
  var town = square()
  town.paths += [Footpath(0, 5), Footpath(5, 4)]
  plan = Plan(town).adding(arrows("140"))
  expect drag("02", plan: plan).gifts == arrows("0542")
  expect drag("042", plan: plan).gifts == arrows("042")
}

test "wherever it wanders, a plan keeps every arrow of a stroke" (moves: [u8; 60]) {
  puzzle = puzzle_for(8)
  var stroke = Stroke(0)
  for move in moves {
    stroke = stroke.reaching(move % puzzle.places.size, puzzle.solution) else stroke
    expect puzzle.blank_plan().adding(stroke.gifts).arrows == stroke.gifts
  }
}

test "on every day, a drag along any route draws just that arrow, whatever is drawn already" {
  plan = puzzle_for(each(1..=31)).solution
  for route in routes_in(plan.town) {
    var stroke = Stroke(route.from)
    for stop in route.arrow.stops { stroke = stroke.reaching(stop, plan) else stroke }
    expect stroke.gifts == [route.arrow]
  }
}

test "on every day, two houses are joined by a shortest route, unless they have none" {
  blank = puzzle_for(each(1..=31)).blank_plan()
  routes = routes_in(blank.town)
  for giver in blank.town.house_spots() {
    for receiver in blank.town.house_spots() {
      ways = routes.filter(it => it.from == giver and it.to == receiver).map(it => it.arrow)
      if Stroke(giver).reaching(receiver, blank)?.gifts is some([gift]) {
        expect ways.has(gift) and ways.all(way => way.stops.size >= gift.stops.size)
      } else {
        expect ways.is_empty()
      }
    }
  }
}

// How many arrows a route pushes aside, and then how long it is.
fn cost(route: Route, drawn: [Route]) -> (Int, Int) {
  others = drawn.filter(it => it.from != route.from and it.to != route.to)
  (others.count(it => it.paths & route.paths != 0), route.arrow.stops.size)
}

test "on every day, two chosen houses are joined by a route that costs least, whatever is drawn" {
  blank = puzzle_for(each(1..=31)).blank_plan()
  routes = routes_in(blank.town)
  for size in [0, 3, 8, 30] {
    var rng = random.new(size)
    plan = blank.adding(rng.sample(routes, size).map(route => route.arrow))
    drawn = routes.filter(route => plan.arrows.has(route.arrow))
    for giver in blank.town.house_spots() {
      for receiver in blank.town.house_spots() {
        ways = routes.filter(it => it.from == giver and it.to == receiver)
        gifts = Stroke(giver).choosing(receiver, plan)?.gifts else []
        chosen = ways.first_where(way => gifts == [way.arrow])
        expect gifts.is_empty() == ways.is_empty()
        expect chosen.map(way => cost(way, drawn)) == ways.map(way => cost(way, drawn)).min()
      }
    }
  }
}

test "on every day, a route that's chosen crossing by crossing is drawn, whatever is in its way" {
  plan = puzzle_for(each(1..=31)).solution
  for route in routes_in(plan.town).filter(it => it.arrow.stops.size > 2) {
    var stroke = Stroke(route.from)
    for stop in route.arrow.stops[1..] { stroke = stroke.choosing(stop, plan) else stroke }
    expect stroke.gifts == [route.arrow]
  }
}

test "on every day, a stroke's arrows form one chain, and a plan keeps them all" {
  puzzle = puzzle_for(each(1..=31))
  for start in puzzle.solution.town.house_spots() {
    var rng = random.new(start), stroke = Stroke(start)
    for _ in 0..100 {
      stroke = stroke.reaching(rng.below(puzzle.places.size), puzzle.solution) else stroke
      expect puzzle.blank_plan().adding(stroke.gifts).arrows == stroke.gifts
      expect [start] + stroke.gifts.map(gift => gift.receiver())
        == stroke.gifts.map(gift => gift.giver()) + [stroke.giver()]
    }
  }
}
