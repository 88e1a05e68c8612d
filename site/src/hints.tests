import random
import test_tabs { BrowserTab, css, open_tab, role }
import ./player { click_spots, drag, drawn, type_initials }
import ./puzzles/august { puzzle_for }
import ./puzzles/puzzle { Puzzle }
import ./puzzles/series { Series, samples_of }
import ./rules/referee { Route, routes_in, wins_in }
import ./rules/sample { arrows, plan_of }
import ./rules/search { all_arrows }
import ./rules/stroke { Stroke }
import ./rules/trade { left_out }

fn words_for(plan: Str) -> Text? { hint_for(plan_of(plan), plan_of("01 12 23 30"))?.words }

expect words_for("12 23 30") == "Only Ben can still take Ada's tomatoes."
expect words_for("23 30") == "Only Cy can still take Ben's corn."
expect words_for("12 03") == "Dot doesn't want Ada's tomatoes."
expect words_for("23 042") == "If Cy gets Ada's tomatoes, somebody will be left out."
expect words_for("041 12 23 30") is none

test "a gift with two takers is still forced if its receiver has no other hope" {
  plan = plan_of("")
  expect why_forced(arrows("01")[0], open_gifts(plan), plan)
    == "All that Ben can still hope for is Ada's tomatoes."
}

test "a hint finds the route that's in the way, and passes over one that's harmless" {
  puzzle = puzzle_for(1)
  plan = puzzle.blank_plan().adding(arrows("31 260"))
  expect hint_for(plan, puzzle.solution)?.words
    == "Cy's arrow goes to the right house, but try another route."

  swap = puzzle_for(2)
  expect hint_for(swap.blank_plan().adding(arrows("02 465")), swap.solution)?.arrow
    == arrows("465")[0]
}

test "a hint passes over a harmless route when two others are in the way" {
  swap = puzzle_for(2)
  expect hint_for(swap.blank_plan().adding(arrows("260 465 361")), swap.solution)?.words
    == "Dot's arrow goes to the right house, but try another route."
}

// It draws as a player does, by choosing just the two houses while their route is lit.
fn follow(hint: Hint, edit plan: Plan) {
  match hint.advice {
    :draw => {
      stroke = Stroke(hint.arrow.giver()).choosing(hint.arrow.receiver(), plan, lit: hint.arrow)
      plan = plan.adding(stroke?.gifts else [])
      expect plan.arrows.has(hint.arrow)
    }
    :erase => plan.erase(hint.arrow.giver())
  }
}

test "following the hints wins any day, from any scribble" {
  puzzle = puzzle_for(each(1..=31))
  var rng = random.new(each(0..5))
  var plan = puzzle.blank_plan()
  plan = plan.adding(rng.sample(all_arrows(plan.town), 5) + rng.sample(open_gifts(plan), 20))
  for _ in 0..2 * plan.town.houses.size {
    hint = hint_for(plan, puzzle.solution) else break
    follow(hint, edit plan)
  }

  expect left_out(plan).is_empty()
}

// It chooses each hint's two houses as if the hint had gone from the map, so they're joined by the
// usual rule.
pub fn expect_win_with_no_route_lit(puzzle: Puzzle) {
  var plan = puzzle.blank_plan()
  for _ in 0..2 * plan.town.houses.size {
    hint = hint_for(plan, puzzle.solution) else break
    expect hint.advice == :draw
    gifts = Stroke(hint.arrow.giver()).choosing(hint.arrow.receiver(), plan)?.gifts else []
    expect plan.adding(gifts).arrows == plan.arrows + gifts
    plan = plan.adding(gifts)
  }

  expect left_out(plan).is_empty()
}

test "with no route lit, choosing each hint's two houses wins any day, and never costs an arrow" {
  expect_win_with_no_route_lit(puzzle_for(each(1..=31)))
}

test "with no route lit, choosing each hint's two houses wins a visit too" {
  set_time_limit(120s)
  for visit in samples_of(each(Series.all)) { expect_win_with_no_route_lit(visit.puzzle()) }
}

fn can_finish(drawn_routes: [Route], wins: [List<Route>]) -> Bool {
  wins.any(win => drawn_routes.all(route => win.has(route)))
}

// Holds a hint's words to what the referee knows. `routes` and `wins` are all that the town has.
fn expect_true(hint: Hint, plan: Plan, routes: [Route], wins: [List<Route>]) {
  mine = routes.filter(it => plan.arrows.has(it.arrow))
  free = routes.filter(it => it.is_wanted and mine.all(other => other.can_go_with(it)))
  route = routes.first_where(it => it.arrow == hint.arrow) else panic("the arrow isn't on the map")
  (giver, receiver) = (plan.town.houses[route.from].name, plan.town.houses[route.to].name)
  basket = "{giver}'s {plan.town.houses[route.from].surplus.label}"

  if hint.advice == :draw {
    expect not mine.has(route) and can_finish(mine + [route], wins)
    if hint.words == "Only {receiver} can still take {basket}." {
      expect not free.any(it => it.from == route.from and it.to != route.to)
    } else if hint.words == "All that {receiver} can still hope for is {basket}." {
      expect not free.any(it => it.to == route.to and it.from != route.from)
    } else {
      expect hint.words == "Take {basket} to {receiver}."
    }

    return
  }

  expect mine.has(route) and not can_finish(mine, wins)
  if hint.words == "{receiver} doesn't want {basket}." {
    expect not route.is_wanted
  } else if hint.words == "If {receiver} gets {basket}, somebody will be left out." {
    expect route.is_wanted and not wins.any(win => win[route.from].to == route.to)
  } else {
    expect hint.words == "{giver}'s arrow goes to the right house, but try another route."
    expect wins.any(win => win[route.from].to == route.to and win[route.from] != route)

    // It's in the way: some of the other arrows could be part of a win, but not along with it.
    expect wins.any(win => not can_finish(mine.filter(it => win.has(it)) + [route], wins))
  }
}

// A hint names the plainest mistake first, so the subtler ones need scribbles that have no others.
pub type Scribble = anything | wanted_gifts | right_houses

pub fn expect_true_hints(puzzle: Puzzle, scribble: Scribble) {
  town = puzzle.solution.town
  (routes, wins) = (routes_in(town), wins_in(town))
  pool = match scribble {
    :anything => routes
    :wanted_gifts => routes.filter(route => route.is_wanted)
    :right_houses => routes.filter(route => wins[0][route.from].to == route.to)
  }

  for size in 0..=town.houses.size {
    var rng = random.new(size)
    var plan = puzzle.blank_plan().adding(rng.sample(pool, size).map(route => route.arrow))
    for _ in 0..=2 * town.houses.size {
      hint = hint_for(plan, puzzle.solution) else break
      expect_true(hint, plan, routes, wins)
      follow(hint, edit plan)
    }

    expect hint_for(plan, puzzle.solution) is none
    expect wins.any(win => win.all(route => plan.arrows.has(route.arrow)))
  }
}

test "every hint is true, all the way from a scribble to a win" {
  set_time_limit(120s)
  expect_true_hints(puzzle_for(each(1..=31)), each(Scribble.all))
}

test "a visit's hints are true too, and lead to a win" {
  set_time_limit(120s)
  puzzle = each(samples_of(each(Series.all))).puzzle()
  for scribble in Scribble.all { expect_true_hints(puzzle, scribble) }
}

test "a hint marks the map until the next move" with test_tabs {
  tab = open_tab("/")
  type_initials(tab, "ae ec ca fd db")
  tab.click("Hint")
  expect tab.texts(role(:status)) == ["Only Fay can still take Ben's corn."]
  expect tab.attribute(css(".hint.draw"), "data-stops") == "1-6-5"
  expect drawn(tab) == "0-6-4 2-0 3-1 4-2 5-3"

  type_initials(tab, "ba")
  expect tab.count(css(".hint")) == 0
  tab.press("?")
  expect tab.attribute(css(".hint.erase"), "data-stops") == "1-0"
}

// Asks for a hint, and returns the stops of the route that it lights.
fn ask_for_hint(tab: BrowserTab) -> List<Int> {
  tab.press("?")
  stops = tab.attribute(css(".hint.draw"), "data-stops") else panic("there's nothing to draw")
  stops.split('-').list().filter_map(stop => stop.to_int())
}

fn follow_by_typing(tab: BrowserTab, count: Int) {
  for _ in 0..count {
    stops = ask_for_hint(tab)
    for house in [stops[0], stops[stops.size - 1]] {
      tab.press("abcdefghijklmnop"[house..house + 1])
    }
  }
}

// The next hint lights another route from Ada to Fay than the usual rule takes.
fn before_the_twelfth_hint() -> BrowserTab {
  tab = open_tab("/?day=28")
  type_initials(tab, "eh")
  follow_by_typing(tab, 11)
  tab
}

const lit_route = "0-20-5"
const usual_route = "0-18-5"

fn adas_route(tab: BrowserTab) -> Text? { tab.attribute(css("#gift-0"), "data-stops") }

test "typing or tapping a hint's two houses draws the route that it lit" with test_tabs {
  tab = before_the_twelfth_hint()
  tab.click("Hint")
  expect tab.texts(role(:status)) == ["Only Fay can still take Ada's tomatoes."]
  expect tab.attribute(css(".hint"), "data-stops") == lit_route
  if each(true, false) { type_initials(tab, "af") } else { click_spots(tab, [0, 5]) }
  expect adas_route(tab) == lit_route
  follow_by_typing(tab, 3)
  expect tab.texts(css(".tally b")) == ["16/16"]
}

test "a hint's route stays lit when a basket is picked up and put down" with test_tabs {
  tab = before_the_twelfth_hint()
  type_initials(tab, "? a")
  tab.press("escape")
  expect tab.attribute(css(".hint.draw"), "data-stops") == lit_route
  expect tab.texts(role(:status)) == ["Only Fay can still take Ada's tomatoes."]
  type_initials(tab, "af")
  expect adas_route(tab) == lit_route
}

test "a route that's lit to be erased isn't the one that its two houses draw" with test_tabs {
  tab = open_tab("/?day=1")
  drag(tab, [3, 1])
  drag(tab, [2, 6, 0])
  tab.click("Hint")
  expect tab.texts(role(:status)) == ["Cy's arrow goes to the right house, but try another route."]
  expect tab.attribute(css(".hint.erase"), "data-stops") == "2-6-0"
  type_initials(tab, "ca")
  expect drawn(tab) == "2-0 3-1"
}

test "with no hint showing, the same houses are joined by the usual rule" with test_tabs {
  tab = before_the_twelfth_hint()
  if each(true, false) {
    tab.reload()
  } else {
    type_initials(tab, "? af")
    tab.click("Undo")
  }

  type_initials(tab, "af")
  expect adas_route(tab) == usual_route
}

test "a drag, or choosing crossings, takes the player's own route after a hint" with test_tabs {
  tab = before_the_twelfth_hint()
  tab.click("Hint")
  if each(true, false) { drag(tab, [0, 18, 5]) } else { click_spots(tab, [0, 18, 5]) }
  expect adas_route(tab) == usual_route
}

test "there's no hint while the baskets are out, or once everyone's in a loop" with test_tabs {
  tab = open_tab("/")
  type_initials(tab, "ae ec ca bf fd s ?")
  expect tab.count(css(".hint")) == 0
  tab.press("ctrl+z")
  type_initials(tab, "fd db")
  tab.reload()
  tab.click("Hint")
  expect tab.count(css(".hint")) == 0
  expect tab.texts(role(:status)) == ["Everyone's in a loop. Send the baskets!"]
}
