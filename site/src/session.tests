// Plays random sessions on the page and on a plain model, and compares them after each move.
import random
import test_tabs { BrowserTab, css, open_tab, wait }
import ./player { drawn, houses_showing, load_file, open_day, save_file, title_of }
import ./puzzles/august { puzzle_for }
import ./rules/referee { Route, routes_in, wins_in }

// Both of the days that are played have this many.
const house_count = 6

type House = Size where it < house_count

// Random arrows seldom close a loop, so `close_loop` draws the winning one through a house.
type Move =
  | draw(u8)
  | close_loop(House)
  | erase(House)
  | clear
  | undo
  | redo
  | send
  | reload
  | switch_day
  | save
  | load

// What the page should know about one day. No move ever takes anything from `outcomes`.
data Model {
  day: Int,
  all_routes: List<Route>,
  win: List<Route>,
  plan: List<Route> = [],
  earlier: List<List<Route>> = [],
  undone: List<List<Route>> = [],
  outcomes: List<Int> = [],
}

// A file that was saved, with each day's plan and the day that was open.
data Saved { text: Text, plans: List<List<Route>>, today: Int }

// `today` is the open day's place in `models`, and `file` is the last that was saved.
data Session { models: List<Model>, today: Int, file: Saved }

fn Saved.new(tab: BrowserTab, models: [Model], today: Int) -> Saved {
  Saved { text: save_file(tab), plans: models.map(model => model.plan), today }
}

fn Model.new(day: Int) -> Model {
  town = puzzle_for(day).solution.town
  Model { day, all_routes: routes_in(town), win: wins_in(town)[0] }
}

fn Model.change_to(edit self, take plan: List<Route>) {
  plan.sort_by(route => route.from)
  if plan == @plan { return }
  @earlier.push(replace(edit @plan, plan))
  @undone.clear()
}

fn Model.forget_history(edit self) {
  @earlier.clear()
  @undone.clear()
}

fn Model.is_in_loop(self, house: Int) -> Bool {
  var here = house
  for _ in 0..house_count {
    gift = @plan.first_where(route => route.from == here and route.is_wanted) else return false
    here = gift.to
    if here == house { return true }
  }

  false
}

fn Model.left_out(self) -> List<Int> {
  List.filled_by(house_count, i => Int(i)).filter(house => not @is_in_loop(house))
}

// With no crossing chosen, it's the route that pushes the fewest arrows aside, and then the
// shortest.
fn Model.route_taken(self, chosen: Route) -> Route {
  if chosen.arrow.stops.size > 2 { return chosen }
  others = @plan.filter(it => it.from != chosen.from and it.to != chosen.to)
  ways = @all_routes.filter(it => it.from == chosen.from and it.to == chosen.to)
  ways.sorted_by(way => (others.count(it => not it.can_go_with(way)), way.arrow.stops.size))[0]
}

fn draw(chosen: Route, tab: BrowserTab, edit model: Model) {
  for stop in chosen.arrow.stops { tab.press_in(css("#spot-{stop}"), "enter") }
  route = model.route_taken(chosen)
  model.change_to(model.plan.filter(other => other.can_go_with(route)) + [route])
}

fn play(move: Move, tab: BrowserTab, edit session: Session) {
  edit model = session.models[session.today]
  match move {
    :draw(pick) => draw(copy model.all_routes[pick % model.all_routes.size], tab, edit model)
    :close_loop(house) => {
      var here: Size = house
      loop {
        route = copy model.win[here]
        draw(route, tab, edit model)
        here = route.to
        if here == house { break }
      }
    }
    :erase(house) => {
      tab.press_in(css("#spot-{house}"), "backspace")
      model.change_to(model.plan.filter(route => route.from != house))
    }
    :clear => if not model.plan.is_empty() {
      tab.click("Clear")
      model.change_to([])
    }
    :undo => {
      tab.press("ctrl+z")
      if model.earlier.pop() is some(plan) { model.undone.push(replace(edit model.plan, plan)) }
    }
    :redo => {
      tab.press("ctrl+shift+z")
      if model.undone.pop() is some(plan) { model.earlier.push(replace(edit model.plan, plan)) }
    }
    :send => {
      tab.click("Send the baskets")
      wait(5s)
      expect houses_showing(tab, ".pile") == model.left_out()
      tab.click("Back to the plan")
      model.outcomes.push(model.left_out().size)
    }
    :reload => {
      tab.reload()
      model.forget_history()
    }
    :switch_day => {
      expect title_of(tab) == "August {model.day}"
      open_day(tab, 3 - model.day)
      model.forget_history()
      session.today = 1 - session.today
    }
    :save => session.file = Saved(tab, session.models, session.today)
    :load => {
      load_file(tab, session.file.text)
      session.today = session.file.today
      for day, plan in session.file.plans {
        session.models[day].plan = plan
        session.models[day].forget_history()
      }
    }
  }
}

fn expect_same_board(tab: BrowserTab, model: Model) {
  arrows = model.plan.map(route => route.arrow.stops.map(stop => "{stop}").join("-"))
  expect drawn(tab) == arrows.join(" ")
  expect tab.texts(css(".tally b")) == ["{house_count - model.left_out().size}/{house_count}"]
  expect tab.is_disabled("Undo") == model.earlier.is_empty()
  expect tab.is_disabled("Redo") == model.undone.is_empty()
}

fn expect_same_calendar(tab: BrowserTab, models: [Model]) {
  expect tab.is_visible("{models.count(model => model.outcomes.has(0))} of 31 ribbons")
  for model in models {
    best = match model.outcomes.min() {
      none => "not sent yet"
      some(0) => "ribbon won"
      some(count) => "{count} left out"
    }

    expect tab.is_visible("August {model.day}, {best}")
  }
}

fn play_session(moves: [Move]) {
  tab = open_tab("/")
  tab.set_frame_rate(2)
  models: List<Model> = [Model(1), Model(2)]
  var session = Session { file: Saved(tab, models, 0), models, today: 0 }
  for move in moves {
    play(move, tab, edit session)
    expect_same_board(tab, session.models[session.today])
  }

  // Opening the page again finds it all as it was left, but with nothing to undo.
  tab.visit("/")
  edit model = session.models[session.today]
  model.forget_history()
  expect_same_board(tab, model)
  tab.click("August {model.day}")
  expect_same_calendar(tab, session.models)
}

// A session takes seconds, so these come from a few seeds and not from hundreds of generated
// inputs.
test "the page agrees with a plain model" with test_tabs {
  set_time_limit(120s)
  var rng = random.new(each(0..8)), moves = List<Move>()
  for _ in 0..3 {
    moves.extend(rng.bytes(4).map(pick => Move.draw(pick)))
    moves.extend([:close_loop(rng.below(house_count)), :erase(rng.below(house_count))])
    moves.extend([:clear, :undo, :redo, :send, :reload, :switch_day])
  }

  moves.extend([:save, :load, :load])
  rng.shuffle(edit moves)
  play_session(moves)
}

test "every kind of move is saved at once" with test_tabs {
  last = each(Move.draw(7), :erase(0), :clear, :undo, :redo, :send, :switch_day, :load)
  play_session([:close_loop(0), :send, :close_loop(1), :undo, last])
}
