// Where a puzzle's spots and paths are drawn.
import ./point { Point }
import ./puzzles/puzzle { Puzzle }
import ./rules/town { Footpath, Spot }

pub const yard_radius = 84.0
pub const crossing_radius = 38.0

// The room between the outermost spots and the edge of the map.
const margin = 104.0

// A curve is drawn as this many straight pieces.
const curve_pieces = 8

// A quadratic Bézier curve.
type Curve { from: Point, pull: Point, to: Point }

fn Curve.at(self, share: F64) -> Point {
  @from.toward(@pull, share).toward(@pull.toward(@to, share), share)
}

fn Curve.points(self, start: F64 = 0.0, end: F64 = 1.0) -> List<Point> {
  List.filled_by(curve_pieces + 1, i => @at(start + (end - start) * F64(i) / F64(curve_pieces)))
}

// The middle of the map is at 0, 0.
pub data Chart { places: List<Point>, house_count: Size, width: F64, height: F64 }

// A puzzle is wider than it's tall, so on an upright screen its rows become columns.
pub fn Chart.new(puzzle: Puzzle, is_upright: Bool = false) -> Chart {
  places = puzzle.places.map(place => if is_upright { Point(place.y, place.x) } else { place })
  Chart {
    house_count: puzzle.solution.town.houses.size,
    width: span(places.map(place => place.x)),
    height: span(places.map(place => place.y)),
    places,
  }
}

fn span(offsets: [F64]) -> F64 {
  2.0 * ((offsets.map(it => it.abs()).max() else 0.0) + margin)
}

pub fn Chart.path_line(self, path: Footpath) -> List<Point> { @curve(path.low, path.high).points() }

// Each path bows a little to one side, by an amount that's the same from either end.
fn Chart.curve(self, from: Spot, to: Spot) -> Curve {
  path = Footpath(from, to)
  (low, high) = (@places[path.low], @places[path.high])
  bow = F64((path.low * 7 + path.high * 3) % 5 - 2) * 0.05
  middle = low.toward(high, 0.5)
  pull = Point(middle.x - (high.y - low.y) * bow, middle.y + (high.x - low.x) * bow)
  Curve { from: @places[from], pull, to: @places[to] }
}
