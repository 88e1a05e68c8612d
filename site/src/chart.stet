// Where a puzzle's spots and paths are drawn.
import ./point { Point }
import ./puzzles/puzzle { Puzzle }
import ./rules/arrow { Arrow }
import ./rules/town { Footpath, Spot }

pub const yard_radius = 84.0
pub const crossing_radius = 38.0

// A crossing is small for a finger, so a press this near its middle counts too.
const least_target = 52.0

// A press this near the middle of a path is on it.
const path_reach = 30.0

// The room between the outermost spots and the edge of the map.
const margin = 104.0

// A curve is drawn as this many straight pieces.
const curve_pieces = 8

// A quadratic Bézier curve.
type Curve { from: Point, pull: Point, to: Point }

fn Curve.at(self, share: F64) -> Point {
  @from.toward(@pull, share).toward(@pull.toward(@to, share), share)
}

fn Curve.points(self, start: F64 = 0.0, end: F64 = 1.0) -> List<Point> {
  List.filled_by(curve_pieces + 1, i => @at(start + (end - start) * F64(i) / F64(curve_pieces)))
}

// The middle of the map is at 0, 0.
pub data Chart { places: List<Point>, house_count: Size, width: F64, height: F64 }

// A puzzle is wider than it's tall, so on an upright screen its rows become columns.
pub fn Chart.new(puzzle: Puzzle, is_upright: Bool = false) -> Chart {
  places = puzzle.places.map(place => if is_upright { Point(place.y, place.x) } else { place })
  Chart {
    house_count: puzzle.solution.town.houses.size,
    width: span(places.map(place => place.x)),
    height: span(places.map(place => place.y)),
    places,
  }
}

fn span(offsets: [F64]) -> F64 {
  2.0 * ((offsets.map(it => it.abs()).max() else 0.0) + margin)
}

pub fn Chart.path_line(self, path: Footpath) -> List<Point> { @curve(path.low, path.high).points() }

// Each path bows a little to one side, by an amount that's the same from either end.
fn Chart.curve(self, from: Spot, to: Spot) -> Curve {
  path = Footpath(from, to)
  (low, high) = (@places[path.low], @places[path.high])
  bow = F64((path.low * 7 + path.high * 3) % 5 - 2) * 0.05
  middle = low.toward(high, 0.5)
  pull = Point(middle.x - (high.y - low.y) * bow, middle.y + (high.x - low.x) * bow)
  Curve { from: @places[from], pull, to: @places[to] }
}

// The line from the edge of the first spot to the edge of the last. It takes each crossing in a
// smooth turn, so that two arrows that meet there can be told apart.
pub fn Chart.route_line(self, stops: [Spot]) -> List<Point> {
  var line = List<Point>()
  for i in 1..stops.size {
    leg = @leg(stops[i - 1], stops[i])
    if line.last() is some(entry) {
      line.append(Curve { from: entry, pull: @places[stops[i - 1]], to: leg[0] }.points())
    }

    line.append(leg)
  }

  line
}

// The part of a path that lies outside the spots at its ends.
fn Chart.leg(self, from: Spot, to: Spot) -> List<Point> {
  length = @places[from].distance(@places[to])
  @curve(from, to).points(start: @radius(from) / length, end: 1.0 - @radius(to) / length)
}

fn Chart.radius(self, spot: Spot) -> F64 {
  if spot < @house_count { yard_radius } else { crossing_radius }
}

pub fn Chart.spot_at(self, point: Point) -> Spot? {
  for spot, place in @places {
    if place.distance(point) <= max(@radius(spot), least_target) { return spot }
  }

  none
}

// Where a pixel is on the map, when that's centered in a box and as large as will fit.
pub fn Chart.point_under(self, pixel: Point, box_width: F64, box_height: F64) -> Point {
  scale = max(@width / box_width, @height / box_height)
  Point((pixel.x - box_width / 2.0) * scale, (pixel.y - box_height / 2.0) * scale)
}

// Arrows may meet at a crossing, so this takes the nearest. A yard is always its house's.
pub fn Chart.arrow_at(self, point: Point, arrows: [Arrow]) -> Arrow? {
  if @spot_at(point) is some(spot) and spot < @house_count { return none }
  near = arrows.filter(arrow => @is_on_route(point, arrow.stops))
  near.min_by(arrow => @distance_to_route(point, arrow.stops))
}

fn Chart.is_on_route(self, point: Point, stops: [Spot]) -> Bool {
  @distance_to_route(point, stops) <= path_reach
}

fn Chart.distance_to_route(self, point: Point, stops: [Spot]) -> F64 {
  @route_line(stops).map(step => step.distance(point)).min() else panic("a route has two ends")
}
