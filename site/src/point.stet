// A place on the map, in the drawing's own units.
pub data Point { x: F64, y: F64 }

pub fn Point.new(x: F64, y: F64) -> Point { Point { x, y } }

pub fn Point.distance(self, other: Point) -> F64 { (other.x - @x).hypot(other.y - @y) }

// The point that's this share of the way to `other`.
pub fn Point.toward(self, other: Point, share: F64) -> Point {
  Point(@x + (other.x - @x) * share, @y + (other.y - @y) * share)
}

// A line as an SVG polyline's `points`.
pub fn svg_points(line: [Point]) -> Text {
  line.map(point => "{point.x.to_fixed(1)},{point.y.to_fixed(1)}").join(" ")
}
