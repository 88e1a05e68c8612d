// A place on the map, in the drawing's own units.
pub data Point { x: F64, y: F64 }

pub fn Point.new(x: F64, y: F64) -> Point { Point { x, y } }

pub fn Point.plus(self, other: Point) -> Point { Point(@x + other.x, @y + other.y) }

pub fn Point.distance(self, other: Point) -> F64 {
  (across, down) = (other.x - @x, other.y - @y)
  (across * across + down * down).sqrt()
}

// The point that's this share of the way to `other`.
pub fn Point.toward(self, other: Point, share: F64) -> Point {
  Point(@x + (other.x - @x) * share, @y + (other.y - @y) * share)
}

// A line as an SVG polyline's `points`.
pub fn svg_points(line: [Point]) -> Text {
  line.map(point => "{point.x.to_fixed(1)},{point.y.to_fixed(1)}").join(" ")
}

// An SVG transform for a drawing that points right, to put it at the end of a line, facing onward.
pub fn at_end_of(line: [Point]) -> Text {
  (before, end) = (line[line.size - 2], line[line.size - 1])
  degrees = (end.y - before.y).atan2(end.x - before.x).to_degrees()
  "translate({svg_points([end])}) rotate({degrees.to_fixed(0)})"
}

// The point that's this share of the way along a line, by distance.
pub fn along(line: [Point], share: F64) -> Point {
  lengths = List.filled_by(line.size - 1, i => line[i].distance(line[i + 1]))
  var remaining = share * lengths.sum()
  for i, length in lengths {
    if remaining < length { return line[i].toward(line[i + 1], remaining / length) }
    remaining -= length
  }

  line[line.size - 1]
}

// The line, ending `gap` short of where it did. It mustn't pass that near its own end earlier on.
pub fn shortened(line: [Point], gap: F64) -> List<Point> {
  end = line[line.size - 1]
  kept = line.filter(point => point.distance(end) > gap)
  last = kept.last() else return []
  kept + [end.toward(last, gap / end.distance(last))]
}
