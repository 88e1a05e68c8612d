import random

test "the smallest map has its crossing in the middle" (seed: Int) {
  var rng = random.new(seed)
  layout = lay_out([2, 3, 2], 1, edit rng)
  expect layout.places.size == 7
  expect layout.places[6].distance(Point(0.0, 0.0)) < 15.0
}

test "lots have room, paths join only neighbors, and no spot is a dead end" (seed: Int) {
  var rng = random.new(seed)
  Layout { places, paths } = lay_out([5, 6, 5, 6], 7, edit rng)
  for spot, place in places {
    expect places.count(other => other.distance(place) < 225.0) == 1
    expect paths.count(path => path.low == spot or path.high == spot) >= 2
  }

  for path in paths { expect places[path.low].distance(places[path.high]) < 300.0 }
}
