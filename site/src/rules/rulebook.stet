// The rules of the game, for claims to be stated in. These read only fields and call none of the
// program's functions, so that a slip in the code can't change what a claim means.
import ./arrow { Arrow }
import ./town { House, Town }

// It goes from one house to another along the town's paths, through nobody's yard, and to no spot
// twice.
pub spec fn keeps_to_the_paths(arrow: Arrow, town: Town) -> Bool {
  stops = arrow.stops
  (every i in 0..stops.size {
    (stops[i] < town.houses.size) == (i == 0 or i == stops.size - 1)
  })
    and (every i in 1..stops.size { are_joined(stops[i - 1], stops[i], town) })
    and stops.all_distinct(stop => stop)
}

pub spec fn are_joined(a: Int, b: Int, town: Town) -> Bool {
  any path in town.paths {
    (path.low == a and path.high == b) or (path.low == b and path.high == a)
  }
}

// Whether step `i` of one arrow and step `j` of another join the same two spots, either way round.
pub spec fn is_same_step(a: Arrow, i: Int, b: Arrow, j: Int) -> Bool {
  (a.stops.get(i - 1) == b.stops.get(j - 1) and a.stops.get(i) == b.stops.get(j))
    or (a.stops.get(i - 1) == b.stops.get(j) and a.stops.get(i) == b.stops.get(j - 1))
}

// Whether two arrows need the same giver, the same receiver or the same path.
pub spec fn compete(a: Arrow, b: Arrow) -> Bool {
  a.stops.first() == b.stops.first()
    or a.stops.last() == b.stops.last()
    or (any i in 1..a.stops.size {
      any j in 1..b.stops.size { is_same_step(a, i, b, j) }
    })
}

// Whether `gift` would take a path from an arrow that could otherwise stay.
pub spec fn pushes_aside(gift: Arrow, other: Arrow) -> Bool {
  compete(other, gift)
    and other.stops.first() != gift.stops.first()
    and other.stops.last() != gift.stops.last()
}

pub spec fn is_wished_for(gift: Arrow, houses: [House]) -> Bool {
  houses.get(gift.stops[0]) is some(giver)
    and houses.get(gift.stops[gift.stops.size - 1]) is some(receiver)
    and receiver.wishes.has(giver.surplus)
}
