// Looks for arrows, and for ways to include every house. A Plan and `trades` judge whatever it
// proposes. The hints also rely on it to overlook nothing, which is only tested.
import ./arrow { Arrow }
import ./plan { Plan }
import ./rulebook { are_joined, compete, is_wished_for, keeps_to_the_paths }
import ./town { Spot, Town }

// Whether `walks` has each walk that's one path longer than this one.
spec fn has_each_next_step(walks: [List<Spot>], walk: [Spot], town: Town) -> Bool {
  every next: Spot {
    if are_joined(walk[walk.size - 1], next, town) and not walk.has(next) {
      any longer in walks { longer == walk + [next] }
    }
  }
}

proof fn is_walked_as_far_as(size: Int, route: Arrow, walks: [List<Spot>], town: Town) {
  require keeps_to_the_paths(route, town) and 2 <= size <= route.stops.size
  require has_each_next_step(walks, [route.stops[0]], town)
  require every walk in walks {
    walk.size >= 2 and (town.is_house(walk[walk.size - 1]) or has_each_next_step(walks, walk, town))
  }

  claim any walk in walks { walk == route.stops[..size] }

  if size > 2 { is_walked_as_far_as(size - 1, route, walks, town) }
}

// Every way to walk from `start` without passing through a house or coming back to a spot, shortest
// first. A walk may end at a crossing.
pub fn walks_from(town: Town, start: Spot) -> List<List<Spot>> {
  claim every walk in result { walk.size >= 2 and walk[0] == start }
  claim every route: Arrow {
    if keeps_to_the_paths(route, town) and route.stops[0] == start { result.has(route.stops) }
  }

  var walks: List<List<Spot>> = town.neighbors(start).map(next => [start, next])
  var extended = 0
  while extended < walks.size {
    invariant every it in walks { it.size >= 2 and it[0] == start }
    invariant has_each_next_step(walks, [start], town)
    invariant every i in 0..extended {
      town.is_house(walks[i][walks[i].size - 1]) or has_each_next_step(walks, walks[i], town)
    }

    walk = copy walks[extended]
    extended += 1
    end = walk[walk.size - 1]
    if town.is_house(end) { continue }
    for next in town.neighbors(end) {
      if not walk.has(next) { walks.push(walk + [next]) }
    }

    prove every next in town.neighbors(end) {
      walk.has(next) or any longer in walks { longer == walk + [next] }
    }
  }

  prove every route: Arrow {
    if keeps_to_the_paths(route, town) and route.stops[0] == start { walks.has(route.stops) }
  } by {
    if keeps_to_the_paths(route, town) and route.stops[0] == start {
      is_walked_as_far_as(route.stops.size, route, walks, town)
    }
  }

  walks
}

// Every arrow that fits the town, wanted or not, with each house's shortest first.
pub fn all_arrows(town: Town) -> List<Arrow> {
  claim every route: Arrow {
    if keeps_to_the_paths(route, town) { result.has(route) }
  }

  walks = town.house_spots().flat_map(house => walks_from(town, house))
  arrows = walks.map(stops => Arrow { stops })
  prove every route: Arrow {
    if keeps_to_the_paths(route, town) { arrows.has(route) }
  } by {
    if keeps_to_the_paths(route, town) { prove town.house_spots()[route.giver()] == route.giver() }
  }

  arrows.filter(arrow => town.is_house(arrow.receiver()))
}

// Whether a gift is wanted, and would replace none of the plan's arrows.
pub spec fn is_open(gift: Arrow, plan: Plan) -> Bool {
  is_wished_for(gift, plan.town.houses) and every drawn in plan.arrows { not compete(drawn, gift) }
}

// The wanted gifts that could be drawn without disturbing the plan.
pub fn open_gifts(plan: Plan) -> List<Arrow> {
  claim every gift in result { is_open(gift, plan) }
  claim every gift: Arrow {
    if keeps_to_the_paths(gift, plan.town) and is_open(gift, plan) { result.has(gift) }
  }

  all_arrows(plan.town).filter(gift => {
    gift.is_wanted(plan.town) and not plan.arrows.any(drawn => drawn.clashes(gift))
  })
}

// The arrows that would make everyone trade if they were added to the plan, or none if there's no
// way to do that.
pub fn completion(plan: Plan) -> List<Arrow>? {
  if not plan.arrows.all(arrow => arrow.is_wanted(plan.town)) { return none }
  givers = plan.town.house_spots().filter(house => plan.arrow_from(house) is none)
  one_arrow_each(givers, open_gifts(plan))
}

// Chooses an arrow from each giver so that no two clash, trying earlier choices first.
pub fn one_arrow_each(givers: [Spot], choices: [Arrow]) -> List<Arrow>? {
  claim if result is some(arrows) {
    every arrow in arrows { choices.has(arrow) }
  }

  if Set.of(choices.map(arrow => arrow.receiver())).size < givers.size { return none }

  // Starting where there's least choice finds a dead end soonest.
  giver = givers.min_by(house => choices.count(arrow => arrow.giver() == house)) else return []
  others = givers.filter(house => house != giver)
  for chosen in choices.filter(arrow => arrow.giver() == giver) {
    rest = one_arrow_each(others, choices.filter(arrow => not arrow.clashes(chosen))) else continue
    return [chosen] + rest
  }

  none
}
