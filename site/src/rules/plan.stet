// The arrows that have been drawn on a town.
import ./arrow { Arrow }
import ./rulebook { compete, is_same_step, keeps_to_the_paths }
import ./town { Spot, Town }

pub type Plan { pub readonly town: Town, pub readonly arrows: List<Arrow> }
  claim every arrow in @arrows { arrow.fits(@town) }
  claim every j in 0..@arrows.size {
    every i in 0..j { not @arrows[i].clashes(@arrows[j]) }
  }

pub proof fn every_arrow_keeps_to_the_paths(plan: Plan) {
  claim every arrow in plan.arrows { keeps_to_the_paths(arrow, plan.town) }
}

pub proof fn each_house_gives_and_receives_at_most_once(plan: Plan, first: Size, second: Size) {
  require first < second < plan.arrows.size
  claim plan.arrows[first].stops.first() != plan.arrows[second].stops.first()
  claim plan.arrows[first].stops.last() != plan.arrows[second].stops.last()
}

pub proof fn no_path_is_used_twice(plan: Plan, first: Size, i: Size, second: Size, j: Size) {
  require first <= second < plan.arrows.size
  require 1 <= i < plan.arrows[first].stops.size and 1 <= j < plan.arrows[second].stops.size
  claim if is_same_step(plan.arrows[first], i, plan.arrows[second], j) {
    first == second and i == j
  }
}

pub fn Plan.new(take town: Town) -> Plan {
  claim identical(result.town, town) and result.arrows.is_empty()

  Plan { town, arrows: [] }
}

// Adds an arrow in place of any that it clashes with. One that doesn't fit the town is left out.
pub fn Plan.draw(edit self, arrow: Arrow) {
  claim identical(@town, old @town)
  claim if keeps_to_the_paths(arrow, @town) {
    @arrows == (old @arrows).filter(other => not compete(other, arrow)) + [arrow]
  } else {
    @arrows == old @arrows
  }

  if not arrow.fits(@town) { return }
  @arrows.retain(other => not other.clashes(arrow))
  @arrows.push(arrow)
}

// Whether an arrow stays while these others are drawn.
spec fn outlasts(arrow: Arrow, later: [Arrow], town: Town) -> Bool {
  every other in later {
    not (keeps_to_the_paths(other, town) and compete(arrow, other))
  }
}

// Whether an arrow is one of the plan's or one of the new ones, and nothing later replaces it.
spec fn remains(arrow: Arrow, plan: Plan, drawn: [Arrow]) -> Bool {
  (plan.arrows.has(arrow) and outlasts(arrow, drawn, plan.town))
    or (keeps_to_the_paths(arrow, plan.town) and any i in 0..drawn.size {
      drawn[i] == arrow and outlasts(arrow, drawn[i + 1..], plan.town)
    })
}

// Whether these arrows can all be drawn without replacing any.
spec fn has_room_for(plan: Plan, drawn: [Arrow]) -> Bool {
  every j in 0..drawn.size {
    keeps_to_the_paths(drawn[j], plan.town)
      and (every other in plan.arrows { not compete(other, drawn[j]) })
      and (every i in 0..j { not compete(drawn[i], drawn[j]) })
  }
}

// A copy of the plan, with these arrows drawn on it in order.
pub fn Plan.adding(self, arrows: [Arrow]) -> Plan {
  claim identical(result.town, @town)
  claim every arrow: Arrow { result.arrows.has(arrow) == remains(arrow, self, arrows) }
  claim if has_room_for(self, arrows) { result.arrows == @arrows + arrows }

  var plan = copy self
  for at, arrow in arrows {
    invariant every other: Arrow { plan.arrows.has(other) == remains(other, self, arrows[..at]) }
    invariant if has_room_for(self, arrows) { plan.arrows == @arrows + arrows[..at] }

    plan.draw(arrow)
  }

  plan
}

// The page loads a save by drawing its arrows afresh.
pub proof fn a_saved_plan_loads_whole(plan: Plan) {
  claim Plan(plan.town).adding(plan.arrows).arrows == plan.arrows
}

pub fn Plan.erase(edit self, giver: Spot) {
  claim identical(@town, old @town)
  claim @arrows == (old @arrows).filter(arrow => arrow.stops.first() != giver)

  @arrows.retain(arrow => arrow.giver() != giver)
}

pub fn Plan.arrow_from(self, giver: Spot) -> Arrow? {
  claim every arrow: Arrow {
    (result == arrow) == (@arrows.has(arrow) and arrow.stops.first() == giver)
  }

  @arrows.first_where(arrow => arrow.giver() == giver)
}

pub fn Plan.arrow_to(self, receiver: Spot) -> Arrow? {
  claim every arrow: Arrow {
    (result == arrow) == (@arrows.has(arrow) and arrow.stops.last() == receiver)
  }

  @arrows.first_where(arrow => arrow.receiver() == receiver)
}
