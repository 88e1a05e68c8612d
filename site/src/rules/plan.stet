// The arrows that have been drawn on a town.
import ./arrow { Arrow }
import ./rulebook { is_same_step }
import ./town { Spot, Town }

pub type Plan { pub readonly town: Town, pub readonly arrows: List<Arrow> }
  claim every arrow in @arrows { arrow.fits(@town) }
  claim every j in 0..@arrows.size {
    every i in 0..j { not @arrows[i].clashes(@arrows[j]) }
  }

pub proof fn each_house_gives_and_receives_at_most_once(plan: Plan, first: Size, second: Size) {
  require first < second < plan.arrows.size
  claim plan.arrows[first].stops.first() != plan.arrows[second].stops.first()
  claim plan.arrows[first].stops.last() != plan.arrows[second].stops.last()
}

pub proof fn no_path_is_used_twice(plan: Plan, first: Size, i: Size, second: Size, j: Size) {
  require first <= second < plan.arrows.size
  require 1 <= i < plan.arrows[first].stops.size and 1 <= j < plan.arrows[second].stops.size
  claim if is_same_step(plan.arrows[first], i, plan.arrows[second], j) {
    first == second and i == j
  }
}

pub fn Plan.new(take town: Town) -> Plan { Plan { town, arrows: [] } }

// Adds an arrow in place of any that it clashes with. One that doesn't fit the town is left out.
pub fn Plan.draw(edit self, arrow: Arrow) {
  claim identical(@town, old @town)
  claim if arrow.fits(@town) {
    @arrows == (old @arrows).filter(other => not other.clashes(arrow)) + [arrow]
  } else {
    @arrows == old @arrows
  }

  if not arrow.fits(@town) { return }
  @arrows.retain(other => not other.clashes(arrow))
  @arrows.push(arrow)
}

// A copy of the plan, with these arrows drawn on it in order.
pub fn Plan.adding(self, arrows: [Arrow]) -> Plan {
  var plan = copy self
  for arrow in arrows { plan.draw(arrow) }
  plan
}

pub fn Plan.erase(edit self, giver: Spot) { @arrows.retain(arrow => arrow.giver() != giver) }

pub fn Plan.arrow_from(self, giver: Spot) -> Arrow? {
  @arrows.first_where(arrow => arrow.giver() == giver)
}

pub fn Plan.arrow_to(self, receiver: Spot) -> Arrow? {
  @arrows.first_where(arrow => arrow.receiver() == receiver)
}
