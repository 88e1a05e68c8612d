// Which of a plan's arrows really trade, and who is left with zucchini.
import ./arrow { Arrow }
import ./plan { Plan }
import ./rulebook { is_wished_for }
import ./town { Spot }

// Whether these are closed loops of wanted gifts, taken from the plan.
spec fn are_good_loops(group: [Arrow], plan: Plan) -> Bool {
  every gift in group {
    plan.arrows.has(gift)
      and is_wished_for(gift, plan.town.houses)
      and (any earlier in group { earlier.receiver() == gift.giver() })
      and (any later in group { later.giver() == gift.receiver() })
  }
}

// Nobody gives until sure of receiving. So this drops the unwanted gifts, and then keeps dropping
// the loose ends that are left, until there are only loops.
pub fn trades(plan: Plan) -> List<Arrow> {
  claim are_good_loops(result, plan)
  claim every group: List<Arrow> {
    if are_good_loops(group, plan) {
      every gift in group { result.has(gift) }
    }
  }

  // The tally counts these, so none may be here twice.
  claim result.all_distinct(gift => gift.receiver())
  claim terminates

  var gifts = plan.arrows.filter(gift => gift.is_wanted(plan.town))
  loop {
    linked = gifts.filter(gift => is_linked(gift, gifts))
    if linked.size == gifts.size { return gifts }
    gifts = linked
  }
}

fn is_linked(gift: Arrow, gifts: [Arrow]) -> Bool {
  gifts.any(other => other.receiver() == gift.giver())
    and gifts.any(other => other.giver() == gift.receiver())
}

// The households that will find zucchini on the porch.
pub fn left_out(plan: Plan) -> List<Spot> {
  claim every house: Spot {
    result.has(house)
      == (house < plan.town.houses.size and every gift in trades(plan) { gift.receiver() != house })
  }

  // A day's outcome counts these, so none may be here twice.
  claim result.all_distinct(house => house)

  gifts = trades(plan)
  plan.town.house_spots().filter(house => not gifts.any(gift => gift.receiver() == house))
}

// Nobody hands over a basket and gets zucchini for it, or is handed a crop that they didn't ask
// for.
pub proof fn nobody_is_cheated(plan: Plan) {
  claim every gift in trades(plan) { not left_out(plan).has(gift.stops[0]) }
  claim every gift in trades(plan) {
    plan.town.houses.get(gift.stops[0]) is some(giver)
      and plan.town.houses.get(gift.stops[gift.stops.size - 1]) is some(receiver)
      and receiver.wishes.has(giver.surplus)
  }
}
