// What it means for a town to have one answer, and the lemmas that show that reasoning finds it.
import ../rules/arrow { Arrow }
import ../rules/plan { Plan }
import ../rules/rulebook { is_wished_for }
import ../rules/town { Town }
import ../rules/trade { left_out }

spec fn is_win(plan: Plan, town: Town) -> Bool {
  identical(plan.town, town) and left_out(plan).is_empty()
}

// Any two plans that leave nobody out agree on who gives to whom.
pub spec fn has_one_answer(town: Town) -> Bool {
  every a: Plan {
    every b: Plan {
      if is_win(a, town) and is_win(b, town) {
        every gift in a.arrows {
          any other in b.arrows {
            other.giver() == gift.giver() and other.receiver() == gift.receiver()
          }
        }
      }
    }
  }
}

// None of any winning plan's arrows has been ruled out.
pub spec fn has_every_win(gifts: [Arrow], town: Town) -> Bool {
  every plan: Plan {
    if is_win(plan, town) {
      every arrow in plan.arrows { gifts.has(arrow) }
    }
  }
}

// Every winning plan has one of these arrows.
spec fn meets_every_win(choices: [Arrow], town: Town) -> Bool {
  every plan: Plan {
    if is_win(plan, town) { plan.arrows.any(it => choices.has(it)) }
  }
}

pub proof fn every_win_includes_every_house(town: Town) {
  claim every plan: Plan {
    if is_win(plan, town) {
      every gift in plan.arrows { is_wished_for(gift, town.houses) }
    }
  }

  claim every plan: Plan {
    if is_win(plan, town) {
      every house in 0..town.houses.size {
        (any gift in plan.arrows { gift.giver() == house })
          and (any gift in plan.arrows { gift.receiver() == house })
      }
    }
  }
}

pub proof fn every_win_takes_a_choice(house: Size, gifts: [Arrow], town: Town) {
  require house < town.houses.size and has_every_win(gifts, town)
  claim meets_every_win(gifts.filter(gift => gift.giver() == house), town)
  claim meets_every_win(gifts.filter(gift => gift.receiver() == house), town)

  every_win_includes_every_house(town)
}
