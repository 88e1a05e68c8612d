// Solves a town as a careful person would, with no guessing, to tell whether it's a fair puzzle and
// how hard it is. Each town that's given here should have a solution.
import ../rules/arrow { Arrow }
import ../rules/plan { Plan }
import ../rules/search { open_gifts }
import ../rules/town { Town }
import ./answers {
  every_win_includes_every_house, every_win_takes_a_choice, has_every_win, has_one_answer,
}

// A beginner sees when a house has just one neighbor to give to or to get from. An expert also sees
// when an arrow would spoil every one of some house's choices.
pub type Skill = beginner | expert

// `skill` is what it takes to settle every pair.
pub table Level | skill: Skill {
  gentle        | :beginner
  tricky        | :expert
}

// A town that a beginner gets more than halfway through, but can't finish, is of neither level.
pub fn level_of(town: Town) -> Level? {
  claim result is none or has_one_answer(town)

  settled = settled_count(town, :beginner)
  if settled == town.houses.size { return :gentle }
  if 2 * settled <= town.houses.size and can_reason_out(town, :expert) { :tricky } else { none }
}

// Whether someone with this skill can settle who gives to whom.
pub fn can_reason_out(town: Town, skill: Skill) -> Bool {
  claim if result { has_one_answer(town) }

  settled_count(town, skill) == town.houses.size
}

// How many pairs of giver and receiver someone with this skill can settle.
fn settled_count(town: Town, skill: Skill) -> Int {
  claim if result == town.houses.size { has_one_answer(town) }

  proof every_win_includes_every_house(town)
  gifts = gifts_left(town, skill)
  count =
    town.house_spots().count(house => is_one_pair(gifts.filter(gift => gift.giver() == house)))
  prove every a in gifts {
    every b in gifts {
      if count == town.houses.size and town.is_house(a.giver()) and a.giver() == b.giver() {
        a.receiver() == b.receiver()
      }
    }
  } by {
    if count == town.houses.size and town.is_house(a.giver()) {
      prove town.house_spots()[a.giver()] == a.giver()
      prove is_one_pair(gifts.filter(gift => gift.giver() == a.giver()))
    }
  }

  count
}

// The wanted gifts that someone with this skill can't rule out.
fn gifts_left(town: Town, skill: Skill) -> List<Arrow> {
  claim has_every_win(result, town)

  proof every_win_includes_every_house(town)
  var gifts = open_gifts(Plan(town))
  loop {
    invariant has_every_win(gifts, town)

    size_before = gifts.size
    for house in town.house_spots() {
      proof every_win_takes_a_choice(house, gifts, town)
      protect(gifts.filter(gift => gift.giver() == house), edit gifts, skill)
      proof every_win_takes_a_choice(house, gifts, town)
      protect(gifts.filter(gift => gift.receiver() == house), edit gifts, skill)
    }

    if gifts.size == size_before { return gifts }
  }
}

// One of `choices` has to be drawn, so this rules out any other gift that clashes with them all.
fn protect(choices: [Arrow], edit gifts: List<Arrow>, skill: Skill) {
  claim every plan: Plan {
    if plan.arrows.any(it => choices.has(it)) and plan.arrows.all(it => (old gifts).has(it)) {
      plan.arrows.all(it => gifts.has(it))
    }
  }

  if skill == :beginner and not is_one_pair(choices) { return }
  gifts.retain(gift => choices.any(choice => choice == gift or not choice.clashes(gift)))
}

// Whether they join just one giver to one receiver, whatever their routes.
fn is_one_pair(gifts: [Arrow]) -> Bool {
  first = gifts.first() else return false
  gifts.all(gift => gift.giver() == first.giver() and gift.receiver() == first.receiver())
}
