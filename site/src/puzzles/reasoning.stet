// Solves a town as a careful person would, with no guessing, to tell whether it's a fair puzzle and
// how hard it is. Each town that's given here should have a solution.
import ../rules/arrow { Arrow }
import ../rules/plan { Plan }
import ../rules/search { open_gifts }
import ../rules/town { Town }

// A beginner sees when a house has just one neighbor to give to or to get from. An expert also sees
// when an arrow would spoil every one of some house's choices.
pub type Skill = beginner | expert

// `skill` is what it takes to settle every pair.
pub table Level | skill: Skill {
  gentle        | :beginner
  tricky        | :expert
}

// A town that a beginner gets more than halfway through, but can't finish, is of neither level.
pub fn level_of(town: Town) -> Level? {
  settled = settled_count(town, :beginner)
  if settled == town.houses.size { return :gentle }
  if 2 * settled <= town.houses.size and can_reason_out(town, :expert) { :tricky } else { none }
}

// Whether someone with this skill can settle who gives to whom.
pub fn can_reason_out(town: Town, skill: Skill) -> Bool {
  settled_count(town, skill) == town.houses.size
}

// How many pairs of giver and receiver someone with this skill can settle.
fn settled_count(town: Town, skill: Skill) -> Int {
  gifts = gifts_left(town, skill)
  town.house_spots().count(house => is_one_pair(gifts.filter(gift => gift.giver() == house)))
}

// The wanted gifts that someone with this skill can't rule out.
fn gifts_left(town: Town, skill: Skill) -> List<Arrow> {
  var gifts = open_gifts(Plan(town))
  loop {
    size_before = gifts.size
    for house in town.house_spots() {
      protect(gifts.filter(gift => gift.giver() == house), edit gifts, skill)
      protect(gifts.filter(gift => gift.receiver() == house), edit gifts, skill)
    }

    if gifts.size == size_before { return gifts }
  }
}

// One of `choices` has to be drawn, so this rules out any other gift that clashes with them all.
fn protect(choices: [Arrow], edit gifts: List<Arrow>, skill: Skill) {
  if skill == :beginner and not is_one_pair(choices) { return }
  gifts.retain(gift => choices.any(choice => choice == gift or not choice.clashes(gift)))
}

// Whether they join just one giver to one receiver, whatever their routes.
fn is_one_pair(gifts: [Arrow]) -> Bool {
  first = gifts.first() else return false
  gifts.all(gift => gift.giver() == first.giver() and gift.receiver() == first.receiver())
}
