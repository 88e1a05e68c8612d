// Solves a town as a careful person would, with no guessing, to tell whether it's a fair puzzle.
import ../rules/arrow { Arrow }
import ../rules/plan { Plan }
import ../rules/search { open_gifts }
import ../rules/town { Town }

// A beginner sees when a house has just one neighbor to give to or to get from. An expert also sees
// when an arrow would spoil every one of some house's choices.
pub type Skill = beginner | expert

// Whether someone with this skill can settle who gives to whom, in a town that has a solution.
pub fn can_reason_out(town: Town, skill: Skill) -> Bool {
  var gifts = open_gifts(Plan(town))
  loop {
    size_before = gifts.size
    for house in town.house_spots() {
      protect(gifts.filter(gift => gift.giver() == house), edit gifts, skill)
      protect(gifts.filter(gift => gift.receiver() == house), edit gifts, skill)
    }

    if gifts.size == size_before { return pair_count(gifts) == town.houses.size }
  }
}

// One of `choices` has to be drawn, so this rules out any other gift that clashes with them all.
fn protect(choices: [Arrow], edit gifts: List<Arrow>, skill: Skill) {
  if skill == :beginner and pair_count(choices) > 1 { return }
  gifts.retain(gift => choices.any(choice => choice == gift or not choice.clashes(gift)))
}

// How many pairs of giver and receiver there are, whatever their routes.
pub fn pair_count(gifts: [Arrow]) -> Int {
  Set.of(gifts.map(gift => (gift.giver(), gift.receiver()))).size
}
