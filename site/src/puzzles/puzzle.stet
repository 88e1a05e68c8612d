import ../point { Point }
import ../rules/plan { Plan }
import ../rules/trade { left_out, trades }

// A neighborhood, with the solution that was planted in it. The town is the solution's own.
pub type Puzzle { pub readonly solution: Plan, pub readonly places: List<Point> }
  claim left_out(@solution).is_empty()

// This is the only way to make a Puzzle, so the code that plants one needn't be trusted.
pub fn Puzzle.checked(take solution: Plan, take places: List<Point>) -> Puzzle? {
  if left_out(solution).is_empty() { Puzzle { solution, places } } else { none }
}

pub fn Puzzle.blank_plan(self) -> Plan { Plan(@solution.town) }

pub proof fn the_solution_includes_every_house(puzzle: Puzzle, house: Size) {
  require house < puzzle.blank_plan().town.houses.size
  claim identical(puzzle.blank_plan().town, puzzle.solution.town)
  claim any gift in trades(puzzle.solution) { gift.receiver() == house }
  claim any gift in trades(puzzle.solution) { gift.giver() == house }
}
