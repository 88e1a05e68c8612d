// The state of the game, and everything that changes it.
import ./puzzles/august { puzzle_for }
import ./rules/arrow { Arrow }

pub var puzzle = puzzle_for(1)
pub var plan = @puzzle.blank_plan()

pub live town = @plan.town

pub fn draw(gifts: [Arrow]) { @plan = @plan.adding(gifts) }
