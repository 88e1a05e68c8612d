// The state of the game, and everything that changes it.
import ./puzzles/august { puzzle_for }

pub var puzzle = puzzle_for(1)

pub live town = @puzzle.solution.town
