// There's a neighborhood for each day of August, and they grow as the month goes on.
import random
import ./planting { Recipe, plant }
import ./puzzle { Puzzle }

pub const last_day = 31

pub type Day = Int where 1 <= it <= last_day

// The seed is fixed, so that everybody gets the same neighborhoods. This one makes the first day
// two plain loops that meet at a crossing, and gives the second a swap between two houses.
const seed = 6

pub table recipe_for(day: Day) -> Recipe {
  1       => :first
  2..=3   => :close
  4..=7   => :lane
  8..=12  => :street
  13..=17 => :green
  18..=22 => :hamlet
  23..=27 => :village
  else    => :parish
}

pub fn puzzle_for(day: Day) -> Puzzle {
  var rng = random.stream(seed, day)
  loop {
    if plant(recipe_for(day), edit rng) is some(puzzle) { return puzzle }
  }
}
