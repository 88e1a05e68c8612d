// There's a neighborhood for each day of August, and they grow as the month goes on.
import random
import ./planting { Recipe, plant }
import ./puzzle { Puzzle }

pub const last_day = 31

pub type Day = Int where 1 <= it <= last_day

// The seed is fixed, so that everybody gets the same neighborhoods. This one makes the first day
// two plain loops that meet at a crossing, and gives the second a swap between two houses.
const seed = 6

pub table recipe_for(day: Day) -> Recipe {
  1       => Recipe { rows: [2, 3, 2], crossings: 1, crop_kinds: 6, most_wishes: 1 }
  2..=3   => Recipe { rows: [2, 3, 2], crossings: 1, crop_kinds: 6, most_wishes: 2 }
  4..=7   => Recipe { rows: [3, 4, 3], crossings: 2, crop_kinds: 6, most_wishes: 2 }
  8..=12  => Recipe { rows: [4, 5, 4], crossings: 3, most_wishes: 2 }
  13..=17 => Recipe { rows: [5, 6, 5], crossings: 4 }
  18..=22 => Recipe { rows: [4, 5, 4, 5], crossings: 5, most_wishes: 2, skill: :expert }
  23..=27 => Recipe { rows: [4, 5, 6, 5], crossings: 5, skill: :expert }
  else    => Recipe { rows: [5, 6, 5, 6], crossings: 6, skill: :expert }
}

pub fn house_count(day: Day) -> Int {
  recipe = recipe_for(day)
  recipe.rows.sum() - recipe.crossings
}

pub fn puzzle_for(day: Day) -> Puzzle {
  var rng = random.stream(seed, day)
  loop {
    if plant(recipe_for(day), edit rng) is some(puzzle) { return puzzle }
  }
}
