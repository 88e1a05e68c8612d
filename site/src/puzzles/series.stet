// The neighborhoods that can be visited, in a series for each size and level.
import random
import ./planting { Recipe, plant }
import ./puzzle { Puzzle }
import ./reasoning { Level, level_of }

pub const last_number = 999

pub type Number = Int where 1 <= it <= last_number

pub type Scale = small | medium | large

// The seeds are fixed, so that everybody gets the same neighborhoods.
pub table Series | label: Str      | scale: Scale | level: Level | seed: Int {
  small_gentle   | "Small Gentle"  | :small       | :gentle      | 101
  small_tricky   | "Small Tricky"  | :small       | :tricky      | 102
  medium_gentle  | "Medium Gentle" | :medium      | :gentle      | 103
  medium_tricky  | "Medium Tricky" | :medium      | :tricky      | 104
  large_gentle   | "Large Gentle"  | :large       | :gentle      | 105
  large_tricky   | "Large Tricky"  | :large       | :tricky      | 106
}

pub data Visit { series: Series, number: Number }

// They have 8, 12 and 16 houses. With any more crossings, some would take seconds to make.
fn recipes_for(scale: Scale) -> List<Recipe> {
  match scale {
    :small => [
      Recipe { rows: [3, 4, 3], crossings: 2, crop_kinds: 6 },
      Recipe { rows: [4, 3, 4], crossings: 3, crop_kinds: 6 },
    ]
    :medium => [
      Recipe { rows: [5, 6, 5], crossings: 4 },
      Recipe { rows: [6, 5, 6], crossings: 5 },
      Recipe { rows: [3, 4, 5, 4], crossings: 4 },
      Recipe { rows: [4, 5, 4, 3], crossings: 4 },
    ]
    :large => [
      Recipe { rows: [4, 5, 6, 5], crossings: 4 },
      Recipe { rows: [5, 6, 5, 4], crossings: 4 },
    ]
  }
}

pub fn Visit.puzzle(self) -> Puzzle {
  var rng = random.stream(@series.seed, @number)
  recipes = recipes_for(@series.scale)
  recipe = Recipe { ..recipes[rng.below(recipes.size)], skill: @series.level.skill }
  loop {
    puzzle = plant(recipe, edit rng) else continue
    if level_of(puzzle.solution.town) == @series.level { return puzzle }
  }
}
