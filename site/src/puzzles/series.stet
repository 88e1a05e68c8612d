// The neighborhoods that can be visited, in a series for each size and level.
import json { Json }
import random { Rng }
import ./answers { has_one_answer }
import ./planting { Recipe, plant }
import ./puzzle { Puzzle }
import ./reasoning { Level, level_of }

pub const last_number = 999

pub type Number = Int where 1 <= it <= last_number

pub type Scale = small | medium | large

// The seeds are fixed, so that everybody gets the same neighborhoods.
pub table Series | label: Str      | scale: Scale | level: Level | seed: Int {
  small_gentle   | "Small Gentle"  | :small       | :gentle      | 101
  small_tricky   | "Small Tricky"  | :small       | :tricky      | 102
  medium_gentle  | "Medium Gentle" | :medium      | :gentle      | 103
  medium_tricky  | "Medium Tricky" | :medium      | :tricky      | 104
  large_gentle   | "Large Gentle"  | :large       | :gentle      | 105
  large_tricky   | "Large Tricky"  | :large       | :tricky      | 106
}

pub data Visit { series: Series, number: Number }

Series is Json
Visit is Json

// As in "large-tricky-7".
pub fn Visit.slug(self) -> Text { "{@series.name.replace("_", "-")}-{@number}" }

pub fn Visit.from_slug(text: Str) -> Visit? {
  number = try Number.of(try text.cut_last('-').1?.to_int())
  Series.all.map(series => Visit { series, number }).first_where(visit => visit.slug() == text)
}

// They have 8, 12 and 16 houses. With more crossings, some large ones would take seconds to make.
fn recipes_for(scale: Scale) -> List<Recipe> {
  match scale {
    :small => [
      Recipe { rows: [3, 4, 3], crossings: 2, crop_kinds: 6 },
      Recipe { rows: [4, 3, 4], crossings: 3, crop_kinds: 6 },
    ]
    :medium => [
      Recipe { rows: [5, 6, 5], crossings: 4 },
      Recipe { rows: [6, 5, 6], crossings: 5 },
      Recipe { rows: [3, 4, 5, 4], crossings: 4 },
      Recipe { rows: [4, 5, 4, 3], crossings: 4 },
    ]
    :large => [
      Recipe { rows: [4, 5, 6, 5], crossings: 4 },
      Recipe { rows: [5, 6, 5, 4], crossings: 4 },
    ]
  }
}

// Each of these numbers takes its next puzzle, as often as it's listed. Their first ones were
// passed over when a hint's two houses didn't yet draw its lit route. That reason has gone, but the
// list has to stay as it is, since the published puzzles depend on it.
fn passed_over(series: Series) -> List<Int> {
  match series {
    :small_gentle => [35, 232, 259, 260, 413, 475, 480, 565, 595, 779, 810, 896]
    :small_tricky => [303, 460, 695, 704, 721, 926]
    :medium_gentle => [
      3, 50, 68, 104, 112, 165, 196, 213, 219, 261, 273, 377, 381, 405, 430, 476, 476, 480, 612,
      633, 635, 636, 643, 646, 656, 691, 712, 730, 740, 772, 785, 803, 812, 842, 881, 959,
    ]
    :medium_tricky => [
      2, 4, 50, 72, 73, 80, 89, 129, 140, 169, 212, 220, 255, 268, 379, 421, 430, 456, 536, 581,
      588, 609, 668, 692, 693, 806, 879, 998,
    ]
    :large_gentle => [50, 73, 78, 146, 161, 195, 210, 210, 339, 387, 615, 742, 774, 924]
    :large_tricky => [
      111, 155, 172, 182, 305, 351, 365, 403, 405, 444, 454, 484, 487, 515, 633, 642, 668, 693, 775,
      813, 832, 918, 922, 985,
    ]
  }
}

pub fn Visit.puzzle(self) -> Puzzle {
  claim has_one_answer(result.solution.town)

  var rng = random.stream(@series.seed, @number)
  recipes = recipes_for(@series.scale)
  recipe = recipes[rng.below(recipes.size)]
  for number in passed_over(@series) {
    if number == @number { _ = next_puzzle(recipe, @series.level, edit rng) }
  }

  next_puzzle(recipe, @series.level, edit rng)
}

fn next_puzzle(recipe: Recipe, level: Level, edit rng: Rng) -> Puzzle {
  at_level = Recipe { ..recipe, skill: level.skill }
  loop {
    puzzle = plant(at_level, edit rng) else continue
    if level_of(puzzle.solution.town) == level { return puzzle }
  }
}
