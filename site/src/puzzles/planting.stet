// Makes a puzzle backward: first the loops, then wishes that they meet, and then wishes that lead
// the player astray.
import random { Rng }
import ../rules/arrow { Arrow }
import ../rules/crops { Crop }
import ../rules/plan { Plan }
import ../rules/search { all_arrows, completion, one_arrow_each }
import ../rules/town { House, Town }
import ./layout { lay_out }
import ./puzzle { Puzzle }
import ./reasoning { Skill, can_reason_out }

// Each name has its own initial, so that one key can choose a house.
const names = "Ada Ben Cy Dot Eli Fay Gus Hal Ivy Jo Kit Lou Mae Ned Oz Pia"

// `rows` has the number of lots in each row of the map. Those that aren't crossings are houses.
pub data Recipe {
  rows: List<Int>,
  crossings: Size,
  crop_kinds: Size = 7,
  most_wishes: Size = 3,
  skill: Skill = :beginner,
}

// Returns none if this attempt has no room for loops through every house, has too much room, or
// would need a guess.
pub fn plant(recipe: Recipe, edit rng: Rng) -> Puzzle? {
  // A wish list is in the order of the crops' table, so its order says nothing of the solution.
  claim if result is some(puzzle) {
    every house in puzzle.solution.town.houses {
      every i in 1..house.wishes.size { Int(house.wishes[i - 1]) <= Int(house.wishes[i]) }
    }
  }

  layout = lay_out(recipe.rows, recipe.crossings, edit rng)
  houses = settle(layout.places.size - recipe.crossings, recipe.crop_kinds, edit rng)
  var town = Town { houses, paths: layout.paths }

  var gifts = all_arrows(town).filter(gift => is_worth_giving(gift, town))
  rng.shuffle(edit gifts)
  loops = try one_arrow_each(town.house_spots(), gifts)
  for gift in loops { town.houses[gift.receiver()].wishes = [gift.crop(town)] }
  if not is_crowded(town, recipe) or not can_reason_out(town, recipe.skill) { return none }
  for gift in gifts { add_decoy(edit town, gift, recipe) }

  // Otherwise the first wish on each list would give the solution away.
  for edit house in town.houses { house.wishes.sort_by(crop => Int(crop)) }
  Puzzle.checked(Plan(town).adding(loops), layout.places)
}

// Deals the crops out evenly, to households that wish for nothing yet.
fn settle(house_count: Size, crop_kinds: Size, edit rng: Rng) -> List<House> {
  kinds = rng.sample(Crop.all, crop_kinds)
  var crops = List.filled_by(house_count, i => kinds[i % kinds.size])
  rng.shuffle(edit crops)
  owners = names.words().list()
  List.filled_by(house_count, i => House { name: owners[i], surplus: crops[i], wishes: [] })
}

fn is_worth_giving(gift: Arrow, town: Town) -> Bool {
  gift.crop(town) != town.houses[gift.receiver()].surplus
}

// Narrow paths only matter where arrows meet, so enough of them have to meet at crossings even when
// they take the shortest routes that they can.
fn is_crowded(town: Town, recipe: Recipe) -> Bool {
  gifts = completion(Plan(town)) else return false
  crossed = gifts.flat_map(gift => gift.stops.filter(stop => not town.is_house(stop)))
  crossed.size - Set.of(crossed).size >= recipe.crossings.ceil_div(3)
}

// Has the gift's receiver wish for it too, if the puzzle can still be reasoned out afterward.
fn add_decoy(edit town: Town, gift: Arrow, recipe: Recipe) {
  (house, crop) = (gift.receiver(), gift.crop(town))
  if gift.is_wanted(town) or town.houses[house].wishes.size == recipe.most_wishes { return }
  town.houses[house].wishes.push(crop)
  if not can_reason_out(town, recipe.skill) { _ = town.houses[house].wishes.pop() }
}
