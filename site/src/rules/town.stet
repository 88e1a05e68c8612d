// A neighborhood's houses, and the garden paths between them.
import ./crops { Crop }
import ./rulebook { are_joined }

// The number of a place where paths meet. A town's houses come first, and then its crossings.
pub type Spot = Size

pub data House { name: Text, surplus: Crop, wishes: List<Crop> }

// A path has no direction, so its ends are kept in order, and each path has just one spelling.
pub data Footpath { low: Spot, high: Spot } where low <= high

pub fn Footpath.new(a: Spot, b: Spot) -> Footpath { Footpath { low: min(a, b), high: max(a, b) } }

// Where the path leads from `spot`, or none if it doesn't touch that spot.
pub fn Footpath.other_end(self, spot: Spot) -> Spot? {
  if spot == @low { @high } else if spot == @high { @low } else { none }
}

pub data Town { houses: List<House>, paths: List<Footpath> }

pub fn Town.is_house(self, spot: Spot) -> Bool { spot < @houses.size }

pub fn Town.house_spots(self) -> List<Spot> { List.filled_by(@houses.size, i => Size(i)) }

pub fn Town.neighbors(self, spot: Spot) -> List<Spot> {
  claim every other: Spot { result.has(other) == are_joined(spot, other, self) }

  @paths.filter_map(path => path.other_end(spot))
}

pub fn Town.name(self, house: Spot) -> Str { @houses[house].name }

// As in "Ada's carrots".
pub fn Town.surplus_label(self, house: Spot) -> Text {
  "{@name(house)}'s {@houses[house].surplus.label}"
}
