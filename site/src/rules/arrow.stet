// One promised gift, and the way that its basket would go.
import json { Json }
import ./crops { Crop }
import ./rulebook { compete, is_wished_for, keeps_to_the_paths }
import ./town { Footpath, Spot, Town }

pub data Arrow { stops: List<Spot> } where stops.size >= 2
Arrow is Json

pub fn Arrow.giver(self) -> Spot {
  claim @stops.first() == result

  @stops[0]
}

pub fn Arrow.receiver(self) -> Spot {
  claim @stops.last() == result

  @stops[@stops.size - 1]
}

pub fn Arrow.crop(self, town: Town) -> Crop { town.houses[@giver()].surplus }

pub fn Arrow.uses(self, path: Footpath) -> Bool {
  any i in 1..@stops.size { Footpath(@stops[i - 1], @stops[i]) == path }
}

// An arrow runs along the town's paths from one house to another. It passes only crossings on the
// way, and never comes back to a spot.
pub fn Arrow.fits(self, town: Town) -> Bool {
  claim result == keeps_to_the_paths(self, town)

  town.is_house(@giver())
    and town.is_house(@receiver())
    and (every i in 1..@stops.size - 1 { not town.is_house(@stops[i]) })
    and (every i in 1..@stops.size { town.paths.has(Footpath(@stops[i - 1], @stops[i])) })
    and (every j in 0..@stops.size {
      every i in 0..j { @stops[i] != @stops[j] }
    })
}

pub fn Arrow.is_wanted(self, town: Town) -> Bool {
  claim result == is_wished_for(self, town.houses)

  giver = town.houses.get(@giver()) else return false
  receiver = town.houses.get(@receiver()) else return false
  receiver.wishes.has(giver.surplus)
}

pub fn Arrow.shares_path(self, other: Arrow) -> Bool {
  any i in 1..@stops.size { other.uses(Footpath(@stops[i - 1], @stops[i])) }
}

// Two arrows that clash can't be in the same plan. Meeting at a crossing isn't a clash.
pub fn Arrow.clashes(self, other: Arrow) -> Bool {
  claim result == compete(self, other)

  @giver() == other.giver() or @receiver() == other.receiver() or @shares_path(other)
}
