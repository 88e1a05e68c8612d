// The parts of the map that don't change during play: paths, crossings, trees and flowers.
import random
import ../chart { Chart, crossing_radius, yard_radius }
import ../point { Point, svg_points }
import ../rules/town { Footpath }

// Plants are scattered this far from the middle, which is past the map, to fill any window.
const reach = 1300.0
const seeds_sown = 700

table Species | room: F64 {
  tree        | 75.0
  bush        | 55.0
  flowers     | 22.0
  grass       | 16.0
}

type Plant { species: Species, at: Point, size: F64, shade: Int }

pub view Ground(chart: Chart, paths: [Footpath]) {
  live lines = paths.map(path => chart.path_line(path))
  live plants = scatter(chart.places, @lines.flat_map(line => line))

  <g aria-hidden="true">
    for i, line in @lines key i {
      <polyline class="verge" points={svg_points(line)}/>
      <polyline class="footpath" points={svg_points(line)}/>
      <polyline class="pebbles" points={svg_points(line)}/>
    }
    for i, place in chart.places[chart.house_count..] key i {
      <circle class="paving" cx={place.x} cy={place.y} r={crossing_radius}/>
      <circle class="cobbles" cx={place.x} cy={place.y} r="25" pathLength="90"/>
    }
    for i, plant in @plants key i { <Greenery plant={plant}/> }
  </g>
}

// The plants that find room to grow, from the back of the picture to the front.
fn scatter(places: [Point], path_points: [Point]) -> List<Plant> {
  var rng = random.new(path_points.size)
  var plants = List<Plant>()
  for _ in 0..seeds_sown {
    at = Point((rng.float() * 2.0 - 1.0) * reach, (rng.float() * 2.0 - 1.0) * reach)
    if plants.any(other => other.at.distance(at) < 76.0) { continue }
    room = min(nearest(places, at) - yard_radius, nearest(path_points, at) - 20.0)
    species = rng.choice(Species.all.filter(it => it.room <= room)) else continue
    plants.push(Plant { species, at, size: 0.8 + rng.float() * 0.4, shade: rng.below(3) })
  }

  plants.sorted_by(plant => plant.at.y)
}

fn nearest(points: [Point], to: Point) -> F64 {
  points.map(point => point.distance(to)).min() else reach
}

view Greenery(plant: Plant) {
  <g
    class="shade-{plant.shade}"
    transform="translate({plant.at.x} {plant.at.y}) scale({plant.size})"
  >
    match plant.species {
      :tree => {
        <ellipse class="shadow" cy="46" rx="40" ry="11"/>
        <path d="M-6 10H6L8 47H-8Z" fill="#8d6742"/>
        <path class="leaves" d="M-26 22A23 23 0 0 1-32-22 32 32 0 0 1 30-24 24 24 0 0 1 26 22Z"/>
        <path class="glint" d="M-20-24Q-15-41 2-42M10 4Q22 6 28-4"/>
      }
      :bush => {
        <ellipse class="shadow" cy="15" rx="34" ry="7"/>
        <path class="leaves" d="M-24 15A13 13 0 0 1-17-9 18 18 0 0 1 16-8 13 13 0 0 1 24 15Z"/>
        <path class="berries" d="M-18 4h0M-3-9h0M5 6h0M20 2h0"/>
      }
      :flowers => {
        <path class="stems" d="M-11 0V11M1-8V9M12 3V13"/>
        <path class="petals" d="M-11 0h0M1-8h0M12 3h0"/>
        <path class="pollen" d="M-11 0h0M1-8h0M12 3h0"/>
      }
      :grass => <path class="stems" d="M-5 6-9-3M0 6V-7M5 6 9-3"/>
    }
  </g>
}
