// Lays out a neighborhood's lots on a honeycomb, and runs paths between them.
import random { Rng }
import ../point { Point }
import ../rules/town { Footpath, Spot }

const lot_spacing = 260.0
const row_spacing = 218.0

// Lots are nudged by up to this much, so that the map doesn't look ruled.
const most_nudge = 9

// Each spot keeps at least this many paths, so that it has a choice to offer.
const fewest_paths = 3

// Where each spot is, and the paths that join them.
pub data Layout { places: List<Point>, paths: List<Footpath> }

// Rows are staggered, so a lot is two columns wide. Column 0 is the middle of the map.
type Lot { row: Int, column: Int }

fn Lot.touches(self, other: Lot) -> Bool {
  ((@row - other.row).abs(), (@column - other.column).abs()) is (0, 2) | (1, 1)
}

// `rows` has the number of lots in each row, which must differ by one from the row above.
pub fn lay_out(rows: [Int], crossing_count: Size, edit rng: Rng) -> Layout {
  lots = houses_first(honeycomb(rows), crossing_count, edit rng)
  places = lots.map(lot => place(lot, rows.size, edit rng))
  Layout { places, paths: thinned(every_path(lots), edit rng) }
}

fn honeycomb(rows: [Int]) -> List<Lot> {
  var lots = List<Lot>()
  for row, width in rows {
    for i in 0..width { lots.push(Lot { row, column: 2 * i + 1 - width }) }
  }

  lots
}

// Chooses the crossings, and moves them to the end. A corner has too few paths to be worth
// crossing.
fn houses_first(lots: [Lot], crossing_count: Size, edit rng: Rng) -> List<Lot> {
  busy_lots = lots.filter(lot => lots.count(other => other.touches(lot)) > fewest_paths)
  crossings = rng.sample(busy_lots, crossing_count)
  lots.filter(lot => not crossings.has(lot)) + crossings
}

fn place(lot: Lot, row_count: Int, edit rng: Rng) -> Point {
  x = F64(lot.column) * lot_spacing / 2.0
  y = F64(2 * lot.row + 1 - row_count) * row_spacing / 2.0
  Point(x + nudge(edit rng), y + nudge(edit rng))
}

fn nudge(edit rng: Rng) -> F64 { F64(rng.below(2 * most_nudge + 1) - most_nudge) }

fn every_path(lots: [Lot]) -> List<Footpath> {
  var paths = List<Footpath>()
  for high, lot in lots {
    for low in 0..high {
      if lots[low].touches(lot) { paths.push(Footpath(low, high)) }
    }
  }

  paths
}

// Lets the grass grow over as many as a sixth of the paths.
fn thinned(all_paths: [Footpath], edit rng: Rng) -> List<Footpath> {
  var paths: List<Footpath> = all_paths
  for path in rng.sample(all_paths, all_paths.size / 6) {
    if has_spare(paths, path.low) and has_spare(paths, path.high) {
      paths.retain(other => other != path)
    }
  }

  paths
}

fn has_spare(paths: [Footpath], spot: Spot) -> Bool {
  paths.count(path => path.other_end(spot) is not none) > fewest_paths
}
