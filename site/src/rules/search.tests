import ./crops { Crop }
import ./sample { arrows, plan_of, spots, square }
import ./trade { left_out }

test "walks stop at houses, and go on through crossings" {
  expected = ["01", "03", "04", "041", "042", "043"]
  expect walks_from(square(), 0) == expected.map(walk => spots(walk))
}

test "open gifts are wanted, and keep clear of what's drawn" {
  expect open_gifts(plan_of("01 243")) == arrows("12 140 30")
}

test "a completion keeps the arrows that are there" {
  expect completion(plan_of("041 23"))?.sorted_by(it => it.giver()) == arrows("12 30")
  expect completion(plan_of("01 12 23 30")) == arrows("")
}

test "there's no completion after an unwanted gift, or one that strands a house" {
  expect completion(plan_of("03")) is none
  expect completion(plan_of("042")) is none
}

// Tries every way to choose one arrow from each of the four houses.
fn can_include_everyone(town: Town) -> Bool {
  from = town.house_spots().map(house => all_arrows(town).filter(it => it.giver() == house))
  any a in from[0] {
    any b in from[1] {
      any c in from[2] {
        any d in from[3] { left_out(Plan(town).adding([a, b, c, d])).is_empty() }
      }
    }
  }
}

test "the search agrees with trying everything" (closed_paths: [u8; 3], wishes: [Crop; 4]) {
  var town = square()
  for path in closed_paths { _ = town.paths.remove(path % town.paths.size) }
  for house, wish in wishes { town.houses[house].wishes.push(wish) }

  found = completion(Plan(town))
  expect (found is not none) == can_include_everyone(town)
  if found is some(gifts) { expect left_out(Plan(town).adding(gifts)).is_empty() }
}
