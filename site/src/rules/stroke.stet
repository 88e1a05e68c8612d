// A line that the player is in the middle of drawing. It may run through several houses.
import ./arrow { Arrow }
import ./crops { Crop }
import ./plan { Plan }
import ./rulebook { compete, keeps_to_the_paths, pushes_aside }
import ./search { walks_from }
import ./town { Spot, Town }

// `gifts` are the arrows that it has finished. `trail` has the last house that it reached, and the
// crossings that it has passed since.
pub data Stroke { gifts: List<Arrow>, trail: List<Spot> } where trail.size >= 1

pub fn Stroke.new(house: Spot) -> Stroke { Stroke { gifts: [], trail: [house] } }

pub fn Stroke.giver(self) -> Spot { @trail[0] }

pub fn Stroke.tip(self) -> Spot { @trail[@trail.size - 1] }

pub fn Stroke.crop(self, town: Town) -> Crop { town.houses[@giver()].surplus }

pub fn Stroke.is_closed(self) -> Bool { @gifts.any(gift => gift.giver() == @giver()) }

// The stroke once it has gone on, or backed up, to `spot`. It's none if there's no way there.
pub fn Stroke.reaching(self, spot: Spot, plan: Plan) -> Stroke? {
  if @trail.find(spot) is some(at) { return Stroke { gifts: @gifts, trail: @trail[..at + 1] } }

  // A spot that has just been passed means backing up, unless an unused path leads right to it.
  way = @way_to(spot, plan)
  if way?.stops.size != 2 and @backed_up_to(spot) is some(shorter) { return shorter }

  stops = @trail + (try way).stops[1..]
  if not plan.town.is_house(spot) { return Stroke { gifts: @gifts, trail: stops } }
  Stroke { gifts: @gifts + [Arrow { stops }], trail: [spot] }
}

// The stroke once `spot` has been chosen, by a tap or a key. It's none if there's no way there.
// `lit` is an arrow that a hint says to draw.
pub fn Stroke.choosing(self, spot: Spot, plan: Plan, lit: Arrow? = none) -> Stroke? {
  if @trail.size > 1 or not plan.town.is_house(spot) { return @reaching(spot, plan) }

  // Two houses, with no crossing chosen between them, say nothing of the route.
  is_hinted = lit?.giver() == @giver() and lit?.receiver() == spot
  way = try if is_hinted { copy lit } else { @clearest_way_to(spot, plan) }
  Stroke { gifts: @gifts + [way], trail: [spot] }
}

// It joins the same houses, and pushes fewer arrows aside, or as many by a way that's no longer.
spec fn is_as_good(gift: Arrow, route: Arrow, plan: Plan) -> Bool {
  gift.stops.first() == route.stops.first()
    and gift.stops.last() == route.stops.last()
    and (plan.arrows.count(it => pushes_aside(gift, it)), gift.stops.size)
      <= (plan.arrows.count(it => pushes_aside(route, it)), route.stops.size)
}

pub proof fn a_hints_two_houses_are_joined_by_its_route(plan: Plan, lit: Arrow) {
  require keeps_to_the_paths(lit, plan.town)
  claim if Stroke(lit.giver()).choosing(lit.receiver(), plan, lit) returns stroke {
    stroke?.gifts is some([gift]) and gift == lit
  }
}

// `route` is any way to join the two houses, and any hint is about another pair.
pub proof fn two_houses_are_joined_by_the_best_route(plan: Plan, route: Arrow, lit: Arrow?) {
  require keeps_to_the_paths(route, plan.town)
  require lit?.giver() != route.giver() or lit?.receiver() != route.receiver()
  claim if Stroke(route.giver()).choosing(route.receiver(), plan, lit) returns stroke {
    stroke?.gifts is some([gift]) and is_as_good(gift, route, plan)
  }
}

pub proof fn no_arrow_is_pushed_off_its_path_if_a_route_is_free(
  plan: Plan,
  free: Arrow,
  lit: Arrow?,
) {
  require keeps_to_the_paths(free, plan.town)
  require every other in plan.arrows { not pushes_aside(free, other) }
  require lit?.giver() != free.giver() or lit?.receiver() != free.receiver()
  claim if Stroke(free.giver()).choosing(free.receiver(), plan, lit) returns stroke {
    stroke?.gifts is some(gifts)
      and if plan.adding(gifts) returns after {
        every other in plan.arrows {
          other.stops.first() == free.stops.first()
            or other.stops.last() == free.stops.last()
            or after.arrows.has(other)
        }
      }
  }

  two_houses_are_joined_by_the_best_route(plan, free, lit)
}

// Takes back the arrow that has just been finished, as far as `spot`.
fn Stroke.backed_up_to(self, spot: Spot) -> Stroke? {
  if @trail.size > 1 { return none }
  stops = (try @gifts.last()).stops
  at = try stops.find(spot)
  Stroke { gifts: @gifts[..@gifts.size - 1], trail: stops[..at + 1] }
}

// A single path is taken as what the player meant.
fn Stroke.way_to(self, spot: Spot, plan: Plan) -> Arrow? {
  step = Arrow { stops: [@tip(), spot] }
  if plan.town.neighbors(@tip()).has(spot) and @can_take(step) { return step }
  @clearest_way_to(spot, plan)
}

// The way from the tip that pushes the fewest other arrows aside, and of those the shortest.
fn Stroke.clearest_way_to(self, spot: Spot, plan: Plan) -> Arrow? {
  claim every route: Arrow {
    if self == Stroke(route.giver())
        and route.receiver() == spot
        and keeps_to_the_paths(route, plan.town) {
      result is some(way) and is_as_good(way, route, plan)
    }
  }

  walks = walks_from(plan.town, @tip()).map(stops => Arrow { stops })
  ways = walks.filter(way => way.receiver() == spot and @can_take(way))
  others = plan.adding(@gifts).arrows.filter(it => it.giver() != @giver() and it.receiver() != spot)
  prove every route: Arrow {
    if self == Stroke(route.giver())
        and route.receiver() == spot
        and keeps_to_the_paths(route, plan.town) {
      walks.has(route) and @can_take(route) and ways.has(route)
    }
  }

  prove every way in ways { way.giver() == @tip() and way.receiver() == spot }
  prove if @gifts.is_empty() {
    others == plan.arrows.filter(it => it.giver() != @giver() and it.receiver() != spot)
  }

  prove every way in ways {
    if @gifts.is_empty() and @trail.size == 1 {
      others.count(other => other.shares_path(way))
        == plan.arrows.count(it => pushes_aside(way, it))
    }
  } by {
    counts_what_is_pushed_aside(way, plan.arrows)
  }

  ways.min_by(way => (others.count(other => other.shares_path(way)), way.stops.size))
}

proof fn counts_what_is_pushed_aside(way: Arrow, arrows: [Arrow]) {
  claim arrows
      .filter(it => it.giver() != way.giver() and it.receiver() != way.receiver())
      .count(other => other.shares_path(way))
    == arrows.count(it => pushes_aside(way, it))

  if arrows.size > 0 {
    counts_what_is_pushed_aside(way, arrows[..arrows.size - 1])
    prove arrows == arrows[..arrows.size - 1] + [arrows[arrows.size - 1]]
    prove arrows[arrows.size - 1].clashes(way) == compete(arrows[arrows.size - 1], way)
  }
}

// A stroke never undoes its own arrows by going on, and it ends when it has closed a loop.
fn Stroke.can_take(self, way: Arrow) -> Bool {
  not @is_closed()
    and not way.stops[1..].any(stop => @trail.has(stop))
    and not @gifts.any(gift => gift.clashes(way))
}
