// What the page says about a move.
import ./rules/arrow { Arrow }
import ./rules/plan { Plan }
import ./rules/town { Spot, Town }
import ./rules/trade { left_out, trades }

pub const goal = "Get every house into a closed loop. Anyone who's left out gets zucchini."

// What's said as a day begins. The early days each teach one thing.
pub table opening(day: Int) -> Str {
  1     => "Drag each basket to a neighbor who's wishing for it, until every house is in a closed loop."
  2     => "Paths are too narrow to share. If two houses swap, one has to go by the crossing."
  3..=4 => "Start with a basket that only one neighbor wants, or a wish that only one can meet."
  8     => "It's National Sneak Some Zucchini onto Your Neighbor's Porch Day. Be careful."
  18    => "It gets harder from here. Before you take a path, ask who else needs it."
  31    => "It's the last day of August, and the zucchini are the size of canoes."
  else  => goal
}

pub const all_in_loops = "Everyone's in a loop. Send the baskets!"

pub fn on_pick_up(town: Town, house: Spot) -> Text { "Who gets {town.surplus_label(house)}?" }

pub fn on_no_way(town: Town, giver: Spot) -> Text {
  "{town.name(giver)}'s basket can't get there. It keeps to the paths, and out of other yards."
}

pub fn on_erase(town: Town, giver: Spot) -> Text { "{town.name(giver)}'s arrow is erased." }

// `gifts` are one stroke's arrows, in order, and there's at least one.
pub fn on_draw(before: Plan, gifts: [Arrow]) -> Text {
  news = state_of_chain(before.adding(gifts), gifts[0])
  pushed_aside = before.arrows.filter(arrow => {
    gifts.all(gift => gift.giver() != arrow.giver()) and gifts.any(gift => gift.clashes(arrow))
  })

  // There's no room to give a reason for each.
  if pushed_aside.size > 1 {
    owners = pushed_aside.map(arrow => "{before.town.name(arrow.giver())}'s")
    return "{listed(owners)} arrows gave way. {news}"
  }

  loser = pushed_aside.first() else return news
  reason = if gifts.any(gift => gift.receiver() == loser.receiver()) {
    "{before.town.name(loser.receiver())} takes only one basket"
  } else {
    "That path is too narrow to share"
  }

  "{reason}, so {before.town.name(loser.giver())}'s arrow gave way. {news}"
}

fn state_of_chain(plan: Plan, first: Arrow) -> Text {
  if left_out(plan).is_empty() { return all_in_loops }
  chain = chain_from(plan, first)
  if trades(plan).has(first) { return "That closes a loop of {chain.size}." }

  end = chain[chain.size - 1].receiver()
  refused = chain.first_where(gift => not gift.is_wanted(plan.town))
    else return "Nobody gives until the loop is closed. {on_pick_up(plan.town, end)}"

  refusal = on_unwanted(plan.town, refused)
  if end == first.giver() { "The loop is closed, but won't trade. {refusal}" } else { refusal }
}

pub fn on_unwanted(town: Town, gift: Arrow) -> Text {
  "{town.name(gift.receiver())} doesn't want {town.surplus_label(gift.giver())}."
}

// Follows the arrows until they run out or come back round. They can't circle anywhere else, since
// no house receives twice.
fn chain_from(plan: Plan, first: Arrow) -> List<Arrow> {
  var chain: List<Arrow> = [first]
  while plan.arrow_from(chain[chain.size - 1].receiver()) is some(next) and next != first {
    chain.push(next)
  }

  chain
}

pub fn on_send(plan: Plan) -> Text {
  baskets = trades(plan).size
  if baskets == 0 { return "No loop can trade, so every basket stays home." }
  "{baskets} baskets set off into the dusk…"
}

pub fn on_delivery(plan: Plan) -> Text {
  names: List<Text> = left_out(plan).map(house => plan.town.name(house))
  if names.size == plan.town.houses.size {
    return "Nobody traded. There's zucchini on every porch."
  }

  match names {
    [] => "Everyone traded, and there's no zucchini on any porch. (Better check your own.)"
    [name] => "{name} was left out, and finds zucchini piled on the porch."
    else => "{listed(names)} were left out, and find zucchini on their porches."
  }
}

// As in "Ada, Ben and Cy".
fn listed(names: [Text]) -> Text {
  require names.size >= 2

  "{names[..names.size - 1].join(", ")} and {names[names.size - 1]}"
}
