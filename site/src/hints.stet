// Advice that starts from the player's own arrows.
import ./remarks
import ./rules/arrow { Arrow }
import ./rules/plan { Plan }
import ./rules/search { completion, is_open, open_gifts }

pub type Advice = draw | erase

pub data Hint { advice: Advice, arrow: Arrow, words: Text }

// Returns none if everyone is in a loop already.
pub fn hint_for(plan: Plan, solution: Plan) -> Hint? {
  // A hint never suggests an unwanted gift, or one that would cost the player an arrow, and never
  // asks for an arrow to be erased that isn't there.
  claim if result is some(hint) {
    match hint.advice {
      :draw => is_open(hint.arrow, plan)
      :erase => plan.arrows.has(hint.arrow)
    }
  }

  remaining = completion(plan) else return mistake(plan, solution)
  choices = open_gifts(plan)
  for arrow in remaining {
    words = why_forced(arrow, choices, plan) else continue
    return Hint { advice: :draw, arrow, words }
  }

  arrow = try remaining.first()
  surplus = plan.town.surplus_label(arrow.giver())
  Hint { advice: :draw, arrow, words: "Take {surplus} to {plan.town.name(arrow.receiver())}." }
}

// A reason that the player could have seen, if there's a simple one.
fn why_forced(gift: Arrow, choices: [Arrow], plan: Plan) -> Text? {
  (surplus, receiver) = (plan.town.surplus_label(gift.giver()), plan.town.name(gift.receiver()))
  if choices.all(other => other.giver() != gift.giver() or other.receiver() == gift.receiver()) {
    "Only {receiver} can still take {surplus}."
  } else if choices.all(
    other => other.receiver() != gift.receiver() or other.giver() == gift.giver()
  ) {
    "All that {receiver} can still hope for is {surplus}."
  } else {
    none
  }
}

// A plan that can't be finished has strayed from the planted solution somewhere.
fn mistake(plan: Plan, solution: Plan) -> Hint {
  town = plan.town
  if plan.arrows.first_where(it => not it.is_wanted(town)) is some(arrow) {
    return Hint { advice: :erase, arrow, words: remarks.on_unwanted(town, arrow) }
  }

  strays = plan.arrows.filter(it => not solution.arrows.has(it))
  if strays.first_where(it => solution.arrow_to(it.receiver())?.giver() != it.giver())
      is some(arrow) {
    gift = "{town.name(arrow.receiver())} gets {town.surplus_label(arrow.giver())}"
    return Hint { advice: :erase, arrow, words: "If {gift}, somebody will be left out." }
  }

  arrow = obstacle_among(strays, plan)
  words = "{town.name(arrow.giver())}'s arrow goes to the right house, but try another route."
  Hint { advice: :erase, arrow, words }
}

// Some other routes are harmless, so this looks for one that's in the way.
fn obstacle_among(strays: [Arrow], plan: Plan) -> Arrow {
  if strays.first_where(it => is_only_obstacle(it, plan)) is some(arrow) { return arrow }

  // Several are. If they're all erased in turn, the one that frees the plan is among them.
  var rest = copy plan
  for stray in strays {
    if is_only_obstacle(stray, rest) { return stray }
    rest.erase(stray.giver())
  }

  panic("the solution can't be finished")
}

fn is_only_obstacle(arrow: Arrow, plan: Plan) -> Bool {
  var without = copy plan
  without.erase(arrow.giver())
  completion(without) is not none
}
