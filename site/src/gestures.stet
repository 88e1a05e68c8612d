// Turns drags and taps into arrows. The game hears nothing until a gesture is finished, so one
// that's interrupted leaves the plan as it was.
import ./game
import ./point { Point }
import ./remarks
import ./rules/stroke { Stroke }
import ./rules/town { Spot }

// A pointer that's down. It's a tap until it leaves the spot where it started.
data Press { pointer_id: Int, start: Spot, stroke: Stroke, dragged_to: Point? = none }

var press: Press? = none

// A pointer that's down on an arrow. It's a tap until it has moved further than a finger wobbles.
data ArrowPress { pointer_id: Int, giver: Spot, start: Point }

const most_wobble = 40.0

var arrow_press: ArrowPress? = none

// An arrow that has been begun, and is waiting for the next tap.
var waiting: Stroke? = none

// What the page says while it's waiting for that tap.
pub var prompt: Text? = none

pub live dragged_to = @press?.dragged_to

pub live stroke = if @waiting is none or @dragged_to is not none {
  @press?.stroke
} else {
  @waiting
}

// The plan as it would be if the player let go now.
pub live preview = game.plan.adding(@stroke?.gifts else [])

pub fn cancel() {
  @press = none
  @arrow_press = none
  @waiting = none
  @prompt = none
}

fn wait_at(trail: [Spot]) {
  @waiting = Stroke { gifts: [], trail }
  @prompt = remarks.on_pick_up(game.town, trail[0])
}

pub fn tap(spot: Spot) {
  if not game.is_planning { return }
  begun = copy @waiting else {
    if game.town.is_house(spot) { wait_at([spot]) }
    return
  }

  if spot == begun.giver() { return cancel() }
  lit = if game.hint is some(hint) and hint.advice == :draw { some(hint.arrow) } else { none }
  longer = begun.choosing(spot, game.plan, lit) else {
    @prompt = remarks.on_no_way(game.town, begun.giver())
    return
  }

  if longer.gifts.is_empty() { wait_at(longer.trail) } else { game.draw(longer.gifts) }
}

pub fn pointer_down(pointer_id: Int, spot: Spot?) {
  if not game.is_planning { return }

  // A second finger mustn't take over from the first.
  if @press is some(press) and press.pointer_id != pointer_id { return }
  @arrow_press = none
  start = spot else return cancel()
  begun = if game.town.is_house(start) {
    Stroke(start)
  } else {
    @waiting?.reaching(start, game.plan)
  }

  @press = begun.map(it => Press { pointer_id, start, stroke: it })
}

pub fn pointer_down_on_arrow(pointer_id: Int, giver: Spot, start: Point) {
  @arrow_press = ArrowPress { pointer_id, giver, start }
}

pub fn pointer_move(pointer_id: Int, spot: Spot?, point: Point) {
  if @arrow_press is some(held)
      and held.pointer_id == pointer_id
      and held.start.distance(point) > most_wobble {
    @arrow_press = none
  }

  if edit @press is some(press) and press.pointer_id == pointer_id {
    if press.dragged_to is none and spot == press.start { return }
    press.dragged_to = point
    press.stroke = press.stroke.reaching(spot else return, game.plan) else return
  }
}

pub fn pointer_up(pointer_id: Int, spot: Spot?) {
  if @arrow_press is some(held) and held.pointer_id == pointer_id {
    @arrow_press = none
    return game.erase(held.giver)
  }

  ended = copy @press else return
  if ended.pointer_id != pointer_id { return }
  @press = none
  if ended.dragged_to is none { return tap(ended.start) }

  cancel()
  game.draw(ended.stroke.gifts)

  // An arrow that's let go on a crossing waits there, to be carried on.
  if ended.stroke.trail.size > 1 and spot == ended.stroke.tip() { wait_at(ended.stroke.trail) }
}
