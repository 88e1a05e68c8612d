// The state of the game, and everything that changes it.
import extra/undo as steps
import ./gestures
import ./puzzles/august { puzzle_for }
import ./remarks
import ./rules/arrow { Arrow }
import ./rules/plan { Plan }
import ./rules/town { Spot }
import ./rules/trade { left_out, trades }

pub type Phase = planning | delivering | delivered

pub var puzzle = puzzle_for(1)
pub var plan = @puzzle.blank_plan()
pub var history = steps.History<Plan>.new()
pub var remark: Text = remarks.opening
pub var phase = Phase.planning

// How far the baskets have gone, from 0 to 1.
pub var journey = 0.0

pub live town = @plan.town
pub live is_planning = @phase == :planning
pub live is_won = @phase == :delivered and left_out(@plan).is_empty()

pub fn draw(gifts: [Arrow]) {
  if gifts.is_empty() { return }
  news = remarks.on_draw(@plan, gifts)

  // Going over arrows that are already there isn't a step to undo.
  if not gifts.all(gift => @plan.arrows.has(gift)) {
    @history.change(edit @plan, it => it = it.adding(gifts))
  }

  enter(:planning, news)
}

pub fn erase(giver: Spot) {
  if not @is_planning or @plan.arrow_from(giver) is none { return }
  @history.change(edit @plan, it => it.erase(giver))
  enter(:planning, remarks.on_erase(@town, giver))
}

pub fn clear() {
  @history.change(edit @plan, it => it = Plan(it.town))
  enter(:planning, remarks.opening)
}

pub fn undo() {
  if @history.undo(edit @plan) { enter(:planning, "Undone.") }
}

pub fn redo() {
  if @history.redo(edit @plan) { enter(:planning, "Redone.") }
}

pub fn send() {
  if not @is_planning { return }
  @journey = 0.0
  enter(:delivering, remarks.on_send(@plan))
}

pub fn replan() {
  enter(:planning, "Click an arrow to rub it out, or draw another over it.")
}

task deliver {
  run while @phase == :delivering

  // With no baskets to watch, there's only a pause.
  length_ms = if trades(@plan).is_empty() { 1500.0 } else { 3500.0 }
  start = await Window.next_frame()
  while @journey < 1.0 {
    now = await Window.next_frame()
    @journey = min((now - start) / length_ms, 1.0)
  }

  enter(:delivered, remarks.on_delivery(@plan))
}

// Every change ends here, so a gesture never outlives the plan that it began on.
fn enter(next: Phase, news: Str) {
  gestures.cancel()
  @phase = next
  @remark = news
}
