// The state of the game, and everything that changes it.
import extra/undo as steps
import ./gestures
import ./puzzles/august { puzzle_for }
import ./remarks
import ./rules/arrow { Arrow }
import ./rules/plan { Plan }
import ./rules/town { Spot }

pub var puzzle = puzzle_for(1)
pub var plan = @puzzle.blank_plan()
pub var history = steps.History<Plan>.new()
pub var remark: Text = remarks.opening

pub live town = @plan.town

pub fn draw(gifts: [Arrow]) {
  if gifts.is_empty() { return }
  news = remarks.on_draw(@plan, gifts)

  // Going over arrows that are already there isn't a step to undo.
  if not gifts.all(gift => @plan.arrows.has(gift)) {
    @history.change(edit @plan, it => it = it.adding(gifts))
  }

  after_change(news)
}

pub fn erase(giver: Spot) {
  if @plan.arrow_from(giver) is none { return }
  @history.change(edit @plan, it => it.erase(giver))
  after_change(remarks.on_erase(@town, giver))
}

pub fn clear() {
  @history.change(edit @plan, it => it = Plan(it.town))
  after_change(remarks.opening)
}

pub fn undo() {
  if @history.undo(edit @plan) { after_change("Undone.") }
}

pub fn redo() {
  if @history.redo(edit @plan) { after_change("Redone.") }
}

fn after_change(news: Str) {
  gestures.cancel()
  @remark = news
}
