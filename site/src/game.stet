// The state of the game, and everything that changes it.
import extra/undo as steps
import ./address
import ./backup { Backup }
import ./gestures
import ./hints { Hint, hint_for }
import ./neighborhood { Neighborhood }
import ./remarks
import ./rules/arrow { Arrow }
import ./rules/plan { Plan }
import ./rules/town { Spot }
import ./rules/trade { left_out, trades }
import ./save

pub type Phase = planning | delivering | delivered

pub var here: Neighborhood = address.asked_for() else save.latest
pub var puzzle = @here.puzzle()
pub var plan = saved_plan()
pub var history = steps.History<Plan>.new()
pub var remark: Text = @here.opening()
pub var hint: Hint? = none
pub var phase = Phase.planning

// How far the baskets have gone, from 0 to 1.
pub var journey = 0.0

pub live town = @plan.town
pub live is_planning = @phase == :planning
pub live is_won = @phase == :delivered and left_out(@plan).is_empty()

// Saved arrows are drawn afresh, so they're held to the same rules as new ones.
fn saved_plan() -> Plan { @puzzle.blank_plan().adding(save.arrows_in(@here)) }

// The save may have been changed by another tab, or have come back after a crash.
pub fn follow_save() {
  if saved_plan() != @plan { load_plan() }
}

fn load_plan() {
  @plan = saved_plan()
  @history.clear()
  enter(:planning, @here.opening())
}

pub fn open(chosen: Neighborhood) {
  save.note_opened(chosen)
  @here = chosen
  @puzzle = chosen.puzzle()
  load_plan()
}

pub fn carry_on_from(backup: Backup) {
  save.restore(backup)
  address.go_to(backup.open)
  open(backup.open)
  @remark = "Your progress is loaded."
}

// No other play changes arrows. A save replaces all of the neighborhood's, so this first takes in
// any that the tab hasn't heard of. `move` returns what to say, or none if there was nothing to do.
fn make_move(move: fn() -> Text?) {
  save.read_again()
  news = move() else return
  save.note_arrows(@here, @plan.arrows)
  enter(:planning, news)
}

pub fn draw(gifts: [Arrow]) {
  if gifts.is_empty() { return }
  make_move(() => {
    news = remarks.on_draw(@plan, gifts)

    // Going over arrows that are already there isn't a step to undo.
    if not gifts.all(gift => @plan.arrows.has(gift)) {
      @history.change(edit @plan, it => it = it.adding(gifts))
    }

    news
  })
}

pub fn erase(giver: Spot) {
  if not @is_planning or @plan.arrow_from(giver) is none { return }
  make_move(() => {
    @history.change(edit @plan, it => it.erase(giver))
    remarks.on_erase(@town, giver)
  })
}

pub fn clear() {
  make_move(() => {
    @history.change(edit @plan, it => it = Plan(it.town))
    @here.opening()
  })
}

pub fn undo() {
  make_move(() => if @history.undo(edit @plan) { "Undone." } else { none })
}

pub fn redo() {
  make_move(() => if @history.redo(edit @plan) { "Redone." } else { none })
}

pub fn show_hint() {
  if not @is_planning { return }
  gestures.cancel()
  @hint = hint_for(@plan, @puzzle.solution)
  @remark = @hint?.words else remarks.all_in_loops
}

pub fn send() {
  if not @is_planning { return }
  save.read_again()
  save.note_outcome(@here, @plan.arrows, left_out(@plan).size)
  @journey = 0.0
  enter(:delivering, remarks.on_send(@plan))
}

pub fn replan() {
  save.read_again()
  enter(:planning, "Tap an arrow to erase it, or draw another over it.")
}

task deliver {
  run while @phase == :delivering

  // With no baskets to watch, there's only a pause.
  length_ms = if trades(@plan).is_empty() { 1500.0 } else { 3500.0 }
  start = await Window.next_frame()
  while @journey < 1.0 {
    now = await Window.next_frame()
    @journey = min((now - start) / length_ms, 1.0)
  }

  enter(:delivered, remarks.on_delivery(@plan))
}

// Every change ends here, so a gesture never outlives the plan that it began on.
fn enter(next: Phase, news: Str) {
  gestures.cancel()
  @hint = none
  @phase = next
  @remark = news
}
