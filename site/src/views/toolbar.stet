// The bar below the map, with the tally, the latest remark and the buttons.
import icons { Icon }
import ../address
import ../game
import ../gestures
import ../neighborhood { Neighborhood }
import ../rules/trade { left_out, trades }
import ../save

pub view Toolbar() {
  <footer>
    <Tally/>
    <p role="status">{gestures.prompt else game.remark}</p>
    <div class="buttons">
      match game.phase {
        :planning => <PlanningButtons/>
        :delivering => <button class="primary" disabled>"Night is falling…"</button>
        :delivered => <OutcomeButtons/>
      }
    </div>
  </footer>
}

view Tally() {
  live trading = trades(gestures.preview).size
  live total = game.town.houses.size

  <div class="tally" style.--share="{100 * @trading / @total}%">
    <b>"{@trading}/{@total}"</b>
    <small>"in loops"</small>
  </div>
}

view PlanningButtons() {
  <button class="ghost" disabled={not game.history.can_undo()} on.click={game.undo()}>
    <Icon name={icons.undo_2}/><span class="wordy">"Undo"</span>
  </button>
  <button class="ghost" disabled={not game.history.can_redo()} on.click={game.redo()}>
    <Icon name={icons.redo_2}/><span class="wordy">"Redo"</span>
  </button>
  <button class="ghost" disabled={game.plan.arrows.is_empty()} on.click={game.clear()}>
    <Icon name={icons.eraser}/><span class="wordy">"Clear"</span>
  </button>
  <button class="ghost" on.click={game.show_hint()}>
    <Icon name={icons.lightbulb}/><span class="wordy">"Hint"</span>
  </button>
  <button class="primary" class.ready={left_out(game.plan).is_empty()} on.click={game.send()}>
    "Send the baskets"
  </button>
}

// Where to go after a win, and what the button calls it.
fn next_to_win() -> (Neighborhood, Text)? {
  match game.here {
    :day(today) => {
      next = try save.diary.next_to_win(today)
      (:day(next), "August {next}")
    }
    :visit(visit) => {
      next = try save.travels.next_to_win(visit)
      (:visit(next), "number {next.number}")
    }
  }
}

view OutcomeButtons() {
  if game.is_won and next_to_win() is some((next, words)) {
    <button class="ghost" on.click={game.replan()}>"Back to the plan"</button>
    <button class="primary" autofocus on.click={address.go_to(next)}>"On to {words}"</button>
  } else {
    <button class="primary" autofocus on.click={game.replan()}>"Back to the plan"</button>
  }
}
