// The keyboard's shortcuts.
import widgets/shortcuts { Command, Listener }
import ./game
import ./gestures

pub type Order = put_down | undo | redo | hint | send

pub const commands: List<Command<Order>> = [
  Command { id: :put_down, label: "Put the basket down", keys: "escape" },
  Command { id: :undo, label: "Undo", keys: "mod+z" },
  Command { id: :redo, label: "Redo", keys: "mod+shift+z" },
  Command { id: :hint, label: "Hint", keys: "?" },
  Command { id: :send, label: "Send the baskets", keys: "s" },
]

var listener = Listener()

pub fn press(key: KeyEvent) {
  order = @listener.press(key, commands) else return tap_by_initial(key)
  match order {
    :put_down => gestures.cancel()
    :undo => game.undo()
    :redo => game.redo()
    :hint => game.show_hint()
    :send => game.send()
  }
}

fn tap_by_initial(key: KeyEvent) {
  if key.ctrl or key.meta or key.alt or key.repeat or not game.is_planning { return }
  house = game.town.houses.find_where(it => it.name.first_bytes(1).equals_no_case_ascii(key.key))
    else return

  // Delete acts on the house that has the focus.
  Window.focus("spot-{house}")
  gestures.tap(house)
}
