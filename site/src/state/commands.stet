// The keyboard's shortcuts.
import widgets/shortcuts { Command }
import ./hand

type Action = undo | redo | earlier | later | safe_earlier | safe_later | let_go

const anytime: List<Command<Action>> = [
  Command { id: :undo, label: "Undo", keys: "mod+z" },
  Command { id: :redo, label: "Redo", keys: "mod+shift+z" },
]

pub const while_holding: List<Command<Action>> = [
  Command { id: :earlier, label: "Half an hour earlier", keys: "left" },
  Command { id: :later, label: "Half an hour later", keys: "right" },
  Command { id: :safe_earlier, label: "Earlier safe place", keys: "shift+left" },
  Command { id: :safe_later, label: "Later safe place", keys: "shift+right" },
  Command { id: :let_go, label: "Put the step back", keys: "escape" },
] + anytime

var listener = shortcuts.Listener()

pub fn press(key: KeyEvent) {
  available = if hand.held is none { anytime } else { while_holding }
  chosen = @listener.press(key, available) else return
  match chosen {
    :undo => hand.undo()
    :redo => hand.redo()
    :earlier => hand.step_among(hand.reachable, :earlier)
    :later => hand.step_among(hand.reachable, :later)
    :safe_earlier => hand.step_among(hand.lit, :earlier)
    :safe_later => hand.step_among(hand.lit, :later)
    :let_go => hand.let_go()
  }
}
