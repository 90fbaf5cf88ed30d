// Playing by keyboard.
import vectors { vec2 }
import widgets/shortcuts { Command, Listener }
import ./game

const small_step = 4.0
const large_step = 24.0

pub type Action = choose_next | nudge(x: F64, y: F64) | guides | hint | undo | cancel

pub const listed: List<Command<Action>> = [
  Command { id: :choose_next, label: "Choose the next upwelling", keys: "n" },
  Command { id: :guides, label: "Show or hide the guides", keys: "g" },
  Command { id: :hint, label: "Take a hint", keys: "h" },
  Command { id: :undo, label: "Undo", keys: "mod+z" },
  Command { id: :cancel, label: "Cancel a drag", keys: "escape" },
]

// The help describes these in one sentence, and so they have no labels.
const arrows: List<Command<Action>> = [
  Command { id: :nudge(-small_step, 0.0), label: "", keys: "left" },
  Command { id: :nudge(small_step, 0.0), label: "", keys: "right" },
  Command { id: :nudge(0.0, -small_step), label: "", keys: "up" },
  Command { id: :nudge(0.0, small_step), label: "", keys: "down" },
  Command { id: :nudge(-large_step, 0.0), label: "", keys: "shift+left" },
  Command { id: :nudge(large_step, 0.0), label: "", keys: "shift+right" },
  Command { id: :nudge(0.0, -large_step), label: "", keys: "shift+up" },
  Command { id: :nudge(0.0, large_step), label: "", keys: "shift+down" },
]

// The arrows scroll the page as usual while there's nothing for them to move.
live commands = if game.chosen is none or game.has_won() { listed } else { listed + arrows }

var listener = Listener()

pub fn press(event: KeyEvent) {
  if game.shows_workshop { return }
  command = @listener.press(event, @commands) else return
  match command {
    :choose_next => game.choose_next()
    :nudge(x, y) => game.nudge(vec2(x, y))
    :guides => game.toggle_guides()
    // A key that's held a moment too long mustn't give the whole lake away.
    :hint => if not event.repeat { game.take_hint() }
    :undo => game.undo_move()
    :cancel => game.cancel_drag()
  }
}
