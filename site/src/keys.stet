// Playing, and making a lake, by keyboard.
import browser
import vectors { vec2 }
import widgets/shortcuts { Command, Listener }
import ./game
import ./navigation
import ./workshop

pub type Action = choose_next | nudge(x: F64, y: F64) | guides | hint | undo | cancel

pub const listed: List<Command<Action>> = [
  Command { id: :choose_next, label: "Choose the next upwelling", keys: "n" },
  Command { id: :guides, label: "Show or hide the guides", keys: "g" },
  Command { id: :hint, label: "Take a hint", keys: "h" },
  Command { id: :undo, label: "Undo", keys: "mod+z" },
  Command { id: :cancel, label: "Cancel a drag", keys: "escape" },
]

pub type Edit =
  | choose_next
  | nudge(x: F64, y: F64)
  | add_upwelling
  | add_cloud
  | anchor
  | remove
  | junctions
  | undo
  | cancel

pub const listed_edits: List<Command<Edit>> = [
  Command { id: :choose_next, label: "Choose the next upwelling or cloud", keys: "n" },
  Command { id: :add_upwelling, label: "Add an upwelling", keys: "u" },
  Command { id: :add_cloud, label: "Add a cloud", keys: "c" },
  Command { id: :anchor, label: "Anchor or free the chosen one", keys: "a" },
  Command { id: :remove, label: "Remove the chosen one", keys: "delete" },
  Command { id: :junctions, label: "Sketch junctions or cracks", keys: "j" },
  Command { id: :undo, label: "Undo", keys: "mod+z" },
  Command { id: :cancel, label: "Cancel a drag", keys: "escape" },
]

const directions = [("left", -1.0, 0.0), ("right", 1.0, 0.0), ("up", 0.0, -1.0), ("down", 0.0, 1.0)]

// The help describes these in one sentence, and so they have no labels.
fn arrows<T: Owned>(
  small_step: F64,
  large_step: F64,
  nudge: fn(F64, F64) -> T,
) -> List<Command<T>> {
  directions.flat_map(((key, x, y)) => [
    Command { id: nudge(x * small_step, y * small_step), label: "", keys: key },
    Command { id: nudge(x * large_step, y * large_step), label: "", keys: "shift+{key}" },
  ])
}

const game_arrows = arrows(4.0, 24.0, (x, y) => Action.nudge(x, y))

// One unit can make a draft fair. A Mac's Delete key sends Backspace.
const piece_keys = arrows(1.0, 20.0, (x, y) => Edit.nudge(x, y))
  + [Command { id: Edit.remove, label: "", keys: "backspace" }]

// The arrows scroll the page as usual while there's nothing for them to move.
live commands = if game.chosen is none or game.has_won() { listed } else { listed + game_arrows }
live edits = if workshop.chosen is none { listed_edits } else { listed_edits + piece_keys }

var listener = Listener()

pub fn press(event: KeyEvent) {
  // The listener leaves a text field its keys, but a read-only one isn't reported as one.
  key = KeyEvent { ..event, in_text_field: event.in_text_field or is_in_read_only_box() }
  if navigation.is_in_workshop { press_in_workshop(key) } else { press_in_game(key) }
}

pub fn is_in_read_only_box() -> Bool { document.active_element?.matches("[readonly]") == true }

fn press_in_game(event: KeyEvent) {
  command = @listener.press(event, @commands) else return
  match command {
    :choose_next => game.choose_next()
    :nudge(x, y) => game.nudge(vec2(x, y))
    :guides => game.toggle_guides()
    // A key that's held a moment too long mustn't give the whole lake away.
    :hint => if not event.repeat { game.take_hint() }
    :undo => game.undo_move()
    :cancel => game.cancel_drag()
  }
}

fn press_in_workshop(event: KeyEvent) {
  command = @listener.press(event, @edits) else return
  if event.repeat and command is :add_upwelling | :add_cloud | :anchor | :junctions { return }
  match command {
    :choose_next => workshop.choose_next()
    :nudge(x, y) => workshop.nudge(vec2(x, y))
    :add_upwelling => workshop.add_upwelling()
    :add_cloud => workshop.add_cloud()
    :anchor => workshop.toggle_anchor()
    :remove => workshop.remove_chosen()
    :junctions => workshop.show_junctions(not workshop.pattern.shows_junctions)
    :undo => workshop.undo_change()
    :cancel => workshop.cancel_drag()
  }
}
