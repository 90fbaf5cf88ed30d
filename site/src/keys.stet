// Playing, and making a lake, by keyboard.
import vectors { vec2 }
import widgets/shortcuts { Command, Listener }
import ./game
import ./navigation
import ./workshop

// The help shows the keys that are `listed`. The others need something to be chosen, so the arrows
// scroll the page as usual while there's nothing for them to move.
pub data Keymap<T> { listed: List<Command<T>>, for_chosen: List<Command<T>> }

fn Keymap.commands<T: Copy + Owned>(self, has_chosen: Bool) -> List<Command<T>> {
  if has_chosen { @listed + @for_chosen } else { @listed }
}

pub type GameKey = choose_next | nudge(x: F64, y: F64) | guides | hint | undo | cancel

pub const game_keys: Keymap<GameKey> = Keymap {
  listed: [
    Command { id: :choose_next, label: "Choose the next upwelling", keys: "n" },
    Command { id: :guides, label: "Show or hide the guides", keys: "g" },
    Command { id: :hint, label: "Take a hint", keys: "h" },
    Command { id: :undo, label: "Undo", keys: "mod+z" },
    Command { id: :cancel, label: "Cancel a drag", keys: "escape" },
  ],
  for_chosen: arrows(4.0, 24.0, (x, y) => GameKey.nudge(x, y)),
}

pub type WorkshopKey =
  | choose_next
  | nudge(x: F64, y: F64)
  | add_upwelling
  | add_cloud
  | anchor
  | remove
  | junctions
  | undo
  | cancel

pub const workshop_keys: Keymap<WorkshopKey> = Keymap {
  listed: [
    Command { id: :choose_next, label: "Choose the next upwelling or cloud", keys: "n" },
    Command { id: :add_upwelling, label: "Add an upwelling", keys: "u" },
    Command { id: :add_cloud, label: "Add a cloud", keys: "c" },
    Command { id: :anchor, label: "Anchor or free the chosen one", keys: "a" },
    Command { id: :remove, label: "Remove the chosen one", keys: "delete" },
    Command { id: :junctions, label: "Sketch junctions or cracks", keys: "j" },
    Command { id: :undo, label: "Undo", keys: "mod+z" },
    Command { id: :cancel, label: "Cancel a drag", keys: "escape" },
  ],
  // One unit can make a draft fair. A Mac's Delete key sends Backspace.
  for_chosen: arrows(1.0, 20.0, (x, y) => WorkshopKey.nudge(x, y))
    + [Command { id: WorkshopKey.remove, label: "", keys: "backspace" }],
}

const directions = [("left", -1.0, 0.0), ("right", 1.0, 0.0), ("up", 0.0, -1.0), ("down", 0.0, 1.0)]

// The help describes these in one sentence, and so they have no labels.
fn arrows<T: Owned>(
  small_step: F64,
  large_step: F64,
  nudge: fn(F64, F64) -> T,
) -> List<Command<T>> {
  directions.flat_map(((key, x, y)) => [
    Command { id: nudge(x * small_step, y * small_step), label: "", keys: key },
    Command { id: nudge(x * large_step, y * large_step), label: "", keys: "shift+{key}" },
  ])
}

live game_commands = game_keys.commands(game.chosen is not none and not game.has_won())
live workshop_commands = workshop_keys.commands(workshop.chosen is not none)

var listener = Listener()

pub fn press(event: KeyEvent) {
  if navigation.is_in_workshop { press_in_workshop(event) } else { press_in_game(event) }
}

fn press_in_game(event: KeyEvent) {
  command = @listener.press(event, @game_commands) else return
  match command {
    :choose_next => game.choose_next()
    :nudge(x, y) => game.nudge(vec2(x, y))
    :guides => game.toggle_guides()
    // A key that's held a moment too long mustn't give the whole lake away.
    :hint => if not event.repeat { game.take_hint() }
    :undo => game.undo_move()
    :cancel => game.cancel_drag()
  }
}

fn press_in_workshop(event: KeyEvent) {
  command = @listener.press(event, @workshop_commands) else return
  if event.repeat and command is :add_upwelling | :add_cloud | :anchor | :junctions { return }
  match command {
    :choose_next => workshop.choose_next()
    :nudge(x, y) => workshop.nudge(vec2(x, y))
    :add_upwelling => workshop.add_upwelling()
    :add_cloud => workshop.add_cloud()
    :anchor => workshop.toggle_anchor()
    :remove => workshop.remove_chosen()
    :junctions => workshop.show_junctions(not workshop.pattern.shows_junctions)
    :undo => workshop.undo_change()
    :cancel => workshop.cancel_drag()
  }
}
