// The keyboard's shortcuts.
import extra/gestures { Motion }
import widgets/shortcuts { Command }
import ../editing/grips
import ../geometry/point { point }
import ./planner
import ./pointing { Tool }

pub type Action =
  | undo
  | redo
  | escape
  | remove
  | pick(Tool)
  | nudge(east: F64, north: F64)
  | pan(right: F64, down: F64)
  | zoom(F64)

pub live available = if planner.chosen is some(:part(_)) {
  general + part_commands
} else if pointing.is_fitted {
  general
} else {
  general + pan_commands
}

pub const general: List<Command<Action>> = [
  Command { id: :pick(:move), label: "Move things", keys: "m" },
  Command { id: :pick(:road), label: "Draw a road", keys: "r" },
  Command { id: :pick(:stream), label: "Draw the stream", keys: "s" },
  Command { id: :pick(:water), label: "Place the water point", keys: "w" },
  Command { id: :zoom(0), label: "Fit the whole field", keys: "0" },
  Command { id: :undo, label: "Undo", keys: "mod+z" },
  Command { id: :redo, label: "Redo", keys: "mod+shift+z" },
  Command { id: :escape, label: "Give up a drag", keys: "escape" },
]

const part_commands: List<Command<Action>> = [
  Command { id: :remove, label: "Remove", keys: "delete" },
  Command { id: :remove, label: "Remove", keys: "backspace" },
  Command { id: :nudge(0, 1), label: "Move a metre north", keys: "up" },
  Command { id: :nudge(0, -1), label: "Move a metre south", keys: "down" },
  Command { id: :nudge(1, 0), label: "Move a metre east", keys: "right" },
  Command { id: :nudge(-1, 0), label: "Move a metre west", keys: "left" },
]

// These move the map under its frame by so many pixels.
const pan_commands: List<Command<Action>> = [
  Command { id: :pan(0, 60), label: "Look north", keys: "up" },
  Command { id: :pan(0, -60), label: "Look south", keys: "down" },
  Command { id: :pan(-60, 0), label: "Look east", keys: "right" },
  Command { id: :pan(60, 0), label: "Look west", keys: "left" },
]

pub fn run(command: Action) {
  match command {
    :undo => planner.undo()
    :redo => planner.redo()
    :escape => pointing.escape()
    :pick(tool) => pointing.pick_tool(tool)
    :pan(right, down) => pointing.pan_and_zoom(Motion { x: 0, y: 0, dx: right, dy: down })
    :zoom(scale) => pointing.zoom(scale)
    :remove => if planner.chosen is some(:part(part)) { planner.remove(part) }
    :nudge(east, north) => if planner.chosen is some(:part(part)) {
      planner.change(
        (edit plan) => grips.drag(edit plan, :whole(part), point(0, 0), point(east, north), 0)
      )
    }
  }
}
