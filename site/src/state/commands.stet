// The keyboard's shortcuts.
import widgets/shortcuts { Command }
import ../rules/pose { Heading }
import ./document
import ./dragging
import ./selection

pub type Action = undo | redo | let_go | remove | turn | join | nudge(Heading)

pub const anywhere: List<Command<Action>> = [
  Command { id: :undo, label: "Undo", keys: "mod+z" },
  Command { id: :redo, label: "Redo", keys: "mod+shift+z" },
]

// These are kept to the floor and its toolbars, so that the arrows still work elsewhere.
pub const on_the_floor: List<Command<Action>> = [
  Command { id: :turn, label: "Turn the piece", keys: "r" },
  Command { id: :join, label: "Join it to the nearest open end", keys: "j" },
  Command { id: :remove, label: "Remove it", keys: "delete" },
  Command { id: :remove, label: "Remove it", keys: "backspace" },
  Command { id: :let_go, label: "Cancel a drag, or deselect", keys: "escape" },
  Command { id: :nudge(:west), label: "Move it 100 mm left", keys: "left" },
  Command { id: :nudge(:east), label: "Move it 100 mm right", keys: "right" },
  Command { id: :nudge(:north), label: "Move it 100 mm up", keys: "up" },
  Command { id: :nudge(:south), label: "Move it 100 mm down", keys: "down" },
]

pub const all: List<Command<Action>> = anywhere + on_the_floor

pub fn perform(chosen: Action) {
  match chosen {
    :undo => document.step_back()
    :redo => document.step_forward()
    :let_go => if dragging.is_holding { dragging.cancel() } else { selection.select(none) }
    :remove => selection.remove()
    :turn => selection.turn()
    :join => selection.join()
    :nudge(heading) => selection.nudge(heading)
  }
}
