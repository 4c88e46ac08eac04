// The keys that move about the grid and fill it in.
import widgets/shortcuts { Command }
import ../cursor
import ../rules/show { Role, Wing }

pub type GridAction = cast(Role?) | leave_by(Wing) | toggle_pin | move(columns: Int, rows: Int)

// These are the ones that the help lists.
pub const typing_keys: List<Command<GridAction>> = [
  Command { id: :cast(:sings), label: "Sings", keys: "s" },
  Command { id: :cast(:speaks), label: "Speaks (talks)", keys: "t" },
  Command { id: :cast(:dances), label: "Dances", keys: "d" },
  Command { id: :cast(none), label: "Not in this number", keys: "delete" },
  Command { id: :leave_by(:left), label: "Leaves stage left", keys: "l" },
  Command { id: :leave_by(:right), label: "Leaves stage right", keys: "r" },
  Command { id: :toggle_pin, label: "Pin or unpin the mic", keys: "p" },
]

const other_keys: List<Command<GridAction>> = [
  Command { id: :cast(none), label: "Not in this number", keys: "backspace" },
  Command { id: :move(-1, 0), label: "Previous number", keys: "left" },
  Command { id: :move(1, 0), label: "Next number", keys: "right" },
  Command { id: :move(0, -1), label: "Previous performer", keys: "up" },
  Command { id: :move(0, 1), label: "Next performer", keys: "down" },
]

pub const grid_keys = typing_keys + other_keys

pub fn perform(wanted: GridAction) {
  match wanted {
    :cast(role) => cursor.set_role(role)
    :leave_by(wing) => cursor.set_exit(wing)
    :toggle_pin => cursor.toggle_pin()
    :move(columns, rows) => cursor.move_by(columns, rows)
  }
}
