// Changing a role or an exit from a cell of the grid, which may be in an understudy's row.
import ./night { Night }
import ./show { Cell, Id, Role, Show, Wing }

// A role of none takes the performer out of the number.
pub type PartEdit = role(Role?) | exit(Wing)

// Whose part the cell shows, if it's one that this row's performer is covering.
pub fn covered_owner(night: Night, cell: Cell) -> Id? {
  owner = (try night.appearance(cell.number, cell.performer)).cell.performer
  if owner == cell.performer { none } else { owner }
}

pub fn edit_part(edit show: Show, cell: Cell, change: PartEdit) {
  // The harm itself: nothing done in one row removes anyone else's part, or changes it at all.
  claim show.numbers.size == old show.numbers.size and every place, was in old show.numbers {
    every other: Id {
      other == cell.performer or show.numbers[place].parts.get(other) == was.parts.get(other)
    }
  }

  target = Cell { ..cell, performer: covered_owner(Night.of(show), cell) else cell.performer }
  match change {
    :role(role) => show.set_role(target, role)
    :exit(wing) => show.set_exit(target, wing)
  }
}
