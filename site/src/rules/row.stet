// Changing a role or an exit from a cell of the grid, which may be in an understudy's row.
import ./night { Night }
import ./show { Cell, Id, Role, Show, Wing }

// A role of none takes the performer out of the number.
pub type PartEdit = role(Role?) | exit(Wing)

// Whose part the cell shows, if it's one that this row's performer is covering.
pub fn covered_owner(night: Night, cell: Cell) -> Id? {
  owner = (try night.appearance(cell.number, cell.performer)).cell.performer
  if owner == cell.performer { none } else { owner }
}

// If the cell shows a part that's being covered, this changes nothing, and returns its owner.
pub fn edit_part(edit show: Show, cell: Cell, change: PartEdit) -> Id? {
  claim if (old show).has_sound_ids() and Night.of(old show) returns night {
    every owner: Id {
      (result == owner)
        == (owner != cell.performer and any it in night.appearances {
          it.performer == cell.performer and it.cell == Cell { ..cell, performer: owner }
        })
    }
  }

  claim if result is not none { identical(show, old show) }

  // The harm itself: nothing done in one row removes anyone else's part, or changes it at all.
  claim show.numbers.size == old show.numbers.size and every place, was in old show.numbers {
    every other: Id {
      other == cell.performer or show.numbers[place].parts.get(other) == was.parts.get(other)
    }
  }

  if covered_owner(Night.of(show), cell) is some(owner) { return owner }
  match change {
    :role(role) => show.set_role(cell, role)
    :exit(wing) => show.set_exit(cell, wing)
  }

  none
}
