// Changing a role, an exit or a pin from a cell of the grid, which may be in an understudy's row.
import ./night { Appearance, Night, has_pin, pin_owner }
import ./show { Cell, Id, Mic, Number, Part, Role, Show, Wing }

// A role of none takes the performer out of the number.
pub type PartEdit = role(Role?) | exit(Wing)

// Whose part the cell shows, if it's one that this row's performer is covering.
pub fn covered_owner(night: Night, cell: Cell) -> Id? {
  owner = (try night.appearance(cell.number, cell.performer)).cell.performer
  if owner == cell.performer { none } else { owner }
}

// If the cell shows a part that's being covered, this changes nothing, and returns its owner.
pub fn edit_part(edit show: Show, cell: Cell, change: PartEdit) -> Id? {
  claim if (old show).has_sound_ids() and Night.of(old show) returns night {
    every owner: Id {
      (result == owner)
        == (owner != cell.performer and any it in night.appearances {
          it.performer == cell.performer and it.cell == Cell { ..cell, performer: owner }
        })
    }
  }

  claim if result is not none { identical(show, old show) }

  // The harm itself: nothing done in one row removes anyone else's part, or changes it at all.
  claim show.numbers.size == old show.numbers.size and every place, was in old show.numbers {
    every other: Id {
      other == cell.performer or show.numbers[place].parts.get(other) == was.parts.get(other)
    }
  }

  if covered_owner(Night.of(show), cell) is some(owner) { return owner }
  match change {
    :role(role) => show.set_role(cell, role)
    :exit(wing) => show.set_exit(cell, wing)
  }

  none
}

// An understudy with two parts in a number may have their pin from either, so that's the one to
// change.
pub fn set_pin(edit show: Show, appearance: Appearance, pin: Mic?) {
  claim has_only_repinned(old show, show, [appearance], pin)
  claim if (old show).is_skipped(appearance.cell.number) { identical(show, old show) }
  claim if pin is some(mic) { is_pinned_in(old show, show, appearance, mic) }

  if show.is_skipped(appearance.cell.number) { return }
  owner =
    pin_owner(show.cast, show.number(appearance.cell.number) else return, appearance.performer)
  cell = Cell { ..appearance.cell, performer: owner else appearance.cell.performer }
  if edit show.part(cell) is some(part) { part.pin = pin }
}

// Whether the only changes are that parts which are played in these appearances now have this pin.
pub spec fn has_only_repinned(
  before: Show,
  after: Show,
  appearances: [Appearance],
  pin: Mic?,
) -> Bool {
  after == (Show { ..before, numbers: after.numbers })
    and after.numbers.size == before.numbers.size
    and every place, was in before.numbers {
      now = after.numbers[place]
      now.id == was.id
        and now.title == was.title
        and now.running_time == was.running_time
        and now.pause == was.pause
        and now.is_skipped == was.is_skipped
        and every owner: Id {
          now.parts.get(owner) == was.parts.get(owner)
            or (was.parts.get(owner) is some(part)
              and now.parts.get(owner) == Part { ..part, pin }
              and any it in appearances {
                it.cell.number == was.id and is_played_in(before, it, owner)
              })
        }
    }
}

// Whether the owner's part is one of those that the appearance's performer has tonight.
spec fn is_played_in(show: Show, appearance: Appearance, owner: Id) -> Bool {
  owner == appearance.performer
    or owner == appearance.cell.performer
    or any it in show.cast { it.id == owner and it.understudy == appearance.performer }
}

// Whether the appearance has this pin `after`, if it's one that's played `before`.
pub spec fn is_pinned_in(before: Show, after: Show, it: Appearance, mic: Mic) -> Bool {
  before.numbers.size == after.numbers.size and every place, number in before.numbers {
    if before.has_sound_ids() and number.id == it.cell.number and is_playing(before, number, it) {
      has_pin(after, after.numbers[place], it.performer, mic)
    }
  }
}

spec fn is_playing(show: Show, number: Number, it: Appearance) -> Bool {
  not number.is_skipped and number.parts.has(it.cell.performer) and any owner in show.cast {
    owner.id == it.cell.performer and (owner.understudy else owner.id) == it.performer
  }
}
