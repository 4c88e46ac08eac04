// The grid's selected cell, and the edits that can be made to it.
import widgets/toasts
import ./desk
import ./rules/night { Appearance }
import ./rules/row { PartEdit, set_pin }
import ./rules/show { Cell, Id, Mic, Role, Wing }

var chosen: Cell? = none

// It's none once the cell's row or column has been removed.
pub live cell = if @chosen is some(it) and exists(it) { some(it) } else { none }

pub live appearance = if @cell is some(it) {
  desk.plot.night.appearance(it.number, it.performer)
} else {
  none
}

pub live mic = if @appearance is some(it) { desk.plot.live_mic(it) } else { none }

// In an understudy's row, the cell may show a part that's someone else's.
pub live covered_owner = if @cell is some(it) {
  row.covered_owner(desk.plot.night, it)
} else {
  none
}

pub live part = if @cell is some(it) {
  desk.show.part(Cell { ..it, performer: @covered_owner else it.performer })
} else {
  none
}

pub fn exists(it: Cell) -> Bool {
  desk.show.number(it.number) is not none and desk.show.performer(it.performer) is not none
}

pub fn select(it: Cell) { @chosen = it }

pub fn clear() { @chosen = none }

pub fn go_to(it: Cell) {
  @chosen = it
  Window.focus("cell-{it.number}-{it.performer}")
}

pub fn move_by(columns: Int, rows: Int) {
  from = @cell else return
  column = desk.show.numbers.find_where(it => it.id == from.number) else return
  row = desk.show.cast.find_where(it => it.id == from.performer) else return
  number = desk.show.numbers.get(column + columns) else return
  performer = desk.show.cast.get(row + rows) else return
  go_to(Cell { number: number.id, performer: performer.id })
}

pub fn set_role(role: Role?) { edit_part(:role(role)) }

pub fn set_exit(exit: Wing) { edit_part(:exit(exit)) }

fn edit_part(change: PartEdit) {
  target = @cell else return
  var owner: Id? = none
  desk.change(show => owner = row.edit_part(edit show, target, change))
  name = desk.show.name_of(owner else return)
  toasts.show("That's {name}'s part. Change it in {name}'s row.", kind: :warning)
}

pub fn pin_to(wanted: Mic?) {
  target = @appearance else return
  if wanted is some(pin) {
    pin_all([target], pin)
  } else {
    desk.change(show => set_pin(edit show, target, none))
  }
}

pub fn toggle_pin() {
  pin_to(if @appearance?.pin is none { @mic } else { none })
}

// The selected performer's numbers that need a microphone and have no pin yet.
pub live unpinned = desk.plot.night.appearances.filter(it => {
  it.performer == @cell?.performer and it.needs_mic() and it.pin is none
})

pub fn pin_all(appearances: [Appearance], pin: Mic) {
  name = desk.show.name_of(appearances.first()?.performer else return)
  if not desk.pin(appearances, pin) {
    toasts.show(
      "Mic {pin} wasn't pinned. No way was found to get it to {name} in time and keep the other pins.",
      kind: :warning,
      duration: 8s,
    )
  }
}
