// The parts whose microphone isn't their agreed one.
import ./plot { Plot, is_on }
import ./show { Cell, Id, Mic, Show }

// `player` is none for a part that's cut, or no longer in the grid.
pub data ChangedPart { cell: Cell, player: Id?, agreed: Mic?, tonight: Mic? }

pub fn changed_cells(agreed: Map<Cell, Mic>, tonight: Map<Cell, Mic>) -> List<Cell> {
  claim every cell: Cell { result.has(cell) == (agreed.get(cell) != tonight.get(cell)) }

  agreed.keys().filter(cell => tonight.get(cell) != agreed.get(cell))
    + tonight.keys().filter(cell => not agreed.has(cell))
}

// These are in running order, and within a number in the order of the cast. Numbers and performers
// that have been removed come last, in the order that was agreed.
pub fn changed_parts(agreed_show: Show, agreed: Plot, show: Show, plot: Plot) -> List<ChangedPart> {
  spec is_sound = agreed.night.has_no_doubles() and plot.night.has_no_doubles()

  // Whatever is listed has changed, from and to the microphones that are given.
  claim every it in result {
    it.agreed != it.tonight
      and if is_sound {
        is_on(agreed, it.cell, it.agreed) and is_on(plot, it.cell, it.tonight)
      }
  }

  // Any other part has the same microphone in both plots, or has none in either.
  claim every cell: Cell {
    if is_sound and every it in result { it.cell != cell } {
      any mic: Mic? { is_on(agreed, cell, mic) and is_on(plot, cell, mic) }
    }
  }

  (was, now) = (agreed.live_mics(), plot.live_mics())
  numbers = (show.numbers + agreed_show.numbers).map(it => it.id)
  cast = (show.cast + agreed_show.cast).map(it => it.id)
  cells = changed_cells(was, now)
    .sorted_by(it => (place_of(it.number, numbers), place_of(it.performer, cast)))
  cells.map(cell => ChangedPart {
    cell,
    player: plot.night.appearances.first_where(it => it.cell == cell)?.performer,
    agreed: was.get(cell),
    tonight: now.get(cell),
  })
}

fn place_of(id: Id, ids: [Id]) -> Size { ids.find(id) else panic("a part is in one of the shows") }
