// The parts whose microphone isn't their agreed one.
import ./plot { Plot }
import ./show { Cell, Id, Mic, Show }

// `player` is none for a part that's cut, or no longer in the grid.
pub data ChangedPart { cell: Cell, player: Id?, agreed: Mic?, tonight: Mic? }

// A part that's uncovered, cut or an unpinned dance has no entry.
pub fn live_mics(plot: Plot) -> Map<Cell, Mic> {
  var mics = Map<Cell, Mic>()
  for it in plot.night.appearances {
    if it.needs_mic() and plot.mic_for(it) is some(mic) { mics[it.cell] = mic }
  }

  mics
}

pub fn changed_cells(agreed: Map<Cell, Mic>, tonight: Map<Cell, Mic>) -> List<Cell> {
  agreed.keys().filter(cell => tonight.get(cell) != agreed.get(cell))
    + tonight.keys().filter(cell => not agreed.has(cell))
}

// These are in running order, and within a number in the order of the cast. Numbers and performers
// that have been removed come last, in the order that was agreed.
pub fn changed_parts(agreed_show: Show, agreed: Plot, show: Show, plot: Plot) -> List<ChangedPart> {
  (was, now) = (live_mics(agreed), live_mics(plot))
  numbers = (show.numbers + agreed_show.numbers).map(it => it.id)
  cast = (show.cast + agreed_show.cast).map(it => it.id)
  cells = changed_cells(was, now)
    .sorted_by(it => (place_of(it.number, numbers), place_of(it.performer, cast)))
  cells.map(cell => ChangedPart {
    cell,
    player: plot.night.appearances.first_where(it => it.cell == cell)?.performer,
    agreed: was.get(cell),
    tonight: now.get(cell),
  })
}

fn place_of(id: Id, ids: [Id]) -> Size { ids.find(id) else panic("a part is in one of the shows") }
