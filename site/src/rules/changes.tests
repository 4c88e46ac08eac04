import ./helpers { Edits, Origin, after_edits, is_played }
import ./production { Production }

// The part's microphone by the README's rule, straight from the grid and the stints. It's 0 for
// none.
fn mic_of(production: Production, plot: Plot, cell: Cell) -> Int {
  show = production.show
  number = show.number(cell.number) else return 0
  owner = show.performer(cell.performer) else return 0
  if number.is_skipped { return 0 }
  if not number.parts.has(owner.id) or not is_played(show, number, owner) { return 0 }
  it = plot.night.appearance(number.id, owner.player()) else panic("whoever plays it is on")
  if it.role == :dances and it.pin is none { 0 } else { plot.mic_for(it) else 0 }
}

test "a part is listed, once and in order, just if its microphone isn't the agreed one" (
  origin: Origin,
  edits: Edits,
) {
  set_time_limit(120s)
  first = origin.production()
  later = after_edits(first.with_plot_agreed(), edits)
  (was, now) = (first.plot(), later.plot())
  var expected = List<(Cell, Int, Int)>()
  for number in Set.of((later.show.numbers + first.show.numbers).map(it => it.id)) {
    for performer in Set.of((later.show.cast + first.show.cast).map(it => it.id)) {
      cell = Cell { number, performer }
      (agreed, tonight) = (mic_of(first, was, cell), mic_of(later, now, cell))
      if agreed != tonight { expected.push((cell, agreed, tonight)) }
    }
  }

  listed = changed_parts(first.show, was, later.show, now)
  expect listed.map(it => (it.cell, Int(it.agreed else 0), Int(it.tonight else 0))) == expected
}
