// The geometry of the lines that are drawn over the grid. Each microphone's line runs along the row
// of whoever is wearing it, and curves to another row at a handover.
import ./night { Night }
import ./plot { Plot }
import ./show { Id, Mic, Show }

// The width and height of a cell, in the drawing's own units.
pub const cell_size = 100

// A number takes up the middle of its column, and the pauses take up this much on either side.
const margin = 10

pub data Line { key mic: Mic, path: Text }

pub fn lines(show: Show, plot: Plot) -> List<Line> {
  all = plot.night.mics.map(mic => Line { mic, path: path_of(show, plot, mic) })
  all.filter(line => not line.path.is_empty())
}

fn path_of(show: Show, plot: Plot, mic: Mic) -> Text {
  columns = show.places_tonight()
  var path = "", last_x = 0, last_y = 0
  for stint in plot.stints.filter(it => it.mic == mic) {
    (x, y) = (x_of(plot.night, columns, stint.worn.start), y_of(show, stint.performer))
    middle = (last_x + x) / 2
    path += if path.is_empty() { "M0 {y}" } else { " C{middle} {last_y} {middle} {y} {x} {y}" }
    (last_x, last_y) = (x_of(plot.night, columns, stint.worn.end), y)
    path += " H{last_x}"
  }

  path
}

fn y_of(show: Show, performer: Id) -> Int {
  row = show.cast.find_where(it => it.id == performer) else panic("only the cast wear microphones")
  row * cell_size + cell_size / 2
}

// `columns` has where each of the night's numbers is drawn. A pause runs across any skipped ones.
fn x_of(night: Night, columns: [Int], time: Int) -> Int {
  turn = night.numbers.find_last_where(it => it.start <= time) else return 0
  on = night.numbers[turn]
  left = columns[turn] * cell_size
  if time <= on.end {
    return left + margin + (time - on.start) * (cell_size - 2 * margin) / (on.end - on.start)
  }

  next = night.numbers.get(turn + 1) else return left + cell_size
  width = 2 * margin + (columns[turn + 1] - columns[turn] - 1) * cell_size
  left + cell_size - margin + (time - on.end) * width / (next.start - on.end)
}
