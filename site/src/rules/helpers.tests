import ./show { Id, Mic, Pause, RunningTime, Show }
import ./sketch

pub const ana: Id = 1
pub const bo: Id = 2
pub const cy: Id = 3
pub const di: Id = 4

// The id of the one dresser, who's stage left.
pub const lou: Id = 5

// A show for Ana, Bo, Cy and Di, in which fitting takes 60 seconds and crossing takes 30. Each
// number is its running time, the pause after it, and its parts as sketch.add reads them.
pub fn quartet(mic_count: Mic, numbers: [(RunningTime, Pause, Str)]) -> Show {
  var show = Show { title: "Quartet", mic_count, fitting_time: 60, crossing_time: 30 }
  for name in ["Ana", "Bo", "Cy", "Di"] { show.add_performer(name) }
  show.add_dresser("Lou", :left)
  for place, (running_time, pause, parts) in numbers {
    sketch.add(edit show, "Number {place + 1}", running_time, pause, parts)
  }

  show
}
