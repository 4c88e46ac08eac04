// A short way to write a show in code, for the sample and for tests.
import ./show { Mic, Part, Pause, Role, RunningTime, Show, Wing }

// Adds a number. `parts` has a word for each performer, in the order of the cast. That's "-" if
// they're off. Otherwise it's S, T or D for sings, talks or dances, then < or > for leaving by the
// left or the right, and then any pinned microphone. So "S<3" sings on mic 3 and leaves by the
// left.
pub fn add(edit show: Show, title: Str, running_time: RunningTime, pause: Pause, parts: Str) {
  show.add_number(title, running_time, pause)
  last = show.numbers.size - 1
  for place, word in parts.words().list() {
    if word != "-" {
      show.numbers[last].parts[show.cast[place].id] = read_part(word)
    }
  }
}

fn read_part(word: Str) -> Part {
  role: Role = match word[0] {
    'S' => :sings
    'T' => :speaks
    'D' => :dances
    else => panic("a part begins with S, T or D")
  }

  exit: Wing = if word[1] == '<' { :left } else { :right }
  Part { role, exit, pin: word[2..].to_int().map(mic => Mic(mic)) }
}
