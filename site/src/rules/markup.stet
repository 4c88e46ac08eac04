// A wing's cue list, compared with its agreed one.
import ./agreement { Agreement }
import ./cues { Cue, Sheet }
import ./plot { Handover, Plot, Stint }
import ./show { Dresser, Id, Mic, Show, Wing }

pub type Mark = unmarked | moved(was: Int) | new

// The marks go with the lines of tonight's sheet. `dropped` has the agreed lines that are left
// over.
pub data Markup { presets: List<Mark>, cues: List<Mark>, returns: List<Mark>, dropped: Sheet }

pub fn Markup.of(agreed: Sheet, tonight: Sheet) -> Markup {
  presets = compare(agreed.presets.map(line_of_stint), tonight.presets.map(line_of_stint))
  handovers = compare(agreed.cues.map(line_of_cue), tonight.cues.map(line_of_cue))
  returns = compare(agreed.returns.map(line_of_stint), tonight.returns.map(line_of_stint))
  Markup {
    presets: presets.marks,
    cues: handovers.marks,
    returns: returns.marks,
    dropped: Sheet {
      presets: agreed.presets.filter(it => presets.left_over.has(line_of_stint(it))),
      cues: agreed.cues.filter(it => handovers.left_over.has(line_of_cue(it))),
      returns: agreed.returns.filter(it => returns.left_over.has(line_of_stint(it))),
    },
  }
}

pub fn Markup.has_dropped(self) -> Bool {
  @dropped != (Sheet { presets: [], cues: [], returns: [] })
}

pub fn Markup.is_clean(self) -> Bool {
  (@presets + @cues + @returns).all(it => it == :unmarked) and not @has_dropped()
}

// The wing's agreed list, with tonight's names and with tonight's dressers in their places.
pub fn agreed_sheet(agreed: Agreement, agreed_plot: Plot, show: Show, wing: Wing) -> Sheet {
  (named, crew) = (agreed.under_names_in(show), agreed.crew_in(show))
  var sheet = cues.sheet_for(named, agreed_plot, wing)
  for edit cue in sheet.cues {
    tonight = crew.get(cue.handover.dresser.id) else continue
    cue.handover.dresser = Dresser { ..tonight, wing: cue.handover.dresser.wing }
    cue.instruction = cues.instruction(named, cue.handover, wing)
  }

  sheet
}

// Both wings' agreed lists, for comparing several plots of tonight's show with.
pub type AgreedLists { show: Show, by_wing: List<Sheet> }

pub fn AgreedLists.new(agreed: Agreement, agreed_plot: Plot, show: Show) -> AgreedLists {
  AgreedLists { show, by_wing: Wing.all.map(wing => agreed_sheet(agreed, agreed_plot, show, wing)) }
}

pub fn AgreedLists.marked_cues(self, plot: Plot) -> Int {
  marks = Wing.all.flat_map(
    wing => Markup.of(@by_wing[Int(wing)], cues.sheet_for(@show, plot, wing)).cues
  )
  marks.count(it => it != :unmarked)
}

// All that tells one line from another. A fitting or a collection has no time of its own.
data Line { duty: Duty, time: Int = 0 }

type Duty =
  | wear(mic: Mic, performer: Id)
  | hand_over(mic: Mic, giver: Id, receiver: Id, dresser: Id, from: Wing, to: Wing)

fn line_of_stint(it: Stint) -> Line { Line { duty: :wear(it.mic, it.performer) } }

fn line_of_cue(cue: Cue) -> Line {
  it = cue.handover
  Line {
    duty: :hand_over(it.mic, it.giver, it.receiver, it.dresser.id, it.from, it.to),
    time: cue.time,
  }
}

data Comparison { marks: List<Mark>, left_over: List<Line> }

fn compare(agreed: [Line], tonight: [Line]) -> Comparison {
  // A line is unmarked just if it was agreed, and any earlier time that it gives was agreed for it.
  claim result.marks.size == tonight.size
    and every at, line in tonight { is_rightly_marked(agreed, tonight, line, result.marks[at]) }

  // An agreed line is left over just if it isn't on tonight's list, at its own time or at another.
  claim every line: Line {
    result.left_over.has(line)
      == (agreed.has(line) and not tonight.has(line) and not is_moved(line, tonight, result.marks))
  }

  var marks = List<Mark>(), left_over = agreed.filter(it => not tonight.has(it))
  for at, line in tonight {
    if agreed.has(line) {
      marks.push(:unmarked)
    } else if partner(line, tonight[at + 1..].filter(it => not agreed.has(it)), left_over)
        is some(was) {
      marks.push(:moved(was.time))
      left_over.retain(it => it != was)
    } else {
      marks.push(:new)
    }
  }

  Comparison { marks, left_over }
}

spec fn is_rightly_marked(agreed: [Line], tonight: [Line], line: Line, mark: Mark) -> Bool {
  (mark == :unmarked) == agreed.has(line)
    and if mark is :moved(time) {
      agreed.has(Line { ..line, time }) and not tonight.has(Line { ..line, time })
    }
}

spec fn is_moved(line: Line, tonight: [Line], marks: [Mark]) -> Bool {
  any at, mark in marks {
    at < tonight.size and tonight[at].duty == line.duty and mark == :moved(line.time)
  }
}

// The agreed line that this one is at another time. If one handover is made several times in a
// night, as many as can be are paired off, in order and then by nearness.
fn partner(line: Line, still_to_come: [Line], left_over: [Line]) -> Line? {
  claim if result is some(was) { left_over.has(was) and was.duty == line.duty }

  alike = left_over.filter(it => it.duty == line.duty)
  rivals = still_to_come.filter(it => it.duty == line.duty)
  if rivals.size < alike.size {
    return alike[..alike.size - rivals.size].min_by(it => (it.time - line.time).abs())
  }

  first = try alike.first()
  is_nearest = rivals.all(it => (it.time - first.time).abs() >= (line.time - first.time).abs())
  if is_nearest { first } else { none }
}
