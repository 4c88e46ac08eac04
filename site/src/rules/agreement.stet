// The show and the plot that the crew has agreed on, which every later night is compared with.
import ./night { Night }
import ./planner { Steps }
import ./plot { Plot }
import ./show { Dresser, Id, Show, Wing }

// `stand_ins` has, for an agreed dresser, the last other dresser to have had their cues. Without
// it, two who had joined one wing could trade cues unannounced.
pub data Agreement { show: Show, steps: Steps, stand_ins: Map<Id, Id> = Map() }

pub fn Agreement.plot(self) -> Plot { planner.follow(Night.of(@show), @steps) }

// The agreed steps under tonight's dressers. It's none unless the show is as it was agreed.
pub fn Agreement.steps_for(self, show: Show) -> Steps? {
  if not is_alike(show, @show) { return none }
  crew = @crew_in(show)
  var steps = Steps.of(@plot())
  for edit it in steps.handovers { it.dresser = crew[it.dresser.id] }
  steps
}

// Whether the two differ at most in names, in who a wing's dressers are, and in people who have
// nothing to do.
fn is_alike(a: Show, b: Show) -> Bool {
  a.mic_count == b.mic_count
    and a.working_mics() == b.working_mics()
    and a.fitting_time == b.fitting_time
    and a.crossing_time == b.crossing_time
    and Wing.all.all(wing => crew_size(a, wing) == crew_size(b, wing))
    and casting(a) == casting(b)
    and a.numbers.map(it => (it.id, it.running_time, it.pause, it.parts))
      == b.numbers.map(it => (it.id, it.running_time, it.pause, it.parts))
}

fn crew_size(show: Show, wing: Wing) -> Int { show.dressers.count(it => it.wing == wing) }

// Each performer who has parts, and who plays them.
fn casting(show: Show) -> List<(Id, Id)> {
  owners = show.cast.filter(it => show.numbers.any(number => number.parts.has(it.id)))
  owners.map(it => (it.id, it.player()))
}

// Who may have an agreed dresser's cues, with the best title first.
type Heir = same_in_wing | stand_in | anyone_in_wing | same_across

// Who each agreed dresser is tonight, by their agreed id. Nobody takes the place of two.
pub fn Agreement.crew_in(self, show: Show) -> Map<Id, Dresser> {
  var crew = Map<Id, Dresser>()
  for heir in Heir.all {
    for was in @show.dressers {
      if crew.has(was.id) { continue }
      crew[was.id] = show.dressers.first_where(
        it => @is_heir(heir, was, it) and crew.all((_, taken) => taken.id != it.id)
      ) else continue
    }
  }

  crew
}

fn Agreement.is_heir(self, heir: Heir, was: Dresser, now: Dresser) -> Bool {
  match heir {
    :same_in_wing => now.wing == was.wing and now.id == was.id
    :stand_in => now.wing == was.wing and @stand_ins.get(was.id) == now.id
    :anyone_in_wing => now.wing == was.wing
    :same_across => now.id == was.id
  }
}

// The same agreement, with a note of who's standing in for whom in this show.
pub fn Agreement.noting_crew(self, show: Show) -> Agreement {
  var stand_ins = copy @stand_ins
  for id, dresser in @crew_in(show) {
    if dresser.id != id { stand_ins[id] = dresser.id }
  }

  Agreement { ..self, stand_ins }
}
