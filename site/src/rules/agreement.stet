// The show and the plot that the crew has agreed on, which every later night is compared with.
import ./night { Night }
import ./planner { Steps }
import ./plot { Plot }
import ./show { Dresser, Id, Show, Wing }

// `stand_ins` has, for an agreed dresser, the last other dresser to have had their cues. Without
// it, two who had joined one wing could trade cues unannounced.
pub data Agreement { show: Show, steps: Steps, stand_ins: Map<Id, Id> = Map() }

pub fn Agreement.plot(self) -> Plot { planner.follow(Night.of(@show), @steps) }

// The agreed steps under tonight's dressers. It's none unless the show is as it was agreed.
pub fn Agreement.steps_for(self, show: Show) -> Steps? {
  if not is_alike(show, @show) { return none }
  posts = @posts_in(show)
  var steps = Steps.of(@plot())
  for edit it in steps.handovers { it.dresser = posts[it.dresser.id] }
  steps
}

// Whether the two differ at most in names, in who a wing's dressers are, and in people who have
// nothing to do.
fn is_alike(a: Show, b: Show) -> Bool {
  a.mic_count == b.mic_count
    and a.working_mics() == b.working_mics()
    and a.fitting_time == b.fitting_time
    and a.crossing_time == b.crossing_time
    and Wing.all.all(wing => crew_size(a, wing) == crew_size(b, wing))
    and casting(a) == casting(b)
    and a.numbers.map(it => (it.id, it.running_time, it.pause, it.parts))
      == b.numbers.map(it => (it.id, it.running_time, it.pause, it.parts))
}

fn crew_size(show: Show, wing: Wing) -> Int { show.dressers.count(it => it.wing == wing) }

// Each performer who has parts, and who plays them.
fn casting(show: Show) -> List<(Id, Id)> {
  owners = show.cast.filter(it => show.numbers.any(number => number.parts.has(it.id)))
  owners.map(it => (it.id, it.player()))
}

// Who may have an agreed dresser's post, with the best title first.
type Heir = themselves | stand_in | anyone

// Who has each agreed dresser's post tonight, by their agreed id. It's someone in the same wing,
// and nobody has two.
fn Agreement.posts_in(self, show: Show) -> Map<Id, Dresser> {
  var posts = Map<Id, Dresser>()
  for heir in Heir.all {
    for was in @show.dressers {
      if posts.has(was.id) { continue }
      free = show.dressers.filter(
        it => it.wing == was.wing and posts.all((_, taken) => taken.id != it.id)
      )
      posts[was.id] = free.first_where(it => match heir {
        :themselves => it.id == was.id
        :stand_in => it.id == @stand_ins.get(was.id)
        :anyone => true
      }) else continue
    }
  }

  posts
}

// Who each agreed dresser is tonight. One who has changed wings, and hasn't been replaced, is still
// the same dresser.
pub fn Agreement.crew_in(self, show: Show) -> Map<Id, Dresser> {
  var crew = @posts_in(show)
  for it in show.dressers {
    if not crew.has(it.id) { crew[it.id] = it }
  }

  crew
}

// The same agreement, with a note of who's standing in for whom in this show.
pub fn Agreement.noting_crew(self, show: Show) -> Agreement {
  var stand_ins = copy @stand_ins
  for id, dresser in @posts_in(show) {
    if dresser.id != id { stand_ins[id] = dresser.id }
  }

  Agreement { ..self, stand_ins }
}

// The agreed show, with tonight's name for each performer who's still in the cast.
pub fn Agreement.under_names_in(self, show: Show) -> Show {
  var named = copy @show
  for edit it in named.cast { it.name = show.performer(it.id)?.name else continue }
  named
}
