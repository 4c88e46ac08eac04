// The show and the plot that the crew has agreed on, which every later night is compared with.
import ./night { Night }
import ./planner { Steps }
import ./plot { Handover, Plot }
import ./show { Dresser, Id, Show, Wing }

part proofs/agreement

// `stand_ins` has, for an agreed dresser, the last other dresser to have had their cues. Without
// it, two who had joined one wing could trade cues unannounced.
pub data Agreement { show: Show, steps: Steps, stand_ins: Map<Id, Id> = Map() }

pub fn Agreement.plot(self) -> Plot { planner.follow(Night.of(@show), @steps) }

// Whether the show is as it was agreed. It may differ in names, in who a wing's dressers are, and
// in people who have nothing to do.
pub fn Agreement.is_met_by(self, show: Show) -> Bool {
  show.mic_count == @show.mic_count
    and show.working_mics() == @show.working_mics()
    and show.fitting_time == @show.fitting_time
    and show.crossing_time == @show.crossing_time
    and Wing.all.all(wing => crew_size(show, wing) == crew_size(@show, wing))
    and casting(show) == casting(@show)
    and show.numbers.map(it => (it.id, it.running_time, it.pause, it.parts, it.is_skipped))
      == @show.numbers.map(it => (it.id, it.running_time, it.pause, it.parts, it.is_skipped))
}

// The agreed steps under tonight's dressers. It's none unless the show is as it was agreed.
pub fn Agreement.steps_for(self, show: Show) -> Steps? {
  claim (result is not none) == @is_met_by(show)
  claim if result is some(steps)
      and @show.has_sound_ids()
      and planner.follow(Night.of(show), steps) returns tonight {
    is_same_plot(@plot(), tonight)
  }

  if not @is_met_by(show) { return none }
  (plot, night, posts) = (@plot(), Night.of(show), @posts_in(show))
  if night != (Night { ..plot.night, dressers: show.dressers }) {
    panic("names and idle performers make no difference to a night")
  }

  var steps = Steps.of(plot)
  for edit it in steps.handovers { it.dresser = posts[it.dresser.id] }
  prove if @show.has_sound_ids() { steps.lead_to(night, plot.stints) } by {
    posts_keep_history(plot, night, posts, steps.handovers)
  }

  steps
}

// Whether everyone wears the same microphones at the same times, with the same handovers. Each
// dresser's are all made by one dresser from the same wing, who makes no others. If the dresser is
// still there, it's them.
pub spec fn is_same_plot(agreed: Plot, tonight: Plot) -> Bool {
  tonight.night.appearances == agreed.night.appearances
    and tonight.stints == agreed.stints
    and tonight.handovers.size == agreed.handovers.size
    and every at, it in agreed.handovers {
      dresser = tonight.handovers[at].dresser
      tonight.handovers[at] == (Handover { ..it, dresser })
        and is_heir(tonight.night.dressers, it.dresser, dresser)
        and every place, other in agreed.handovers {
          (other.dresser.id == it.dresser.id) == (tonight.handovers[place].dresser.id == dresser.id)
        }
    }
}

spec fn is_heir(dressers: [Dresser], was: Dresser, now: Dresser) -> Bool {
  dressers.has(now)
    and now.wing == was.wing
    and (now.id == was.id or every it in dressers { it.id != was.id or it.wing != was.wing })
}

fn crew_size(show: Show, wing: Wing) -> Int { show.dressers.count(it => it.wing == wing) }

// Each performer who has parts, and who plays them.
fn casting(show: Show) -> List<(Id, Id)> {
  owners = show.cast.filter(it => show.numbers.any(number => number.parts.has(it.id)))
  owners.map(it => (it.id, it.player()))
}

// Who has each agreed dresser's post tonight, by their agreed id. It's their own if they're still
// in that wing, or else their last stand-in's, or else it goes to anyone there who has no other.
fn Agreement.posts_in(self, show: Show) -> Map<Id, Dresser> {
  claim if @show.has_sound_ids() { are_posts(@show.dressers, show.dressers, result) }

  stayers =
    show.dressers.filter(it => @show.dressers.any(was => was.id == it.id and was.wing == it.wing))
  var posts = Map.of(stayers, it => (it.id, it))
  for needs_stand_in in [true, false] {
    invariant if @show.has_sound_ids() { are_posts(@show.dressers, show.dressers, posts) }

    for was in @show.dressers {
      if posts.has(was.id) { continue }
      posts[was.id] = show.dressers.first_where(it => {
        it.wing == was.wing
          and posts.all((_, taken) => taken.id != it.id)
          and (not needs_stand_in or it.id == @stand_ins.get(was.id))
      }) else continue
    }
  }

  posts
}

// Whether nobody has two posts, and each that's filled has its heir. One that isn't has lost its
// own dresser.
spec fn are_posts(agreed: [Dresser], tonight: [Dresser], posts: Map<Id, Dresser>) -> Bool {
  (every a, one in posts {
    every b, other in posts { a == b or one.id != other.id }
  })
    and every was in agreed {
      if posts.get(was.id) is some(now) {
        is_heir(tonight, was, now)
      } else {
        every it in tonight { it.id != was.id or it.wing != was.wing }
      }
    }
}

// Who each agreed dresser is tonight. One who has changed wings, and hasn't been replaced, is still
// the same dresser.
pub fn Agreement.crew_in(self, show: Show) -> Map<Id, Dresser> {
  var crew = @posts_in(show)
  for it in show.dressers {
    if not crew.has(it.id) { crew[it.id] = it }
  }

  crew
}

// The same agreement, with a note of who's standing in for whom in this show.
pub fn Agreement.noting_crew(self, show: Show) -> Agreement {
  claim identical(result.show, @show) and identical(result.steps, @steps)

  var stand_ins = copy @stand_ins
  for id, dresser in @posts_in(show) {
    if dresser.id != id { stand_ins[id] = dresser.id }
  }

  Agreement { ..self, stand_ins }
}

// The agreed show, with tonight's name for each performer who's still in the cast.
pub fn Agreement.under_names_in(self, show: Show) -> Show {
  var named = copy @show
  for edit it in named.cast { it.name = show.performer(it.id)?.name else continue }
  named
}
