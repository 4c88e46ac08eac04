// The plot after a number is skipped, when the crew has no time to learn a new one.
part of production

// Less is better, and each field matters more than all of those after it. The count of handovers
// isn't among them, so a cue that can still be made stays, even if it was for the skipped number.
data Disturbance {
  losses: Losses,
  parts_moved: Int,
  second_mics: Int,
  handovers_changed: Int,
  handovers_dropped: Int,
}

Disturbance is Ordered

// The plot for a show that differs only in skipping the number at this place. It stays close to the
// last plot, in the way that other edits stay close to an agreed one.
fn Production.closed_up(self, show: Show, place: Size) -> Plot {
  claim result.night == Night.of(show) and result.wastes_no_mic()
  claim if planner.follow(Night.of(show), @steps) returns unrevised {
    count_lost(@plot(), result) <= count_lost(@plot(), unrevised)
  }

  (before, night) = (@plot(), Night.of(show))
  yardstick = Yardstick.for_skip(before, night, @show, place)
  usual = replanned(before, night, @steps)
  found = [search_near(before, yardstick, usual), usual]
  rivals = yardstick.candidates(night, found) + [usual]
  rivals.min_by(it => disturbance(before, it, yardstick)) else panic("the usual plot is among them")
}

fn disturbance(before: Plot, after: Plot, yardstick: Yardstick) -> Disturbance {
  Disturbance {
    losses: Losses.between(before, after),
    parts_moved: parts_moved(before, after),
    second_mics: yardstick.second_mics(after),
    handovers_changed: after.handovers.count(it => not yardstick.wanted.has(it)),
    handovers_dropped: yardstick.wanted.count(it => not after.handovers.has(it)),
  }
}
