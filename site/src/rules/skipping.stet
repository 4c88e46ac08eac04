// The plot after a number is skipped, when the crew has no time to learn a new one.
part of production

import ./plot { Handover }

// Less is better, and each field matters more than all of those after it. The count of handovers
// isn't among them, so a cue that can still be made stays, even if it was for the skipped number.
data Disturbance {
  losses: Losses,
  parts_moved: Int,
  second_mics: Int,
  handovers_changed: Int,
  handovers_dropped: Int,
}

Disturbance is Ordered

// The plot for a show that differs only in skipping the number at this place. It stays close to the
// last plot, in the way that other edits stay close to an agreed one.
fn Production.closed_up(self, show: Show, place: Size) -> Plot {
  claim result.night == Night.of(show) and result.wastes_no_mic()
  claim if planner.follow(Night.of(show), @steps) returns unrevised {
    count_lost(@plot(), result) <= count_lost(@plot(), unrevised)
  }

  (before, night) = (@plot(), Night.of(show))
  moved_up = retiming.moved_up(before, @show, place, night)
  yardstick =
    Yardstick.of(Agreement { show: @show, steps: @steps }, show, night).aimed_at(moved_up, night)
  usual = replanned(before, night, @steps)
  found = [search_near(before, yardstick, usual, :as_before), usual]
  rivals = yardstick.candidates(night, found) + [usual]
  rivals.min_by(it => disturbance(before, it, yardstick, moved_up))
    else panic("the usual plot is among them")
}

fn disturbance(
  before: Plot,
  after: Plot,
  yardstick: Yardstick,
  moved_up: [Handover],
) -> Disturbance {
  Disturbance {
    losses: Losses.between(before, after),
    parts_moved: parts_moved(before, after),
    second_mics: yardstick.second_mics(after),
    handovers_changed: after.handovers.count(it => not moved_up.has(it)),
    handovers_dropped: moved_up.count(it => not after.handovers.has(it)),
  }
}
