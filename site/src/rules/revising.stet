// The plot after an edit to the show.
part of production

import ./carry

// Plans for a changed show. One that's as it was agreed gets the agreed plot, and an edit that
// costs nothing carries the plot over. Skipping a number disturbs it as little as it can. After any
// other edit, the old steps are kept, at their old times or at new ones, if they're better than
// what the search finds.
pub fn Production.revised(self, show: Show) -> Production {
  // Planning never changes what the technician typed, so it can't move or remove a pin.
  claim identical(result.show, show)

  // The agreed show gets the agreed plot, which outranks the rules below.
  claim result.keeps_agreement_of(self)

  // Giving the show more time never makes the plot worse, or costs a pin that was met. With an
  // agreed plot, it may take more handovers to change fewer parts.
  claim if show.is_stretched_from(@show) and @agreed is none {
    Tally.of(result.plot()) <= Tally.of(@plot())
  }

  claim if show.is_stretched_from(@show)
      and not @comes_back_with(show)
      and result.plot() returns revised {
    Misses.of(revised) <= Misses.of(@plot())
  }

  claim if show.is_stretched_from(@show)
      and not @comes_back_with(show)
      and @show.has_sound_ids()
      and result.plot() returns revised {
    count_lost(@plot(), revised) == 0
  }

  // No edit costs more of the pins that were met than going on with the old steps would.
  claim if @show.has_sound_ids()
      and not @comes_back_with(show)
      and result.plot() returns revised
      and planner.follow(Night.of(show), @steps) returns unrevised {
    count_lost(@plot(), revised) <= count_lost(@plot(), unrevised)
  }

  if @back_to_agreed(show) is some(back) { return back }
  before = @plot()
  night = Night.of(show)
  if night == before.night { return @with_steps(show, @steps) }
  if show.is_stretched_from(@show) {
    unagreed = with_more_time(before, night)
    return @with_steps(
      show,
      @kept_close(show, unagreed, incumbent: retiming.put_off(before, night)),
    )
  }

  if show.newly_skipped(@show) is some(place) {
    closed = @closed_up(show, place)
    unagreed = Steps.of(closed)
    prove if planner.follow(night, unagreed) returns again { identical(again, closed) }
    return @with_steps(show, @kept_close(show, unagreed, incumbent: copy unagreed))
  }

  if carry.renamed(before, night) is some(steps) { return @with_steps(show, steps) }

  if carry.swap_between(@show, show) is some(swap)
      and carry.recast(before, night, swap) is some(steps) {
    proof carrying_loses_no_pin(before, night, steps, swap)
    return @with_steps(show, steps)
  }

  best = replanned(before, night, @steps)
  unagreed = Steps.of(best)
  prove if planner.follow(night, unagreed) returns again { identical(again, best) }
  @with_steps(show, @kept_close(show, unagreed))
}

fn replanned(before: Plot, night: Night, old_steps: Steps) -> Plot {
  claim result.night == night and result.wastes_no_mic()
  claim if planner.follow(night, old_steps) returns unrevised {
    count_lost(before, result) <= count_lost(before, unrevised)
  }

  fresh = planner.follow(night, planner.plan(night, last_mics(before, night)))
  kept = planner.follow(night, old_steps)
  carried = better_of(before, kept, rebooked_plot(before, night))
  trimmed = better_of(before, planner.trimmed(carried), carried)
  filled = planner.with_spares(trimmed)
  prove count_lost(before, filled) <= count_lost(before, trimmed) by {
    prove every it in night.appearances {
      not has_lost_pin(before, filled, it) or has_lost_pin(before, trimmed, it)
    }
  }

  covering_more(before, better_of(before, fresh, filled))
}

// The old plot at its new times, unless the search finds one that's better.
fn with_more_time(before: Plot, night: Night) -> Steps {
  claim if planner.follow(night, result) returns after { count_lost(before, after) == 0 }

  planned = planner.follow(night, planner.plan(night, last_mics(before, night)))
  fresh = Steps.of(covering_more(before, planned))
  old_rank = (Losses { lost_pins: 0, misses: Misses.of(before) }, before.handovers.size)
  if rank(before, planner.follow(night, fresh)) < old_rank { return fresh }
  kept = retiming.put_off(before, night)
  if rank(before, planner.follow(night, kept)) != old_rank {
    panic("every handover still fits when there's more time")
  }

  kept
}

fn rebooked_plot(before: Plot, night: Night) -> Plot {
  planner.follow(night, retiming.rebooked(before, night, retiming.same_crew(night)))
}

// Of two that rank the same, it's the one that leaves the crew less to learn, or else the first.
fn better_of(before: Plot, first: Plot, second: Plot) -> Plot {
  is_second_better = (rank(before, second), parts_moved(before, second))
    < (rank(before, first), parts_moved(before, first))
  if is_second_better { second } else { first }
}

// How good a plot is as the next after `before`, with nothing agreed. Less is better.
fn rank(before: Plot, after: Plot) -> (Losses, Size) {
  (Losses.between(before, after), after.handovers.size)
}

// The microphones for the search to keep. A pin that was met brings its own to the part that's
// played with it.
fn last_mics(before: Plot, night: Night) -> Map<Cell, Mic> {
  var mics = before.worn_mics()
  for it in night.appearances {
    if it.pin is some(pin) and was_met(before, it) { mics[it.cell] = pin }
  }

  mics
}
