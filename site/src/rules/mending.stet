// The repairs that follow the planner: to cover more, and to stay close to an earlier plot.
part of production

import ./puzzle { Goal, Guide }
import ./repair { Rival }

// The same plot, unless someone goes without and a repair covers more.
fn covering_more(before: Plot, plot: Plot) -> Plot {
  claim result.night == plot.night and (result.wastes_no_mic() or not plot.wastes_no_mic())
  claim count_lost(before, result) <= count_lost(before, plot)

  if plot.uncovered().is_empty() { return plot }
  guide = Guide { mics: last_mics(before, plot.night) }
  steps = retiming.soonest(repaired(before, plot, :few_handovers, guide))
  found = planner.with_spares(planner.trimmed(planner.follow(plot.night, steps)))
  if Losses.between(before, found) < Losses.between(before, plot) { found } else { plot }
}

// The nearest plot to the yardstick that a repair finds, which may cover less than its `rival`.
fn search_near(before: Plot, yardstick: Yardstick, rival: Plot) -> Plot {
  repaired(before, yardstick.renumbered(rival), yardstick.goal, yardstick.guide(rival.night))
}

fn repaired(before: Plot, plot: Plot, goal: Goal, guide: Guide) -> Plot {
  claim result.night == plot.night

  rival = Rival { mics: plot.live_mics(), handovers: plot.handovers }
  steps = repair.best_steps(plot.night, goal, guide, rival, pins_to_keep(before, plot))
  planner.follow(plot.night, steps else return plot)
}

// A repair isn't to trade away a pin that was met, or one that has just been typed and is met now.
fn pins_to_keep(before: Plot, plot: Plot) -> Set<Cell> {
  pinned = plot.night.appearances.filter(it => it.pin is not none)
  Set.of(
    pinned.filter(it => was_met(before, it) or plot.mic_for(it) is not none).map(it => it.cell)
  )
}
