// The plot after an edit, while the show differs from the agreed one.
part of production

import ./markup { AgreedLists }

// The best steps by the ranking for an agreed plot, where `plain` are the ones that the edit would
// bring with nothing agreed. Any `standing` steps only give way to better ones.
fn Production.kept_close(self, show: Show, plain: Steps, standing: Steps? = none) -> Steps {
  claim if @agreed is none { identical(result, plain) }
  claim if @agreed is not none and planner.follow(Night.of(show), result) returns close {
    bar = planner.follow(Night.of(show), plain)
    Misses.of(close) <= Misses.of(bar)
      and count_lost(@plot(), close) <= count_lost(@plot(), bar)
      and ((standing else plain) != plain or not bar.wastes_no_mic() or close.wastes_no_mic())
  }

  agreed = @agreed else return plain
  (before, night) = (@plot(), Night.of(show))
  agreed_plot = agreed.plot()
  yardstick = Yardstick.for_agreed(agreed_plot, night, agreed.crew_in(show))
  bar = planner.follow(night, plain)
  last = planner.follow(night, standing else @steps)
  near = search_near(before, yardstick, bar)
  var rivals = yardstick.candidates(night, [near, last, rebooked_plot(before, night), bar])
  if standing is not none { rivals.insert(0, last) }

  // Trading a pin that has just been typed for an old one would get the new one refused.
  new_pins = night.appearances.filter(it => {
    owner = it.pin_owner else return false
    was = @show.part(Cell { ..it.cell, performer: owner }) else return false
    was.pin != it.pin and bar.mic_for(it) == it.pin
  })

  rivals.retain(rival => new_pins.all(it => rival.mic_for(it) == it.pin))
  best = closest(before, yardstick, AgreedLists(agreed, agreed_plot, show), rivals, bar)
  steps = Steps.of(best)
  prove if planner.follow(night, steps) returns again { identical(again, best) }
  steps
}

// Of those that do no worse than the `bar`, and rank the same, it's the one that leaves the crew
// least to learn, or else the first.
fn closest(
  before: Plot,
  yardstick: Yardstick,
  lists: AgreedLists,
  rivals: [Plot],
  bar: Plot,
) -> Plot {
  claim rivals.has(result) or result == bar
  claim Misses.of(result) <= Misses.of(bar)
  claim count_lost(before, result) <= count_lost(before, bar)

  least = Misses.of(bar)
  fit = rivals.filter(it => Misses.of(it) <= least)
  (fit + [bar]).min_by(
    it => (Losses.between(before, it), yardstick.distance_of(it, lists), parts_moved(before, it))
  ) else panic("the bar is among them")
}
