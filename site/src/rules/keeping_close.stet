// The plot after an edit, while the show differs from the agreed one.
part of production

import ./markup { AgreedLists }

// The steps that stay closest to the agreed plot, of those that cover as much as the `unagreed`
// ones, which the edit would bring with nothing agreed. An edit that's meant to disturb little,
// such as a skip or a longer pause, also has `incumbent` steps, which only give way to better ones.
fn Production.kept_close(self, show: Show, unagreed: Steps, incumbent: Steps? = none) -> Steps {
  claim if @agreed is none { identical(result, unagreed) }
  claim if @agreed is not none and planner.follow(Night.of(show), result) returns close {
    unagreed_plot = planner.follow(Night.of(show), unagreed)
    Misses.of(close) <= Misses.of(unagreed_plot)
      and count_lost(@plot(), close) <= count_lost(@plot(), unagreed_plot)
      and ((incumbent else unagreed) != unagreed
        or not unagreed_plot.wastes_no_mic()
        or close.wastes_no_mic())
  }

  agreed = @agreed else return unagreed
  (before, agreed_plot, night) = (@plot(), agreed.plot(), Night.of(show))
  yardstick = Yardstick.for_agreed(agreed_plot, night, agreed.crew_in(show))
  unagreed_plot = planner.follow(night, unagreed)
  carried_over = planner.follow(night, incumbent else @steps)
  var rivals = yardstick.candidates(night, [
    search_near(before, yardstick, unagreed_plot),
    carried_over,
    rebooked_plot(before, night),
    unagreed_plot,
  ])

  // An incumbent also competes just as it is, and goes first so that it wins a tie.
  if incumbent is not none { rivals.insert(0, carried_over) }

  // Trading a pin that has just been typed for an old one would get the new one refused.
  new_pins = new_pins_met(@show, unagreed_plot)
  rivals.retain(rival => new_pins.all(it => rival.mic_for(it) == it.pin))
  best = closest(before, yardstick, AgreedLists(agreed, agreed_plot, show), rivals, unagreed_plot)
  steps = Steps.of(best)
  prove if planner.follow(night, steps) returns again { identical(again, best) }
  steps
}

// The appearances whose pins the plot meets, and that the show didn't have `before`.
fn new_pins_met(before: Show, plot: Plot) -> List<Appearance> {
  plot.night.appearances.filter(it => {
    owner = it.pin_owner else return false
    was = before.part(Cell { ..it.cell, performer: owner }) else return false
    was.pin != it.pin and plot.mic_for(it) == it.pin
  })
}

// The best of the rivals that cover as much as the `unagreed_plot`, or else that plot itself. Of
// two that are as close, it's the one that leaves the crew less to learn, or else the first.
fn closest(
  before: Plot,
  yardstick: Yardstick,
  lists: AgreedLists,
  rivals: [Plot],
  unagreed_plot: Plot,
) -> Plot {
  claim rivals.has(result) or result == unagreed_plot
  claim Misses.of(result) <= Misses.of(unagreed_plot)
  claim count_lost(before, result) <= count_lost(before, unagreed_plot)

  least = Misses.of(unagreed_plot)
  fit = rivals.filter(it => Misses.of(it) <= least)
  (fit + [unagreed_plot]).min_by(
    it => (Losses.between(before, it), yardstick.distance_of(it, lists), parts_moved(before, it))
  ) else panic("the unagreed plot is among them")
}
