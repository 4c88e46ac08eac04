// The plot after a new pin, which is refused if it can't be met.
part of production

import ./row { has_only_repinned, is_pinned_in, set_pin }

// Pins a microphone to these appearances. It's none if the planner can't get it to all of them
// while still meeting every pin that it meets now, unless the show is then as it was agreed.
pub fn Production.pinned(self, appearances: [Appearance], mic: Mic) -> Production? {
  // Those parts are pinned to that microphone, and nothing else in the show changes.
  claim if result is some(after) { has_only_repinned(@show, after.show, appearances, mic) }

  // A pin that leaves the show as it was agreed brings the agreed plot, whichever pins that meets.
  claim if result is some(after) { after.keeps_agreement_of(self) }

  // Otherwise they all have it.
  claim if result is some(after)
      and not @comes_back_with(after.show)
      and @show.has_sound_ids()
      and after.plot() returns plot {
    every it in appearances {
      if Night.of(@show).appearances.has(it) {
        any now in plot.night.appearances {
          now.cell.number == it.cell.number
            and now.performer == it.performer
            and now.pin == mic
            and plot.mic_for(now) == mic
        }
      }
    }
  }

  // No pinned part goes without that didn't already.
  claim if result is some(after)
      and not @comes_back_with(after.show)
      and after.plot() returns plot {
    every it in plot.night.appearances {
      if it.pin is not none and plot.mic_for(it) != it.pin { @plot().uncovered().has(it) }
    }
  }

  before = @plot()
  var show = copy @show
  for at, appearance in appearances {
    // Setting a pin only ever changes one to `mic`, so it can't undo those that are done.
    invariant every it in appearances[..at] { is_pinned_in(@show, show, it, mic) }

    spec earlier = show
    set_pin(edit show, appearance, mic)
    prove every it in appearances[..at + 1] { is_pinned_in(@show, show, it, mic) } by {
      stays_pinned(@show, earlier, show, appearances, appearance, it, mic)
    }
  }

  if @back_to_agreed(show) is some(back) { return back }
  is_there_already = appearances.all(it => before.mic_for(it) == mic)
  after = if is_there_already { @with_steps(show, @steps) } else { @revised(show) }

  missed_before = before.uncovered()
  for missed in after.plot().uncovered() {
    if missed.pin is none { continue }
    if appearances.any(it => it.cell == missed.cell) or not missed_before.has(missed) {
      return none
    }
  }

  proof pins_are_in_force(@show, after.show, appearances, mic)
  after
}
