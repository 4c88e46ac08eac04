// Carries a plot over to a changed night, for the edits that should cost nothing. Planning again
// wouldn't do, since the search may find another plot each time, or a worse one.
import ./night { Night }
import ./planner { Steps }
import ./plot { Plot }
import ./show { Dresser }

// The plot under its dressers' new names, which are the only names in a night. It's none if
// anything else has changed.
pub fn renamed(plot: Plot, night: Night) -> Steps? {
  dressers = plot.night.dressers.map(it => with_new_name(it, night))
  if night != (Night { ..plot.night, dressers }) { return none }
  var steps = Steps.of(plot)
  for edit it in steps.handovers { it.dresser = with_new_name(it.dresser, night) }
  steps
}

fn with_new_name(dresser: Dresser, night: Night) -> Dresser {
  tonight = night.dressers.first_where(it => it.id == dresser.id) else return dresser
  Dresser { ..dresser, name: tonight.name }
}
