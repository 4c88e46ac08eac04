import ./helpers { Origin }
import ./night { Span }
import ./planner { Steps }

// Whether every handover can still be made if this one overruns, and the rest wait their turn.
fn survives_delay(plot: Plot, late: Handover, seconds: Int) -> Bool {
  night = plot.night
  var steps = Steps { presets: Steps.of(plot).presets }, free_at = Map<Int, Int>()
  for it in plot.handovers.sorted_by(it => it.during.start) {
    dresser_arrives = (free_at.get(it.dresser.id) else 0) + night.walk(it.dresser.wing, it.from)
    both_are_free = max(free_at.get(it.giver) else 0, free_at.get(it.receiver) else 0)
    start = max(it.during.start, max(dresser_arrives, both_are_free))
    end = start + it.during.end - it.during.start + if it == late { seconds } else { 0 }
    steps.handovers.push(Handover { ..it, during: Span { start, end } })
    for performer in [it.giver, it.receiver] { free_at[performer] = end }
    free_at[it.dresser.id] = end + night.walk(it.to, it.dresser.wing)
  }

  planner.follow(night, steps).handovers.size == plot.handovers.size
}

test "a handover can overrun by its time to spare, and not a second more" (origin: Origin) {
  plot = origin.production().plot()
  for at, spare in spare_times(plot) {
    handover = plot.handovers[at]
    expect spare >= 0
    expect survives_delay(plot, handover, spare) and not survives_delay(plot, handover, spare + 1)
  }
}
