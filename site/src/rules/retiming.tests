import ./closeness { doubles_in }
import ./helpers { Gap, Origin, bo, quartet }
import ./production { Production }

// The search would replace most plots that were written by hand, so they're put off directly here.
test "any plot still fits when time is added, with no less to spare" (
  origin: Origin,
  added: [(Gap, Gap); 12],
) {
  production = origin.production()
  var show = copy production.show
  for place, edit number in show.numbers {
    number.running_time += added[place].0
    number.pause += added[place].1
  }

  (before, night) = (production.plot(), Night.of(show))
  after = planner.follow(night, put_off(before, night))
  expect after.handovers.size == before.handovers.size
  for at, it in after.handovers {
    expect it == Handover { ..before.handovers[at], during: it.during }
    expect cues.spare_times(after)[at] >= cues.spare_times(before)[at]
  }

  for at in 1..after.handovers.size {
    if before.handovers[at - 1].during.start <= before.handovers[at].during.start {
      expect after.handovers[at - 1].during.start <= after.handovers[at].during.start
    }
  }

  expect after.night.appearances.map(it => after.mic_for(it))
    == before.night.appearances.map(it => before.mic_for(it))
}

test "a longer pause gives time to spare to the handovers that run on past it" {
  before = Production.of(quartet(2, [(100, 10, "S< S<"), (110, 0, "-"), (100, 0, "- - S< S<")]))
  var show = copy before.show
  show.numbers[0].running_time += 5
  show.numbers[0].pause += 30
  after = before.revised(show).plot()
  expect after.handovers.map(it => it.during.start) == [105, 165]
  expect cues.spare_times(before.plot()) == [0, 0] and cues.spare_times(after) == [30, 30]
}

test "handovers keep their order in time, however a file lists them" {
  var show = quartet(2, [(100, 0, "S< S> - -"), (50, 200, "D< - - -"), (100, 0, "- - S< S>")])
  show.add_dresser("Rae", :right)
  var production = Production.of(show)

  // Ana gives hers up at 150, after her dance. Bo's handover is put just behind that one.
  for edit it in production.steps.handovers {
    if it.giver == bo { it.during = Span { start: 160, end: 220 } }
  }

  if each(false, true) { production.steps.handovers.reverse() }
  show.numbers[1].running_time += 30
  after = put_off(production.plot(), Night.of(show))
  expect after.handovers.map(it => it.during.start) == [180, 180]
}

test "moving handovers toward other times changes nothing else" (origin: Origin, shifts: [Gap; 4]) {
  plot = origin.production().plot()
  var wanted = copy plot.handovers
  for at, edit it in wanted { it.during.start += 3 * (shifts[at % 4] - 1) }
  after = planner.follow(plot.night, nearest_to(plot, wanted))
  expect after.handovers.size == plot.handovers.size
  in_order = Steps { ..Steps.of(plot), handovers: plot.handovers.sorted_by(it => it.during.start) }
  expect after.live_mics() == planner.follow(plot.night, in_order).live_mics()
  expect Set.of(doubles_in(after)) == Set.of(doubles_in(plot))
  expect Set.of(nearest_to(after, plot.handovers).handovers) == Set.of(plot.handovers)
}
