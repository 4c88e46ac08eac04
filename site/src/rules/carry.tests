import ./helpers { Gap, Origin, ana, bo, cy, di, quartet }
import ./cues
import ./planner
import ./production { Production }

fn with_outsider(take show: Show, sick: Id) -> Show {
  outsider = show.add_performer("Quinn")
  show.send_on(sick, outsider)
  show
}

test "an understudy from the cast, or for someone who's covering, isn't a plain swap" {
  show = quartet(1, [(100, 0, "S< - - -")])
  expect swap_between(show, with_outsider(show, ana))
    == Swap { leaving: ana, arriving: show.next_id }

  var from_cast = copy show
  from_cast.send_on(ana, di)
  expect swap_between(show, from_cast) is none
  expect swap_between(from_cast, with_outsider(from_cast, di)) is none
}

test "a return isn't a plain swap if the understudy still has someone to cover, or a part to play" {
  back = quartet(1, [(100, 0, "S< - - -"), (100, 0, "- S< - -")])
  var covering = copy back
  covering.send_on(cy, di)
  var covering_both = copy covering
  covering_both.send_on(ana, di)
  expect swap_between(covering_both, covering) is none

  var doubling = copy back
  doubling.send_on(ana, bo)
  swap = Swap { leaving: bo, arriving: ana }
  expect recast(Plot(Night.of(doubling)), Night.of(back), swap) is none
}

// The search would replace most plots that were written by hand, so they're retimed directly here.
test "any plot still fits when time is added, with no less to spare" (
  origin: Origin,
  added: [(Gap, Gap); 12],
) {
  production = origin.production()
  var show = copy production.show
  for place, edit number in show.numbers {
    number.running_time += added[place].0
    number.pause += added[place].1
  }

  (before, night) = (production.plot(), Night.of(show))
  after = planner.follow(night, retimed(before, night))
  expect after.handovers.size == before.handovers.size
  for at, it in after.handovers {
    expect it == Handover { ..before.handovers[at], during: it.during }
    expect cues.spare_times(after)[at] >= cues.spare_times(before)[at]
  }

  for at in 1..after.handovers.size {
    if before.handovers[at - 1].during.start <= before.handovers[at].during.start {
      expect after.handovers[at - 1].during.start <= after.handovers[at].during.start
    }
  }

  expect after.night.appearances.map(it => after.mic_for(it))
    == before.night.appearances.map(it => before.mic_for(it))
}

test "a longer pause gives time to spare to the handovers that run on past it" {
  before = Production.of(quartet(2, [(100, 10, "S< S<"), (110, 0, "-"), (100, 0, "- - S< S<")]))
  var show = copy before.show
  show.numbers[0].running_time += 5
  show.numbers[0].pause += 30
  after = before.revised(show).plot()
  expect after.handovers.map(it => it.during.start) == [105, 165]
  expect cues.spare_times(before.plot()) == [0, 0] and cues.spare_times(after) == [30, 30]
}

test "handovers keep their order in time, however a file lists them" {
  var show = quartet(2, [(100, 0, "S< S> - -"), (50, 200, "D< - - -"), (100, 0, "- - S< S>")])
  show.add_dresser("Rae", :right)
  var production = Production.of(show)

  // Ana gives hers up at 150, after her dance. Bo's handover is put just behind that one.
  for edit it in production.steps.handovers {
    if it.giver == bo { it.during = Span { start: 160, end: 220 } }
  }

  if each(false, true) { production.steps.handovers.reverse() }
  show.numbers[1].running_time += 30
  after = retimed(production.plot(), Night.of(show))
  expect after.handovers.map(it => it.during.start) == [180, 180]
}
