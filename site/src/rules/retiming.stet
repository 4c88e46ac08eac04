// Moves a plot's handovers to other times. The way to use depends on how the night has changed.
//
//   The night has               Use          Its handovers
//   longer numbers or pauses    put_off      all still fit, and move no further than they must
//   one more number skipped     moved_up     stay with their numbers, and some may not fit
//   changed in any way          rebooked     are as soon as they can be, and some may not fit
//   not changed                 soonest      all still fit, and are as soon as they can be
//   not changed                 nearest_to   all still fit, and have the wanted times where they can
//
// `planner.follow` leaves out those that don't fit.
import ./cues
import ./night { Night, Span }
import ./planner { Steps }
import ./plot { Handover, Plot }
import ./show { Dresser, Id, Show }

// The plot in a night that differs only by longer numbers or pauses. Each handover is put off just
// enough to follow all that it followed before. That's never by more than the time that was added
// ahead of it, so it still ends before the next entrance, and any time left over is its to spare.
pub fn put_off(plot: Plot, night: Night) -> Steps {
  var steps = Steps.of(plot), earlier = List<Handover>()
  positions = List.filled_by(plot.handovers.size, at => at)
  for at in positions.sorted_by(it => plot.handovers[it].during.start) {
    handover = plot.handovers[at]
    var start = handover.during.start
    for place, it in plot.night.appearances {
      if handover.involves(it.performer) and it.on.end <= handover.during.start {
        start = max(start, night.appearances[place].on.end)
      }
    }

    for other in earlier { start = max(start, soonest_after(night, other, handover)) }
    steps.handovers[at].during = Span {
      start,
      end: start + handover.during.end - handover.during.start,
    }

    earlier.push(steps.handovers[at])
  }

  steps
}

// When `second` can start, if it's to stay behind `first`. Even two that have nobody in common keep
// their order, which the run-through goes by.
fn soonest_after(night: Night, first: Handover, second: Handover) -> Int {
  if first.dresser == second.dresser {
    first.errand(night).end + night.walk(second.dresser.wing, second.from)
  } else if first.involves(second.giver) or first.involves(second.receiver) {
    first.during.end
  } else {
    first.during.start
  }
}

// The handovers of the show's plot, with those after the number at this place moved up by the time
// that skipping it saves tonight.
pub fn moved_up(plot: Plot, show: Show, place: Size, tonight: Night) -> List<Handover> {
  turn = show.places_tonight().find(place) else panic("the number is still in this show")
  saved = plot.night.end() - tonight.end()
  plot.handovers.map(it => {
    if it.during.start < plot.night.numbers[turn].end { return it }
    Handover { ..it, during: Span { start: it.during.start - saved, end: it.during.end - saved } }
  })
}

// The plot's handovers booked again, in a night that may differ in any way. Each keeps its dresser,
// whom `crew` has by their old id, and its turn, and is as soon as it can be.
pub fn rebooked(plot: Plot, night: Night, crew: Map<Id, Dresser>) -> Steps {
  var steps = Steps { presets: Steps.of(plot).presets }
  for edit it in steps.presets { it.performer = successor(plot.night, night, it.performer) }
  old_ends = Map.of(plot.night.appearances, it => (it.cell.number, it.on.end))
  for was in plot.handovers.sorted_by(it => it.during.start) {
    giver = successor(plot.night, night, was.giver)
    receiver = successor(plot.night, night, was.receiver)
    var start = 0
    for it in night.appearances {
      if it.performer != giver and it.performer != receiver { continue }
      if old_ends.get(it.cell.number) is some(end) and end <= was.during.start { start = it.on.end }
    }

    for it in steps.handovers {
      if it.involves(giver) or it.involves(receiver) { start = max(start, it.during.end) }
    }

    dresser = crew.get(was.dresser.id) else continue
    from = night.wing_of(giver, start) else continue
    to = night.wing_of(receiver, start) else continue
    free_at = steps.handovers.last_where(it => it.dresser == dresser)?.errand(night).end else 0
    start = max(start, free_at + night.walk(dresser.wing, from))
    during = Span { start, end: start + night.fitting_time + night.walk(from, to) }
    steps.handovers.push(Handover { mic: was.mic, giver, receiver, from, to, during, dresser })
  }

  steps.handovers.sort_by(it => it.during.start)
  steps
}

// The crew for a night in which no dresser stands in for another.
pub fn same_crew(night: Night) -> Map<Id, Dresser> { Map.of(night.dressers, it => (it.id, it)) }

// The performer, or if they've left the night, any newcomer who has their first part.
pub fn successor(before: Night, after: Night, performer: Id) -> Id {
  if after.appearances.any(it => it.performer == performer) { return performer }
  first = before.appearances.first_where(it => it.performer == performer)?.cell
  heir = after.appearances.first_where(it => it.cell == first)?.performer else return performer
  if before.appearances.any(it => it.performer == heir) { performer } else { heir }
}

// The plot with each handover as soon as it can be, without changing anyone's order of work.
pub fn soonest(plot: Plot) -> Steps { rescheduled(plot, (_, earliest) => earliest) }

// The same, except that a handover is at the time that `wanted` has for it, if that's possible.
pub fn nearest_to(plot: Plot, wanted: [Handover]) -> Steps {
  spares = cues.spare_times(plot)
  rescheduled(plot, (at, earliest) => {
    handover = plot.handovers[at]
    twin = wanted.first_where(
      it => earliest <= it.during.start <= handover.during.start + spares[at]
        and handover == (Handover { ..it, during: handover.during })
    )
    twin?.during.start else earliest
  })
}

// Goes through the handovers in order of time. `choose_start` is given each one's position in the
// plot, and the earliest that it could start.
fn rescheduled(plot: Plot, choose_start: fn(Int, Int) -> Int) -> Steps {
  night = plot.night
  var steps = Steps { presets: Steps.of(plot).presets }
  positions = List.filled_by(plot.handovers.size, at => at)
  for at in positions.sorted_by(it => plot.handovers[it].during.start) {
    handover = plot.handovers[at]
    was = handover.during
    exit =
      night.appearances.last_where(it => handover.involves(it.performer) and it.on.end <= was.start)
    var earliest: Int = max(exit?.on.end else 0, night.walk(handover.dresser.wing, handover.from))
    for other in steps.handovers {
      if other.dresser == handover.dresser
          or other.involves(handover.giver)
          or other.involves(handover.receiver) {
        earliest = max(earliest, soonest_after(night, other, handover))
      }
    }

    start = choose_start(at, earliest)
    steps.handovers.push(Handover {
      ..handover,
      during: Span { start, end: start + was.end - was.start },
    })
  }

  steps.handovers.sort_by(it => it.during.start)
  steps
}
