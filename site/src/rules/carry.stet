// Carries a plot over to a changed night, for the edits that should cost nothing. Planning again
// wouldn't do, since the search may find another plot each time, or a worse one.
import ./night { Appearance, Night, Span }
import ./planner { Steps }
import ./plot { Handover, Plot }
import ./show { Dresser, Id, Show }

// The plot under its dressers' new names, which are the only names in a night. It's none if
// anything else has changed.
pub fn renamed(plot: Plot, night: Night) -> Steps? {
  dressers = plot.night.dressers.map(it => with_new_name(it, night))
  if night != (Night { ..plot.night, dressers }) { return none }
  var steps = Steps.of(plot)
  for edit it in steps.handovers { it.dresser = with_new_name(it.dresser, night) }
  steps
}

fn with_new_name(dresser: Dresser, night: Night) -> Dresser {
  tonight = night.dressers.first_where(it => it.id == dresser.id) else return dresser
  Dresser { ..dresser, name: tonight.name }
}

// One person leaves the night, and another takes their place.
pub data Swap { leaving: Id, arriving: Id }

fn Swap.apply(self, performer: Id) -> Id {
  if performer == @leaving { @arriving } else { performer }
}

// The swap, if an outsider has gone on for someone who wasn't covering for anyone, or a performer
// is back and their understudy was covering for nobody else.
pub fn swap_between(before: Show, after: Show) -> Swap? {
  changed =
    after.cast.filter(it => before.performer(it.id) is some(was) and was.player() != it.player())
  [owner] = changed else return none
  swap = Swap { leaving: (try before.performer(owner.id)).player(), arriving: owner.player() }
  is_outsider_on = before.performer(swap.arriving) is none
  is_back = swap.arriving == owner.id and after.cast.all(it => it.understudy != swap.leaving)
  if is_outsider_on or is_back { swap } else { none }
}

// The plot with one person in another's place. It's none if anything else has changed, as when an
// understudy stays on in parts of their own.
pub fn recast(plot: Plot, night: Night, swap: Swap) -> Steps? {
  appearances =
    plot.night.appearances.map(it => Appearance { ..it, performer: swap.apply(it.performer) })
  if night != (Night { ..plot.night, appearances }) { return none }
  var steps = Steps.of(plot)
  for edit it in steps.presets { it.performer = swap.apply(it.performer) }
  for edit it in steps.handovers {
    (it.giver, it.receiver) = (swap.apply(it.giver), swap.apply(it.receiver))
  }

  steps
}

// The plot in a night that differs only by longer numbers or pauses. Each handover is put off just
// enough to follow all that it followed before. That's never by more than the time that was added
// ahead of it, so it still ends before the next entrance, and any time left over is its to spare.
pub fn retimed(plot: Plot, night: Night) -> Steps {
  var steps = Steps.of(plot), earlier = List<Handover>()
  positions = List.filled_by(plot.handovers.size, at => at)
  for at in positions.sorted_by(it => plot.handovers[it].during.start) {
    handover = plot.handovers[at]
    var start = handover.during.start
    for place, it in plot.night.appearances {
      if handover.involves(it.performer) and it.on.end <= handover.during.start {
        start = max(start, night.appearances[place].on.end)
      }
    }

    for other in earlier { start = max(start, soonest_after(night, other, handover)) }
    steps.handovers[at].during = Span {
      start,
      end: start + handover.during.end - handover.during.start,
    }

    earlier.push(steps.handovers[at])
  }

  steps
}

// When `second` can start, if it's to stay behind `first`. Even two that have nobody in common keep
// their order, which the run-through goes by.
fn soonest_after(night: Night, first: Handover, second: Handover) -> Int {
  if first.dresser == second.dresser {
    first.errand(night).end + night.walk(second.dresser.wing, second.from)
  } else if first.involves(second.giver) or first.involves(second.receiver) {
    first.during.end
  } else {
    first.during.start
  }
}
