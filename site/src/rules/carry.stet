// Carries a plot over to a changed night. Planning again isn't enough, since the search may find
// another plot each time, or a worse one.
import ./cues
import ./night { Appearance, Night, Span }
import ./planner { Steps }
import ./plot { Handover, Plot, Stint }
import ./show { Dresser, Id, Show }

part proofs/carry

// The plot under its dressers' new names, which are the only names in a night. It's none if
// anything else has changed.
pub fn renamed(plot: Plot, night: Night) -> Steps? {
  claim if result is some(steps) { is_renamed(plot, planner.follow(night, steps)) }
  claim if has_only_new_names(plot.night, night) { result is not none }

  dressers = plot.night.dressers.map(it => with_new_name(it, night))
  if night != (Night { ..plot.night, dressers }) { return none }
  var steps = Steps.of(plot)
  for edit it in steps.handovers { it.dresser = with_new_name(it.dresser, night) }
  prove steps.lead_to(night, plot.stints)
  steps
}

// Whether the two differ at most in the names of their dressers, who can be told apart by their
// ids.
pub spec fn has_only_new_names(before: Night, after: Night) -> Bool {
  after == (Night { ..before, dressers: after.dressers })
    and after.dressers.size == before.dressers.size
    and (every at, it in after.dressers {
      it.id == before.dressers[at].id and it.wing == before.dressers[at].wing
    })
    and every i, a in before.dressers {
      every j, b in before.dressers { i == j or a.id != b.id }
    }
}

// Whether everyone wears the same microphones at the same times, and the same dressers make the
// same handovers. Every plot has its handovers under its own night's names.
pub spec fn is_renamed(before: Plot, after: Plot) -> Bool {
  after.night.appearances == before.night.appearances
    and after.stints == before.stints
    and after.handovers.size == before.handovers.size
    and every at, it in before.handovers {
      name = after.handovers[at].dresser.name
      after.handovers[at] == Handover { ..it, dresser: Dresser { ..it.dresser, name } }
    }
}

fn with_new_name(dresser: Dresser, night: Night) -> Dresser {
  tonight = night.dressers.first_where(it => it.id == dresser.id) else return dresser
  Dresser { ..dresser, name: tonight.name }
}

// One person leaves the night, and another takes their place.
pub data Swap { leaving: Id, arriving: Id }

fn Swap.apply(self, performer: Id) -> Id {
  if performer == @leaving { @arriving } else { performer }
}

// The swap, if an outsider has gone on for someone who wasn't covering for anyone, or a performer
// is back and their understudy was covering for nobody else.
pub fn swap_between(before: Show, after: Show) -> Swap? {
  changed =
    after.cast.filter(it => before.performer(it.id) is some(was) and was.player() != it.player())
  [owner] = changed else return none
  swap = Swap { leaving: (try before.performer(owner.id)).player(), arriving: owner.player() }
  is_outsider_on = before.performer(swap.arriving) is none
  is_back = swap.arriving == owner.id and after.cast.all(it => it.understudy != swap.leaving)
  if is_outsider_on or is_back { swap } else { none }
}

// The plot with one person in another's place. It's none if anything else has changed, as when an
// understudy stays on in parts of their own.
pub fn recast(plot: Plot, night: Night, swap: Swap) -> Steps? {
  claim if result is some(steps) and is_newcomer(plot.night, swap.arriving) {
    is_recast(plot, planner.follow(night, steps), swap)
  }

  claim (result is not none) == has_only_swap(plot.night, night, swap)

  appearances =
    plot.night.appearances.map(it => Appearance { ..it, performer: swap.apply(it.performer) })
  if night != (Night { ..plot.night, appearances }) { return none }
  var steps = Steps.of(plot)
  for edit it in steps.presets { it.performer = swap.apply(it.performer) }
  for edit it in steps.handovers {
    (it.giver, it.receiver) = (swap.apply(it.giver), swap.apply(it.receiver))
  }

  spec stints = plot.stints.map(it => Stint { ..it, performer: after_swap(swap, it.performer) })
  prove if is_newcomer(plot.night, swap.arriving) { steps.lead_to(night, stints) } by {
    swap_keeps_history(plot, night, swap, stints, steps.handovers)
  }

  steps
}

pub spec fn is_newcomer(night: Night, performer: Id) -> Bool {
  every it in night.appearances { it.performer != performer }
}

pub spec fn after_swap(swap: Swap, performer: Id) -> Id {
  if performer == swap.leaving { swap.arriving } else { performer }
}

// Whether the two nights differ only in that one person has all of another's appearances.
pub spec fn has_only_swap(before: Night, after: Night, swap: Swap) -> Bool {
  after == (Night { ..before, appearances: after.appearances })
    and after.appearances.size == before.appearances.size
    and every at, it in before.appearances {
      after.appearances[at] == Appearance { ..it, performer: after_swap(swap, it.performer) }
    }
}

// Whether one person has another's appearances, microphones and handovers, and all else is the
// same.
pub spec fn is_recast(before: Plot, after: Plot, swap: Swap) -> Bool {
  has_only_swap(before.night, after.night, swap)
    and after.stints.size == before.stints.size
    and (every at, it in before.stints {
      after.stints[at] == Stint { ..it, performer: after_swap(swap, it.performer) }
    })
    and after.handovers.size == before.handovers.size
    and every at, it in before.handovers {
      after.handovers[at] == Handover {
        ..it,
        giver: after_swap(swap, it.giver),
        receiver: after_swap(swap, it.receiver),
      }
    }
}

// The harm itself: no part gains, loses or changes a microphone by being carried over.
pub proof fn keeps_every_mic(before: Plot, after: Plot, swap: Swap) {
  require is_renamed(before, after)
    or (is_recast(before, after, swap) and is_newcomer(before.night, swap.arriving))
  claim every at, it in before.night.appearances {
    after.mic_for(after.night.appearances[at]) == before.mic_for(it)
  }
}

// The plot in a night that differs only by longer numbers or pauses. Each handover is put off just
// enough to follow all that it followed before. That's never by more than the time that was added
// ahead of it, so it still ends before the next entrance, and any time left over is its to spare.
pub fn retimed(plot: Plot, night: Night) -> Steps {
  var steps = Steps.of(plot), earlier = List<Handover>()
  positions = List.filled_by(plot.handovers.size, at => at)
  for at in positions.sorted_by(it => plot.handovers[it].during.start) {
    handover = plot.handovers[at]
    var start = handover.during.start
    for place, it in plot.night.appearances {
      if handover.involves(it.performer) and it.on.end <= handover.during.start {
        start = max(start, night.appearances[place].on.end)
      }
    }

    for other in earlier { start = max(start, soonest_after(night, other, handover)) }
    steps.handovers[at].during = Span {
      start,
      end: start + handover.during.end - handover.during.start,
    }

    earlier.push(steps.handovers[at])
  }

  steps
}

// When `second` can start, if it's to stay behind `first`. Even two that have nobody in common keep
// their order, which the run-through goes by.
fn soonest_after(night: Night, first: Handover, second: Handover) -> Int {
  if first.dresser == second.dresser {
    first.errand(night).end + night.walk(second.dresser.wing, second.from)
  } else if first.involves(second.giver) or first.involves(second.receiver) {
    first.during.end
  } else {
    first.during.start
  }
}

// The handovers of the show's plot, with those after the number at this place moved up by the time
// that skipping it saves tonight. Some may no longer fit, which is for `follow` to say.
pub fn moved_up(plot: Plot, show: Show, place: Size, tonight: Night) -> List<Handover> {
  turn = show.places_tonight().find(place) else panic("the number is still in this show")
  saved = plot.night.end() - tonight.end()
  plot.handovers.map(it => {
    if it.during.start < plot.night.numbers[turn].end { return it }
    Handover { ..it, during: Span { start: it.during.start - saved, end: it.during.end - saved } }
  })
}

// The plot with each handover at the time that `wanted` has for it, if that's possible without
// changing anyone's order of work. The others are as soon as they can be.
pub fn nearer(plot: Plot, wanted: [Handover]) -> Steps {
  (night, spares) = (plot.night, cues.spare_times(plot))
  var steps = Steps { presets: Steps.of(plot).presets }
  positions = List.filled_by(plot.handovers.size, at => at)
  for at in positions.sorted_by(it => plot.handovers[it].during.start) {
    handover = plot.handovers[at]
    (was, exit) = (
      handover.during,
      night.appearances.last_where(
        it => handover.involves(it.performer) and it.on.end <= handover.during.start
      ),
    )
    var soonest: Int = max(exit?.on.end else 0, night.walk(handover.dresser.wing, handover.from))
    for other in steps.handovers {
      if other.dresser == handover.dresser
          or other.involves(handover.giver)
          or other.involves(handover.receiver) {
        soonest = max(soonest, soonest_after(night, other, handover))
      }
    }

    twin = wanted.first_where(
      it => soonest <= it.during.start <= was.start + spares[at]
        and handover == (Handover { ..it, during: was })
    )
    start = twin?.during.start else soonest
    steps.handovers.push(Handover {
      ..handover,
      during: Span { start, end: start + was.end - was.start },
    })
  }

  steps.handovers.sort_by(it => it.during.start)
  steps
}

// The plot's handovers booked again, in a night that may differ in any way. Each keeps its dresser,
// whom `crew` has by their old id, and its turn, and is as soon as it can be. Some may no longer
// fit, which is for `follow` to say.
pub fn rebooked(plot: Plot, night: Night, crew: Map<Id, Dresser>) -> Steps {
  var steps = Steps { presets: Steps.of(plot).presets }
  for edit it in steps.presets { it.performer = successor(plot.night, night, it.performer) }
  old_ends = Map.of(plot.night.appearances, it => (it.cell.number, it.on.end))
  for was in plot.handovers.sorted_by(it => it.during.start) {
    giver = successor(plot.night, night, was.giver)
    receiver = successor(plot.night, night, was.receiver)
    var start = 0
    for it in night.appearances {
      if it.performer != giver and it.performer != receiver { continue }
      if old_ends.get(it.cell.number) is some(end) and end <= was.during.start { start = it.on.end }
    }

    for it in steps.handovers {
      if it.involves(giver) or it.involves(receiver) { start = max(start, it.during.end) }
    }

    dresser = crew.get(was.dresser.id) else continue
    from = night.wing_of(giver, start) else continue
    to = night.wing_of(receiver, start) else continue
    free_at = steps.handovers.last_where(it => it.dresser == dresser)?.errand(night).end else 0
    start = max(start, free_at + night.walk(dresser.wing, from))
    during = Span { start, end: start + night.fitting_time + night.walk(from, to) }
    steps.handovers.push(Handover { mic: was.mic, giver, receiver, from, to, during, dresser })
  }

  steps.handovers.sort_by(it => it.during.start)
  steps
}

// The performer, or if they've left the night, any newcomer who has their first part.
pub fn successor(before: Night, after: Night, performer: Id) -> Id {
  if after.appearances.any(it => it.performer == performer) { return performer }
  first = before.appearances.first_where(it => it.performer == performer)?.cell
  heir = after.appearances.first_where(it => it.cell == first)?.performer else return performer
  if before.appearances.any(it => it.performer == heir) { performer } else { heir }
}
