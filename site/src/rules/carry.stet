// Carries a plot over exactly, to a night that differs only in a name or in one performer. Planning
// again isn't enough, since the search may find another plot each time, or a worse one.
import ./night { Appearance, Night }
import ./planner { Steps }
import ./plot { Handover, Plot, Stint }
import ./show { Dresser, Id, Show }

part proofs/carry

// The plot under its dressers' new names, which are the only names in a night. It's none if
// anything else has changed.
pub fn renamed(plot: Plot, night: Night) -> Steps? {
  claim if result is some(steps) { is_renamed(plot, planner.follow(night, steps)) }
  claim if has_only_new_names(plot.night, night) { result is not none }

  dressers = plot.night.dressers.map(it => with_new_name(it, night))
  if night != (Night { ..plot.night, dressers }) { return none }
  var steps = Steps.of(plot)
  for edit it in steps.handovers { it.dresser = with_new_name(it.dresser, night) }
  prove steps.lead_to(night, plot.stints)
  steps
}

// Whether the two differ at most in the names of their dressers, who can be told apart by their
// ids.
pub spec fn has_only_new_names(before: Night, after: Night) -> Bool {
  after == (Night { ..before, dressers: after.dressers })
    and after.dressers.size == before.dressers.size
    and (every at, it in after.dressers {
      it.id == before.dressers[at].id and it.wing == before.dressers[at].wing
    })
    and every i, a in before.dressers {
      every j, b in before.dressers { i == j or a.id != b.id }
    }
}

// Whether everyone wears the same microphones at the same times, and the same dressers make the
// same handovers. Every plot has its handovers under its own night's names.
pub spec fn is_renamed(before: Plot, after: Plot) -> Bool {
  after.night.appearances == before.night.appearances
    and after.stints == before.stints
    and after.handovers.size == before.handovers.size
    and every at, it in before.handovers {
      name = after.handovers[at].dresser.name
      after.handovers[at] == Handover { ..it, dresser: Dresser { ..it.dresser, name } }
    }
}

fn with_new_name(dresser: Dresser, night: Night) -> Dresser {
  tonight = night.dressers.first_where(it => it.id == dresser.id) else return dresser
  Dresser { ..dresser, name: tonight.name }
}

// One person leaves the night, and another takes their place.
pub data Swap { leaving: Id, arriving: Id }

fn Swap.apply(self, performer: Id) -> Id {
  if performer == @leaving { @arriving } else { performer }
}

// The swap, if an outsider has gone on for someone who wasn't covering for anyone, or a performer
// is back and their understudy was covering for nobody else.
pub fn swap_between(before: Show, after: Show) -> Swap? {
  changed =
    after.cast.filter(it => before.performer(it.id) is some(was) and was.player() != it.player())
  [owner] = changed else return none
  swap = Swap { leaving: (try before.performer(owner.id)).player(), arriving: owner.player() }
  is_outsider_on = before.performer(swap.arriving) is none
  is_back = swap.arriving == owner.id and after.cast.all(it => it.understudy != swap.leaving)
  if is_outsider_on or is_back { swap } else { none }
}

// The plot with one person in another's place. It's none if anything else has changed, as when an
// understudy stays on in parts of their own.
pub fn recast(plot: Plot, night: Night, swap: Swap) -> Steps? {
  claim if result is some(steps) and is_newcomer(plot.night, swap.arriving) {
    is_recast(plot, planner.follow(night, steps), swap)
  }

  claim (result is not none) == has_only_swap(plot.night, night, swap)

  appearances =
    plot.night.appearances.map(it => Appearance { ..it, performer: swap.apply(it.performer) })
  if night != (Night { ..plot.night, appearances }) { return none }
  var steps = Steps.of(plot)
  for edit it in steps.presets { it.performer = swap.apply(it.performer) }
  for edit it in steps.handovers {
    (it.giver, it.receiver) = (swap.apply(it.giver), swap.apply(it.receiver))
  }

  spec stints = plot.stints.map(it => Stint { ..it, performer: after_swap(swap, it.performer) })
  prove if is_newcomer(plot.night, swap.arriving) { steps.lead_to(night, stints) } by {
    swap_keeps_history(plot, night, swap, stints, steps.handovers)
  }

  steps
}

pub spec fn is_newcomer(night: Night, performer: Id) -> Bool {
  every it in night.appearances { it.performer != performer }
}

pub spec fn after_swap(swap: Swap, performer: Id) -> Id {
  if performer == swap.leaving { swap.arriving } else { performer }
}

// Whether the two nights differ only in that one person has all of another's appearances.
pub spec fn has_only_swap(before: Night, after: Night, swap: Swap) -> Bool {
  after == (Night { ..before, appearances: after.appearances })
    and after.appearances.size == before.appearances.size
    and every at, it in before.appearances {
      after.appearances[at] == Appearance { ..it, performer: after_swap(swap, it.performer) }
    }
}

// Whether one person has another's appearances, microphones and handovers, and all else is the
// same.
pub spec fn is_recast(before: Plot, after: Plot, swap: Swap) -> Bool {
  has_only_swap(before.night, after.night, swap)
    and after.stints.size == before.stints.size
    and (every at, it in before.stints {
      after.stints[at] == Stint { ..it, performer: after_swap(swap, it.performer) }
    })
    and after.handovers.size == before.handovers.size
    and every at, it in before.handovers {
      after.handovers[at] == Handover {
        ..it,
        giver: after_swap(swap, it.giver),
        receiver: after_swap(swap, it.receiver),
      }
    }
}

// The harm itself: no part gains, loses or changes a microphone by being carried over.
pub proof fn keeps_every_mic(before: Plot, after: Plot, swap: Swap) {
  require is_renamed(before, after)
    or (is_recast(before, after, swap) and is_newcomer(before.night, swap.arriving))
  claim every at, it in before.night.appearances {
    after.mic_for(after.night.appearances[at]) == before.mic_for(it)
  }
}
