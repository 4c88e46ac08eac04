// Putting a newcomer in someone's place breaks none of a plot's rules.
part of carry

import ../plot { is_allowed, is_history }

proof fn swap_keeps_wing(before: Night, after: Night, swap: Swap, performer: Id, time: Int) {
  require has_only_swap(before, after, swap) and is_newcomer(before, swap.arriving)
  require performer != swap.arriving
  claim after.wing_of(after_swap(swap, performer), time) == before.wing_of(performer, time)
}

proof fn swap_keeps_allowed(before: Night, after: Night, swap: Swap, it: Handover) {
  require has_only_swap(before, after, swap) and is_newcomer(before, swap.arriving)
  require is_allowed(before, it)
  claim not it.involves(swap.arriving)
  claim is_allowed(after, Handover {
    ..it,
    giver: after_swap(swap, it.giver),
    receiver: after_swap(swap, it.receiver),
  })

  // The giver is still in the same wing.
  swap_keeps_wing(before, after, swap, it.giver, it.during.start)

  // So is the receiver.
  swap_keeps_wing(before, after, swap, it.receiver, it.during.start)
}

proof fn swap_keeps_history(
  plot: Plot,
  night: Night,
  swap: Swap,
  stints: [Stint],
  handovers: [Handover],
) {
  require has_only_swap(plot.night, night, swap) and is_newcomer(plot.night, swap.arriving)
  require stints.size == plot.stints.size and handovers.size == plot.handovers.size
  require every at, it in plot.stints {
    stints[at] == Stint { ..it, performer: after_swap(swap, it.performer) }
  }

  require every at, it in plot.handovers {
    handovers[at] == Handover {
      ..it,
      giver: after_swap(swap, it.giver),
      receiver: after_swap(swap, it.receiver),
    }
  }

  claim is_history(night, stints, handovers)

  prove every at, it in plot.handovers {
    not it.involves(swap.arriving) and is_allowed(night, handovers[at])
  } by {
    swap_keeps_allowed(plot.night, night, swap, it)
  }
}
