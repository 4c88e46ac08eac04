// The steps that the promises share.
part of production

import ../night { has_pin, pin_owner }

// One performer's parts pass to someone who had none tonight, from someone who has no others.
proof fn swap_is_carried(before: Production, show: Show, seat: Size, swap: Swap) {
  spec cast = before.show.cast

  require seat < cast.size and seat < show.cast.size

  spec change = Change { owner: cast[seat].id, leaving: swap.leaving, arriving: swap.arriving }

  require identical(show, Show { ..before.show, cast: show.cast, next_id: show.next_id })
  require show.cast != cast and swap.leaving != swap.arriving
  require every number in show.numbers { change.is_all_in(cast, show.cast, number) }
  require carry.swap_between(before.show, show) == swap and not before.comes_back_with(show)

  claim if before.plot() returns was
      and before.revised(show) returns after
      and after.plot() returns now {
    is_recast(was, now, swap)
  }

  if before.plot() returns was and before.revised(show) returns after and after.plot() returns now {
    nights_alike(before.show, show, change)
    prove show.working_mics() == before.show.working_mics()
    prove carry.has_only_swap(was.night, now.night, swap)
    prove carry.is_newcomer(was.night, swap.arriving)
  }
}

// `swap_between` finds the one performer whose player has changed.
proof fn one_change(before: Show, after: Show, seat: Size) {
  require before.has_sound_ids() and seat < before.cast.size <= after.cast.size
  require every at, it in before.cast {
    after.cast[at].id == it.id and (after.cast[at].player() != it.player()) == (at == seat)
  }

  require every at in before.cast.size..after.cast.size { after.cast[at].id == before.next_id }
  claim after.cast.filter(
    it => before.performer(it.id) is some(was) and was.player() != it.player()
  ) == [after.cast[seat]]
  claim before.performer(after.cast[seat].id) == before.cast[seat]

  prove every n in 0..=after.cast.size {
    after.cast[..n].filter(
      it => before.performer(it.id) is some(was) and was.player() != it.player()
    ).size == Int(n > seat)
  }
}

proof fn carrying_loses_no_pin(before: Plot, night: Night, steps: Steps, swap: Swap) {
  claim if planner.follow(night, steps) returns after
      and before.night.has_no_doubles()
      and (is_renamed(before, after)
        or (is_recast(before, after, swap) and carry.is_newcomer(before.night, swap.arriving))) {
    count_lost(before, after) == 0
  }
}

// Pinning one more appearance to a microphone leaves the others on it.
proof fn stays_pinned(
  first: Show,
  before: Show,
  after: Show,
  all: [Appearance],
  next: Appearance,
  it: Appearance,
  mic: Mic,
) {
  require has_only_repinned(first, before, all, mic)
    and has_only_repinned(before, after, [next], mic)
  require is_pinned_in(first, before, it, mic) or is_pinned_in(before, after, it, mic)
  claim is_pinned_in(first, after, it, mic)

  prove every place, number in before.numbers {
    if has_pin(before, number, it.performer, mic) {
      has_pin(after, after.numbers[place], it.performer, mic)
    }
  } by {
    spec now = after.numbers[place]
    prove every owner: Id {
      now.parts.get(owner)?.pin == number.parts.get(owner)?.pin or now.parts.get(owner)?.pin == mic
    }

    prove pin_owner(after.cast, now, it.performer) is some(owner)
      and now.parts.get(owner)?.pin == mic
  }
}

proof fn pins_are_in_force(before: Show, after: Show, all: [Appearance], mic: Mic) {
  require has_only_repinned(before, after, all, mic)
  require every it in all { is_pinned_in(before, after, it, mic) }
  claim if before.has_sound_ids()
      and Night.of(before) returns was
      and Night.of(after) returns night {
    every it in all {
      if was.appearances.has(it) {
        any now in night.appearances {
          now.cell.number == it.cell.number and now.performer == it.performer and now.pin == mic
        }
      }
    }
  }
}
