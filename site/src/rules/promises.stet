// The brief's rules from end to end: from what the technician typed, to the plot that the page
// shows. They hold for any plot of the show's night, which is what `Production.plot` returns.
part of production

import ./carry { Swap, is_recast, is_renamed }
import ./cover { GridPart, SetAside }
import ./night { Change, nights_alike, start_of, turn_of }
import ./show { Performer }

// Whether the number at this place in the running order is on in that second.
spec fn is_during(show: Show, place: Int, time: Int) -> Bool {
  require 0 <= place < show.numbers.size

  not show.numbers[place].is_skipped
    and start_of(show, place) <= time < start_of(show, place) + show.numbers[place].running_time
}

// Whether the grid has them on stage in that second, in their own part or in one that they cover.
spec fn is_on_stage(show: Show, performer: Id, time: Int) -> Bool {
  any place, number in show.numbers {
    is_during(show, place, time) and any owner in show.cast {
      number.parts.has(owner.id) and (owner.understudy else owner.id) == performer
    }
  }
}

pub proof fn only_working_mics_are_worn(show: Show, plot: Plot) {
  require plot.night == Night.of(show)
  claim every stint in plot.stints {
    stint.mic <= show.mic_count and not show.dead_mics.has(stint.mic)
  }
}

pub proof fn handovers_are_offstage(show: Show, plot: Plot, time: Int) {
  require plot.night == Night.of(show)
  claim every it in plot.handovers {
    if it.during.start <= time < it.during.end {
      not is_on_stage(show, it.giver, time) and not is_on_stage(show, it.receiver, time)
    }
  }
}

pub proof fn handovers_have_time_and_a_dresser(show: Show, plot: Plot) {
  require plot.night == Night.of(show)
  claim every it in plot.handovers {
    crossing = if it.from == it.to { 0 } else { show.crossing_time }
    it.during.end - it.during.start >= show.fitting_time + crossing
      and show.dressers.has(it.dresser)
  }
}

// The harm itself: no sung or spoken part goes missing without a word. That very part is played on
// a microphone, or is on the uncovered list, or is on the list of cuts.
pub proof fn no_voice_is_lost_unlisted(show: Show, plot: Plot, place: Size, owner: Performer) {
  require plot.night == Night.of(show) and show.has_sound_ids()
  require place < show.numbers.size and not show.numbers[place].is_skipped and show.cast.has(owner)

  spec number = show.numbers[place]
  spec start = start_of(show, place)
  spec cell = Cell { number: number.id, performer: owner.id }

  claim if number.parts.get(owner.id) is some(part) and part.role != :dances {
    cover.cuts(show, plot.night).has(GridPart { cell, role: part.role })
      or any it in plot.night.appearances {
        it.cell == cell
          and it.role == part.role
          and it.performer == (owner.understudy else owner.id)
          and (is_worn(plot, it.performer, start, start + number.running_time)
            or plot.uncovered().has(it))
      }
  }
}

// Whoever has a sung or spoken part tonight wears a microphone for the whole number, or else is on
// the uncovered list for it. The promise above says nothing of an understudy once their part is on
// the list of cuts. This adds that it isn't cut for a part without a microphone, such as a dance.
// It also holds for a show whose ids aren't sound.
pub proof fn voices_are_covered_or_listed(show: Show, plot: Plot, place: Size, owner: Performer) {
  require plot.night == Night.of(show)
  require place < show.numbers.size and not show.numbers[place].is_skipped and show.cast.has(owner)

  spec number = show.numbers[place]
  spec start = start_of(show, place)
  spec player = owner.understudy else owner.id

  require number.parts.get(owner.id) is some(part) and part.role != :dances

  claim is_worn(plot, player, start, start + number.running_time)
    or any it in plot.uncovered() { it.performer == player and it.cell.number == number.id }
}

// The harm itself: no pin gives way without a word. Whoever plays that part has the pin, and is on
// its microphone or on the uncovered list. Or else it's listed as set aside, with the pin that they
// do have.
pub proof fn no_pin_is_lost_unlisted(show: Show, plot: Plot, place: Size, owner: Performer) {
  require plot.night == Night.of(show) and show.has_sound_ids()
  require place < show.numbers.size and not show.numbers[place].is_skipped and show.cast.has(owner)

  spec number = show.numbers[place]
  spec cell = Cell { number: number.id, performer: owner.id }
  spec player = owner.understudy else owner.id

  claim if number.parts.get(owner.id)?.pin is some(mic) {
    plot.night.appearance(number.id, player) is some(it)
      and it.pin is some(instead)
      and if instead == mic {
        plot.mic_for(it) == mic or plot.uncovered().has(it)
      } else {
        cover.pins_set_aside(show, plot.night)
          .has(SetAside { cell, mic, understudy: player, instead })
      }
  }
}

// Nobody appears in a skipped number, and none of its parts is uncovered, cut or set aside.
pub proof fn skipped_parts_are_no_trouble(show: Show, plot: Plot, number: Number) {
  require plot.night == Night.of(show) and show.has_sound_ids()
  require show.numbers.has(number) and number.is_skipped
  claim every it in plot.night.appearances { it.cell.number != number.id }
  claim every it in plot.uncovered() { it.cell.number != number.id }
  claim every it in cover.cuts(show, plot.night) { it.cell.number != number.id }
  claim every it in cover.pins_set_aside(show, plot.night) { it.cell.number != number.id }
}

// The harm itself: whatever is skipped, a pause of 5:00 or more that was typed between two numbers
// that are played still comes between them, whole.
pub proof fn no_interval_is_lost(show: Show, first: Size, place: Size, second: Size) {
  require first <= place < second < show.numbers.size
  require not show.numbers[first].is_skipped and not show.numbers[second].is_skipped
  require show.numbers[place].pause >= 300
  claim if Night.of(show) returns night {
    night.numbers.get(turn_of(show, first)) is some(before)
      and night.numbers.get(turn_of(show, second)) is some(after)
      and after.start - before.end >= show.numbers[place].pause
  }
}

// The harm itself: skipping a number and putting it back loses nothing that was typed. If the show
// was as agreed, it has the agreed plot again.
pub proof fn putting_back_loses_nothing(before: Production, id: Id) {
  require not before.show.is_skipped(id)
  claim if before.revised(before.show.with_skipped(id, true)) returns skipped
      and skipped.revised(skipped.show.with_skipped(id, false)) returns back {
    identical(back.show, before.show) and back.keeps_agreement_of(before)
  }
}

spec fn is_worn(plot: Plot, performer: Id, start: Int, end: Int) -> Bool {
  any it in plot.stints {
    it.performer == performer and it.worn.start <= start and end <= it.worn.end
  }
}

// The harm itself: if the old steps still meet every pin that was met, no edit takes one of those
// microphones away.
pub proof fn met_pins_stay_met(before: Production, show: Show) {
  require before.show.is_well_formed() and not before.comes_back_with(show)
  claim if before.plot() returns was
      and planner.follow(Night.of(show), before.steps) returns unrevised
      and before.revised(show) returns after
      and after.plot() returns now
      and (every it in unrevised.night.appearances { not has_lost_pin(was, unrevised, it) }) {
    every it in now.night.appearances { not has_lost_pin(was, now, it) }
  }
}

// The harm itself: by pins, then singers, then speakers, an edit that leaves the show different
// from the agreed one does no worse than it would with nothing agreed.
pub proof fn staying_close_costs_no_voice(before: Production, show: Show) {
  require not before.comes_back_with(show)
  claim if before.revised(show) returns close
      and (Production { ..before, agreed: none }).revised(show) returns plain
      and close.plot() returns tonight
      and plain.plot() returns otherwise {
    (a, b) = (Misses.of(tonight), Misses.of(otherwise))
    (a.pins, a.singers, a.speakers) <= (b.pins, b.singers, b.speakers)
  }
}

// New names change nothing in the plot but the names.
pub proof fn new_names_change_nothing_else(before: Production, show: Show) {
  require before.show.is_well_formed() and show.is_renaming_of(before.show)
  require not before.comes_back_with(show)
  claim if before.plot() returns was
      and before.revised(show) returns after
      and after.plot() returns now {
    is_renamed(was, now)
  }

  if before.plot() returns was and before.revised(show) returns after and after.plot() returns now {
    nights_alike(before.show, show, Change { owner: 0, leaving: 0, arriving: 0 })
    prove show.working_mics() == before.show.working_mics()
    prove carry.has_only_new_names(was.night, now.night)
  }
}

// An outsider takes exactly the place of a sick performer who wasn't covering for anyone.
pub proof fn an_outsider_changes_nothing_else(before: Production, show: Show, sick: Id) {
  require before.show.is_well_formed()
    and before.show.is_fit(sick)
    and show.has_outsider_on(before.show, sick)
  require every it in before.show.cast { it.understudy != sick }
  require not before.comes_back_with(show)
  claim if before.plot() returns was
      and before.revised(show) returns after
      and after.plot() returns now {
    is_recast(was, now, Swap { leaving: sick, arriving: before.show.next_id })
  }

  if before.show.cast.find_where(it => it.id == sick) is some(seat) {
    one_change(before.show, show, seat)
    prove before.show.performer(before.show.next_id) is none
    swap_is_carried(before, show, seat, Swap { leaving: sick, arriving: before.show.next_id })
  }
}

// A performer takes exactly their place back from an understudy who has no other parts to play.
pub proof fn a_return_changes_nothing_else(
  before: Production,
  show: Show,
  owner: Performer,
  understudy: Id,
) {
  require before.show.is_well_formed()
    and before.show.cast.has(owner)
    and owner.understudy == understudy
  require show.has_back(before.show, owner.id)
  require every it in before.show.cast { it.understudy != understudy or it.id == owner.id }
  require every number in before.show.numbers { not number.parts.has(understudy) }
  require not before.comes_back_with(show)
  claim if before.plot() returns was
      and before.revised(show) returns after
      and after.plot() returns now {
    is_recast(was, now, Swap { leaving: understudy, arriving: owner.id })
  }

  if before.show.cast.find(owner) is some(seat) {
    one_change(before.show, show, seat)
    swap_is_carried(before, show, seat, Swap { leaving: understudy, arriving: owner.id })
  }
}
