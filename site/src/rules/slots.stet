// The times at which a handover can be made. The planner's diary and the repair's timetable both
// book from these.
import ./night { Night, Span }
import ./show { Id, Wing }

// A stretch that a performer spends in one wing.
pub data Wait { during: Span, wing: Wing }

// These are in order, and leave out any that are too short for a fitting.
pub fn waits_of(night: Night, performer: Id) -> List<Wait> {
  theirs = night.appearances.filter(it => it.performer == performer)
  var waits = List<Wait>(), start = 0, wing = theirs[0].exit
  for appearance in theirs {
    waits.push(Wait { during: Span { start, end: appearance.on.start }, wing })
    (start, wing) = (appearance.on.end, appearance.exit)
  }

  waits.push(Wait { during: Span { start, end: night.end() }, wing })
  waits.filter(it => it.during.end - it.during.start >= night.fitting_time)
}

// A stretch for which two performers are both off, and that's long enough for a handover.
pub data Chance { during: Span, from: Wing, to: Wing }

// Walks through two performers' waits together, and offers `try_booking` each chance that they have
// `within` a stretch, until it finds a slot. There are no chances without a dresser.
pub fn first_slot(
  night: Night,
  givers: [Wait],
  receivers: [Wait],
  within: Span,
  try_booking: fn(Chance) -> Slot?,
) -> Slot? {
  if night.dressers.is_empty() { return none }
  var giver_at: Int = givers.partition_point(it => it.during.end <= within.start)
  var receiver_at: Int = receivers.partition_point(it => it.during.end <= within.start)
  while giver_at < givers.size and receiver_at < receivers.size {
    giving = givers[giver_at]
    receiving = receivers[receiver_at]
    start = max(within.start, max(giving.during.start, receiving.during.start))
    end = min(within.end, min(giving.during.end, receiving.during.end))
    if start >= within.end { break }
    if end - start >= night.fitting_time + night.walk(giving.wing, receiving.wing) {
      chance = Chance { during: Span { start, end }, from: giving.wing, to: receiving.wing }
      if try_booking(chance) is some(slot) { return slot }
    }

    if giving.during.end <= receiving.during.end { giver_at += 1 } else { receiver_at += 1 }
  }

  none
}

// All their chances tonight, in order. The repair keeps these for every pair of performers, but the
// planner is quicker for walking just the stretch that it needs.
pub fn all_chances(night: Night, givers: [Wait], receivers: [Wait]) -> List<Chance> {
  var chances = List<Chance>()
  _ = first_slot(night, givers, receivers, Span { start: 0, end: night.end() }, chance => {
    chances.push(chance)
    none
  })

  chances
}

// A time for a handover. `dresser` is a position among the night's dressers.
pub data Slot { during: Span, from: Wing, to: Wing, dresser: Size, errand: Span }

// How long the handover takes.
pub fn Chance.time_needed(self, night: Night) -> Int { night.fitting_time + night.walk(@from, @to) }

pub fn Chance.slot_at(self, night: Night, start: Int, dresser: Size) -> Slot {
  during = Span { start, end: start + @time_needed(night) }
  errand = night.errand(night.dressers[dresser].wing, @from, @to, during)
  Slot { during, from: @from, to: @to, dresser, errand }
}
