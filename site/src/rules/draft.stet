// A plot in the making, which takes the needs one at a time, in order. A microphone stays on its
// wearer until someone else needs it, and the handover is then booked for the earliest time that
// suits both of them and a dresser.
import ./needs { Need, Needs }
import ./night { Span }
import ./plot { Handover }
import ./show { Mic, Wing, max_mics }

// What's wrong with a plot. Each field matters more than all of those after it.
pub data Cost {
  // The missed pins that the previous plot met.
  lost_pins: Int = 0,
  missed_pins: Int = 0,
  missed_singers: Int = 0,
  missed_speakers: Int = 0,
  handovers: Int = 0,
  // The assignments that differ from the previous plot's, which the crew may have learned.
  changes: Int = 0,
  crossings: Int = 0,
}

Cost is Ordered

// Who has a microphone, and when they've finished with it so far.
pub data Wearer { seat: Size, done_at: Int }

// A time for a handover. `dresser` is a position among the night's dressers.
data Slot { during: Span, from: Wing, to: Wing, dresser: Size }
data Booking { mic: Mic, giver: Size, receiver: Size, slot: Slot }

pub type Draft {
  // The microphone that each need has had, so far.
  pub readonly choices: List<Mic?> = [],
  pub readonly cost: Cost = Cost {},
  // By microphone.
  pub readonly wearers: List<Wearer?>,
  // Who wears which microphone from the top, by their seat.
  pub readonly presets: List<(Mic, Size)> = [],
  bookings: List<Booking> = [],
  // By seat, when their latest handover ends.
  ready_at: List<Int>,
  // By dresser, in order.
  errands: List<List<Span>>,
}

pub fn Draft.new(needs: Needs) -> Draft {
  Draft {
    wearers: List<Wearer?>.filled(max_mics + 1, none),
    ready_at: List.filled(needs.performers.size, 0),
    errands: List.filled(needs.night.dressers.size, List<Span>()),
  }
}

pub fn Draft.is_finished(self, needs: Needs) -> Bool { @choices.size == needs.all.size }

pub fn Draft.is_on(self, mic: Mic, seat: Size) -> Bool { @wearers[mic]?.seat == seat }

// Leaves the next need without a microphone.
pub fn Draft.skip(edit self, needs: Needs) {
  need = needs.all[@choices.size]
  appearance = need.appearance
  if appearance.pin is some(pin) and need.last_mic == pin { @cost.lost_pins += 1 }
  if appearance.pin is not none { @cost.missed_pins += 1 }
  if appearance.role == :sings { @cost.missed_singers += 1 }
  if appearance.role == :speaks { @cost.missed_speakers += 1 }
  @choices.push(none)
}

// Gives the next need this microphone. Returns false, and changes nothing, if it can't get there.
pub fn Draft.assign(edit self, needs: Needs, mic: Mic) -> Bool {
  need = needs.all[@choices.size]
  if @wearers[mic] is some(wearer) {
    if wearer.seat != need.seat {
      slot = @earliest_slot(needs, wearer, need) else return false
      @book(needs, Booking { mic, giver: wearer.seat, receiver: need.seat, slot })
    }
  } else {
    // A spare goes on before the show, so it would be a second microphone for anyone who's had one.
    if need.appearance.pin is none and @has_had_mic(need.seat) { return false }
    @presets.push((mic, need.seat))
  }

  @wearers[mic] = Wearer { seat: need.seat, done_at: need.appearance.on.end }
  if (need.last_mic else mic) != mic { @cost.changes += 1 }
  @choices.push(mic)
  true
}

fn Draft.has_had_mic(self, seat: Size) -> Bool {
  @ready_at[seat] > 0 or @presets.any(preset => preset.1 == seat)
}

fn Draft.book(edit self, needs: Needs, booking: Booking) {
  slot = booking.slot
  home = needs.night.dressers[slot.dresser].wing
  errand = Span {
    start: slot.during.start - needs.night.walk(home, slot.from),
    end: slot.during.end + needs.night.walk(slot.to, home),
  }

  edit errands = @errands[slot.dresser]
  errands.insert(errands.partition_point(it => it.start < errand.start), errand)
  @ready_at[booking.giver] = slot.during.end
  @ready_at[booking.receiver] = slot.during.end
  @cost.handovers += 1
  if slot.from != slot.to { @cost.crossings += 1 }
  @bookings.push(booking)
}

// Walks through the two performers' waits together, looking at each time that they're both off.
fn Draft.earliest_slot(self, needs: Needs, giver: Wearer, need: Need) -> Slot? {
  earliest = max(giver.done_at, max(@ready_at[giver.seat], @ready_at[need.seat]))
  deadline = need.appearance.on.start
  if deadline - earliest < needs.night.fitting_time { return none }
  givers = needs.waits[giver.seat]
  receivers = needs.waits[need.seat]
  var giver_at = 0, receiver_at = 0
  while giver_at < givers.size and receiver_at < receivers.size {
    giving = givers[giver_at]
    receiving = receivers[receiver_at]
    start = max(earliest, max(giving.during.start, receiving.during.start))
    end = min(deadline, min(giving.during.end, receiving.during.end))
    if start >= deadline { break }
    if start < end
        and @slot_in(needs, Span { start, end }, giving.wing, receiving.wing) is some(slot) {
      return slot
    }

    if giving.during.end <= receiving.during.end { giver_at += 1 } else { receiver_at += 1 }
  }

  none
}

// A dresser from the other wing is only called on if nobody nearer can do it.
fn Draft.slot_in(self, needs: Needs, window: Span, from: Wing, to: Wing) -> Slot? {
  night = needs.night
  length = night.fitting_time + night.walk(from, to)
  var best: Slot? = none, best_rank = (0, 0)
  for position, dresser in night.dressers {
    out = night.walk(dresser.wing, from)
    back = night.walk(to, dresser.wing)
    start = out + first_gap(@errands[position], max(0, window.start - out), out + length + back)
    rank = (out + back, start)
    if start + length <= window.end and (best is none or rank < best_rank) {
      best = Slot { during: Span { start, end: start + length }, from, to, dresser: position }
      best_rank = rank
    }
  }

  best
}

// The first time from `earliest` at which a dresser is free for `length` seconds.
fn first_gap(errands: [Span], earliest: Int, length: Int) -> Int {
  var start = earliest
  for errand in errands {
    if start + length <= errand.start { break }
    start = max(start, errand.end)
  }

  start
}

// The handovers that have been booked, in the order that they start.
pub fn Draft.handovers(self, needs: Needs) -> List<Handover> {
  @bookings.sorted_by(it => it.slot.during.start).map(it => Handover {
    mic: it.mic,
    giver: needs.performers[it.giver],
    receiver: needs.performers[it.receiver],
    from: it.slot.from,
    to: it.slot.to,
    during: it.slot.during,
    dresser: needs.night.dressers[it.slot.dresser],
  })
}
