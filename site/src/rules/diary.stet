// When a draft's handovers happen, and which dresser makes each.
import ./needs { Needs }
import ./night { Night, Span }
import ./plot { Handover }
import ./show { Mic, max_mics }
import ./slots { Chance, Slot, first_slot }

// A handover to be booked, between two seats. `within` runs from when the giver has finished with
// the microphone until the receiver needs it.
pub data Job { mic: Mic, giver: Size, receiver: Size, within: Span }

data Booking { job: Job, slot: Slot }

pub type Diary {
  bookings: List<Booking> = [],
  pub readonly crossings: Int = 0,
  // By seat, when their latest handover ends.
  pub readonly ready_at: List<Int>,
  // By dresser, in order.
  errands: List<List<Span>>,
}

pub fn Diary.new(needs: Needs) -> Diary {
  Diary {
    ready_at: List.filled(needs.performers.size, 0),
    errands: List.filled(needs.night.dressers.size, List<Span>()),
  }
}

// Books the earliest time that suits both performers and a dresser. Returns false, and changes
// nothing, if there's none.
pub fn Diary.add(edit self, needs: Needs, job: Job) -> Bool {
  @book(Booking { job, slot: @earliest_slot(needs, job) else return false })
  true
}

// Makes room for a job by booking the latest handovers again, in another order. Each look for a
// time uses up one of the `tries`. Returns false, and changes nothing, if it finds no order.
pub fn Diary.squeeze_in(edit self, needs: Needs, job: Job, edit tries: Int) -> Bool {
  if tries <= 0 { return false }
  first_rival = @bookings.find_where(it => it.job.within.end > job.within.start) else return false
  var fresh = Diary(needs)
  tries -= 1
  if fresh.earliest_slot(needs, job) is none { return false }

  // No number needs more handovers than there are microphones, so earlier ones stay as they are.
  kept = max(first_rival, @bookings.size - max_mics)
  tries -= kept
  for booking in @bookings[..kept] { fresh.book(booking) }
  jobs = @bookings[kept..].map(it => it.job) + [job]
  if not fresh.add_all(needs, jobs.sorted_by(it => it.last_chance(needs)), edit tries) {
    return false
  }

  self = fresh
  true
}

// Tries each job in turn as the next to be made. Returns false, and changes nothing, if no order
// fits them all or the tries run out.
fn Diary.add_all(edit self, needs: Needs, jobs: [Job], edit tries: Int) -> Bool {
  var openings = List<Booking>()
  for job in jobs {
    tries -= 1
    openings.push(Booking { job, slot: @earliest_slot(needs, job) else return false })
  }

  // Nothing is gained by starting with a job that another could be finished ahead of.
  soonest_end = openings.map(it => it.slot.errand.end).min() else return true
  for at, booking in openings {
    if tries <= 0 { break }
    errand = booking.slot.errand
    if errand.start >= soonest_end { continue }
    before = (copy @ready_at, @crossings)
    @book(booking)
    if @add_all(needs, jobs[..at] + jobs[at + 1..], edit tries) { return true }

    // Taking it back is much quicker than trying it on a copy.
    _ = @bookings.pop()
    edit errands = @errands[booking.slot.dresser]
    _ = errands.remove(errands.partition_point(it => it.start < errand.start))
    (@ready_at, @crossings) = before
  }

  false
}

fn Job.last_chance(self, needs: Needs) -> Int {
  min(needs.last_chance(@giver, @within.end), needs.last_chance(@receiver, @within.end))
}

fn Diary.book(edit self, booking: Booking) {
  slot = booking.slot
  errand = slot.errand
  edit errands = @errands[slot.dresser]
  errands.insert(errands.partition_point(it => it.start < errand.start), errand)
  @ready_at[booking.job.giver] = slot.during.end
  @ready_at[booking.job.receiver] = slot.during.end
  if slot.from != slot.to { @crossings += 1 }
  @bookings.push(booking)
}

fn Diary.earliest_slot(self, needs: Needs, job: Job) -> Slot? {
  earliest = max(job.within.start, max(@ready_at[job.giver], @ready_at[job.receiver]))
  deadline = job.within.end
  if deadline - earliest < needs.night.fitting_time { return none }
  first_slot(
    needs.night,
    needs.waits[job.giver],
    needs.waits[job.receiver],
    Span { start: earliest, end: deadline },
    chance => @slot_in(needs.night, chance),
  )
}

// A dresser from the other wing is only called on if nobody nearer can do it.
fn Diary.slot_in(self, night: Night, chance: Chance) -> Slot? {
  (window, length) = (chance.during, chance.time_needed(night))
  var best: Size? = none, best_walk = 0, best_start = 0
  for position, dresser in night.dressers {
    out = night.walk(dresser.wing, chance.from)
    walk = out + night.walk(chance.to, dresser.wing)
    start = out + first_gap(@errands[position], max(0, window.start - out), walk + length)
    if start + length <= window.end and (best is none or (walk, start) < (best_walk, best_start)) {
      (best, best_walk, best_start) = (position, walk, start)
    }
  }

  chance.slot_at(night, best_start, try best)
}

// The first time from `earliest` at which a dresser is free for `length` seconds.
fn first_gap(errands: [Span], earliest: Int, length: Int) -> Int {
  var start = earliest
  for errand in errands[errands.partition_point(it => it.end <= earliest)..] {
    if start + length <= errand.start { break }
    start = max(start, errand.end)
  }

  start
}

// The handovers that have been booked, in the order that they start.
pub fn Diary.handovers(self, needs: Needs) -> List<Handover> {
  @bookings
    .sorted_by(it => it.slot.during.start)
    .map(it => needs.handover(it.job.mic, it.job.giver, it.job.receiver, it.slot))
}
