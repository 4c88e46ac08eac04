// What makes one plot better than another. In each record here, less is better, and each field
// matters more than all of those after it.
import ./night { Appearance }
import ./plot { Plot }

// Who goes without. A pinned singer counts both as a pin and as a singer.
pub data Misses { pins: Int = 0, singers: Int = 0, speakers: Int = 0 }
pub Misses is Ordered

pub fn Misses.of(plot: Plot) -> Misses {
  spec all = plot.night.appearances
  claim result.pins == all.count(it => it.pin is not none and plot.mic_for(it) != it.pin)
  claim result.singers == all.count(it => it.role == :sings and plot.mic_for(it) is none)
  claim result.speakers == all.count(it => it.role == :speaks and plot.mic_for(it) is none)

  uncovered = plot.uncovered()
  Misses {
    pins: uncovered.count(it => it.pin is not none),
    singers: uncovered.count(it => it.role == :sings),
    speakers: uncovered.count(it => it.role == :speaks),
  }
}

// How a plot falls short, taken by itself.
pub data Tally { misses: Misses, handovers: Int }
pub Tally is Ordered

pub fn Tally.of(plot: Plot) -> Tally {
  claim result.misses == Misses.of(plot) and result.handovers == plot.handovers.size

  Tally { misses: Misses.of(plot), handovers: plot.handovers.size }
}

// Pins matter most, then singers, then speakers, and then the count of handovers.
pub proof fn tallies_are_ranked(a: Tally, b: Tally) {
  claim (a < b)
    == ((a.misses.pins, a.misses.singers, a.misses.speakers, a.handovers)
      < (b.misses.pins, b.misses.singers, b.misses.speakers, b.handovers))
}

// Who goes without in a plot that follows another. Every choice between such plots starts with
// this. A lost pin is one that was met and no longer is. Those come first, or else two pins that
// can't both be met would trade places as the show was edited.
pub data Losses { lost_pins: Int = 0, misses: Misses = Misses {} }
pub Losses is Ordered

pub fn Losses.between(before: Plot, after: Plot) -> Losses {
  claim result.lost_pins == count_lost(before, after) and result.misses == Misses.of(after)

  Losses { lost_pins: after.uncovered().count(it => was_met(before, it)), misses: Misses.of(after) }
}

// For a search, which counts one part at a time.
pub fn Losses.add(edit self, missed: Appearance, is_lost_pin: Bool) {
  if is_lost_pin { @lost_pins += 1 }
  if missed.pin is not none { @misses.pins += 1 }
  if missed.role == :sings { @misses.singers += 1 }
  if missed.role == :speaks { @misses.speakers += 1 }
}

// An understudy may play one part with another's pin, so it counts if either had the microphone.
pub fn was_met(before: Plot, now: Appearance) -> Bool {
  pin = now.pin else return false
  before.night.appearances.any(it => {
    it.cell.number == now.cell.number
      and (it.cell == now.cell or it.pin_owner == now.pin_owner)
      and before.mic_for(it) == pin
  })
}

pub spec fn count_lost(before: Plot, after: Plot) -> Int {
  opaque

  claim result >= 0

  after.night.appearances.count(it => has_lost_pin(before, after, it))
}

pub spec fn has_lost_pin(before: Plot, after: Plot, now: Appearance) -> Bool {
  now.pin is some(pin) and after.mic_for(now) != pin and any was in before.night.appearances {
    is_same_pin = was.cell.number == now.cell.number and was.pin_owner == now.pin_owner
    (was.cell == now.cell or is_same_pin) and before.mic_for(was) == pin
  }
}

// How many parts need a microphone, and no longer have the one that they had.
pub fn parts_moved(before: Plot, after: Plot) -> Int {
  had = before.worn_mics()
  after.night.appearances.count(
    it => it.needs_mic() and had.get(it.cell) is some(mic) and after.mic_for(it) != mic
  )
}
