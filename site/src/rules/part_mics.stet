// Which microphone each part has. An unpinned dancer may still be wearing one, which is muted, so
// what's worn and what's live differ just for them.
part of plot

import ./show { Cell }

// The microphone that the sound desk brings up for an appearance.
pub fn Plot.live_mic(self, appearance: Appearance) -> Mic? {
  if appearance.needs_mic() { @mic_for(appearance) } else { none }
}

// What the sound desk hears, and so what a changed part is judged by. A part that's uncovered, cut
// or an unpinned dance has no entry.
pub fn Plot.live_mics(self) -> Map<Cell, Mic> {
  claim if @night.has_no_doubles() {
    every cell: Cell { is_on(self, cell, result.get(cell)) }
  }

  var mics = Map<Cell, Mic>()
  for at, it in @night.appearances {
    invariant every cell, mic in mics {
      any done in @night.appearances[..at] {
        done.cell == cell and done.needs_mic() and @mic_for(done) == mic
      }
    }

    invariant every done in @night.appearances[..at] {
      mics.has(done.cell) or not done.needs_mic() or @mic_for(done) is none
    }

    if @live_mic(it) is some(mic) { mics[it.cell] = mic }
  }

  mics
}

// The same, along with the dancers' muted ones. Planning again goes by these, so that a dancer
// who's given a voice keeps the microphone that they already have on.
pub fn Plot.worn_mics(self) -> Map<Cell, Mic> {
  var mics = Map<Cell, Mic>()
  for appearance in @night.appearances {
    if @mic_for(appearance) is some(mic) { mics[appearance.cell] = mic }
  }

  mics
}

// Whether this is the part's microphone in the plot.
pub spec fn is_on(plot: Plot, cell: Cell, mic: Mic?) -> Bool {
  (every it in plot.night.appearances {
    if it.cell == cell {
      mic == if it.role == :dances and it.pin is none { none } else { plot.mic_for(it) }
    }
  }) and (mic is none or any it in plot.night.appearances { it.cell == cell })
}
