// How far a plot is from the agreed one, and the plots that may be nearer.
import ./agreement { Agreement }
import ./changes
import ./cues { Sheet }
import ./markup { Markup }
import ./night { Night }
import ./planner { Steps }
import ./plot { Handover, Plot, is_possible }
import ./puzzle { Double, Guide }
import ./retiming
import ./show { Show, Wing, max_mics }

// Less is nearer, and each field matters more than all of those after it.
pub data Distance { second_mics: Int, changed_parts: Int, handovers: Int, marked_cues: Int }
pub Distance is Ordered

// It counts even if the first comes off just as the second has gone on.
pub fn doubles_in(plot: Plot) -> List<Double> {
  plot.stints.flat_map(a => {
    others = plot.stints.filter(
      b => b.performer == a.performer
        and b.mic > a.mic
        and b.worn.start <= a.worn.end
        and a.worn.start <= b.worn.end
    )
    others.map(b => Double { performer: a.performer, lower: a.mic, higher: b.mic })
  })
}

// The agreed plot in tonight's terms. Except on the sheets, an outsider stands for the performer
// whose place they've taken, so that the plot is still close when that performer is back.
pub type Yardstick {
  show: Show,
  pub readonly guide: Guide,
  // By wing.
  sheets: List<Sheet>,
  // At their agreed times.
  handovers: List<Handover>,
  // The agreed steps, booked again for tonight.
  rebooked: Steps,
}

pub fn Yardstick.of(agreed: Agreement, show: Show, night: Night) -> Yardstick {
  (plot, crew) = (agreed.plot(), agreed.crew_in(show))
  rebooked = retiming.rebooked(plot, night, crew)
  Yardstick {
    show,
    guide: Guide {
      mics: plot.live_mics(),
      doubles: doubles_in(plot)
        .map(it => Double { ..it, performer: retiming.successor(plot.night, night, it.performer) }),
      handovers: rebooked.handovers.filter(it => night.mics.has(it.mic) and is_possible(night, it)),
    },
    sheets: Wing.all.map(wing => markup.agreed_sheet(agreed, plot, show, wing)),
    handovers: plot.handovers.map(it => Handover {
      ..it,
      giver: retiming.successor(plot.night, night, it.giver),
      receiver: retiming.successor(plot.night, night, it.receiver),
      dresser: crew.get(it.dresser.id) else it.dresser,
    }),
    rebooked,
  }
}

// The same yardstick, with the handovers wanted at other times.
pub fn Yardstick.aimed_at(self, handovers: [Handover], night: Night) -> Yardstick {
  possible = handovers.filter(it => is_possible(night, it))
  Yardstick { ..self, guide: Guide { ..@guide, handovers: possible }, handovers }
}

pub fn Yardstick.second_mics(self, plot: Plot) -> Int {
  doubles_in(plot).count(it => not @guide.doubles.has(it))
}

pub fn Yardstick.distance_of(self, plot: Plot) -> Distance {
  marks =
    Wing.all.flat_map(wing => Markup.of(@sheets[Int(wing)], cues.sheet_for(@show, plot, wing)).cues)
  Distance {
    second_mics: @second_mics(plot),
    changed_parts: changes.changed_cells(@guide.mics, plot.live_mics()).size,
    handovers: plot.handovers.size,
    marked_cues: marks.count(it => it != :unmarked),
  }
}

// The plots to choose from: the agreed one, as far as it still works, and then the `others`. Each
// comes with and without any steps that it has no use for, and has its agreed microphones and times
// where it can.
pub fn Yardstick.candidates(self, night: Night, others: [Plot]) -> List<Plot> {
  claim every it in result { it.night == night and it.wastes_no_mic() }

  var distinct = List<Plot>()
  for whole in [planner.follow(night, @rebooked)] + others {
    for plot in [planner.trimmed(whole), whole] {
      if not distinct.has(plot) { distinct.push(plot) }
    }
  }

  adjusted = distinct.map(it => retiming.nearest_to(@renumbered(it), @handovers))

  // Those list their handovers in order of time. A file may not, and for someone who wears two
  // microphones, the order says which is live.
  untouched = Steps { presets: @rebooked.presets, handovers: @handovers }
  (adjusted + [untouched]).map(it => planner.with_spares(planner.follow(night, it)))
}

// The plot with microphones trading their whole nights, for as long as that changes fewer parts.
pub fn Yardstick.renumbered(self, plot: Plot) -> Plot {
  // By microphone in the plot, how many of its parts were agreed for each microphone.
  var matches = List.filled(max_mics + 1, List.filled(max_mics + 1, 0))
  for cell, mic in plot.live_mics() {
    if @guide.mics.get(cell) is some(agreed) { matches[mic][agreed] += 1 }
  }

  pinned =
    plot.night.appearances.filter(it => it.pin is not none).filter_map(it => plot.mic_for(it))
  free = plot.night.mics.filter(mic => not pinned.has(mic))
  var labels = Map.of(plot.night.mics, mic => (mic, mic)), is_settled = false
  while not is_settled {
    is_settled = true
    for a in free {
      for b in free {
        if matches[a][labels[b]] + matches[b][labels[a]]
            > matches[a][labels[a]] + matches[b][labels[b]] {
          (labels[a], labels[b], is_settled) = (labels[b], labels[a], false)
        }
      }
    }
  }

  if labels.all((mic, label) => label == mic) { return plot }
  var steps = Steps.of(plot)
  for edit it in steps.presets { it.mic = labels[it.mic] }
  for edit it in steps.handovers { it.mic = labels[it.mic] }
  planner.follow(plot.night, steps)
}
