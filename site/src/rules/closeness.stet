// Staying close to an earlier plot, which is the agreed one or the one from before a skip.
import ./changes
import ./markup { AgreedLists }
import ./night { Night }
import ./planner { Steps }
import ./plot { Handover, Plot, is_possible }
import ./puzzle { Double, Goal, Guide }
import ./retiming { successor }
import ./show { Cell, Dresser, Id, Mic, Show, max_mics }

// The earlier plot, in tonight's terms. An outsider stands for the performer whose place they've
// taken, so that the plot is still close when that performer is back.
pub type Yardstick {
  pub readonly goal: Goal,
  mics: Map<Cell, Mic>,
  doubles: List<Double>,
  // Its handovers at the times that the crew expects, whether or not they can still be made.
  pub readonly wanted: List<Handover>,
  // Its steps booked again for tonight, to fall back on where those times don't work.
  rebooked: Steps,
}

// `crew` has who each agreed dresser is tonight.
pub fn Yardstick.for_agreed(agreed: Plot, night: Night, crew: Map<Id, Dresser>) -> Yardstick {
  wanted = agreed.handovers.map(it => Handover {
    ..it,
    giver: successor(agreed.night, night, it.giver),
    receiver: successor(agreed.night, night, it.receiver),
    dresser: crew.get(it.dresser.id) else it.dresser,
  })

  Yardstick.of(:as_agreed, agreed, night, crew, wanted)
}

// `before` is the plot for this show, and tonight the number at this place is skipped.
pub fn Yardstick.for_skip(before: Plot, night: Night, show: Show, place: Size) -> Yardstick {
  wanted = retiming.moved_up(before, show, place, night)
  Yardstick.of(:as_before, before, night, retiming.same_crew(night), wanted)
}

fn Yardstick.of(
  goal: Goal,
  earlier: Plot,
  night: Night,
  crew: Map<Id, Dresser>,
  take wanted: List<Handover>,
) -> Yardstick {
  Yardstick {
    goal,
    mics: earlier.live_mics(),
    doubles: doubles_in(earlier)
      .map(it => Double { ..it, performer: successor(earlier.night, night, it.performer) }),
    wanted,
    rebooked: retiming.rebooked(earlier, night, crew),
  }
}

// What a repair needs of it. After a skip, the wanted times have moved with their numbers, so they
// make a good start. Agreed times may be far from tonight's, so there the rebooked ones are used.
pub fn Yardstick.guide(self, night: Night) -> Guide {
  handovers = if @goal == :as_before { @wanted } else { @rebooked.handovers }
  Guide {
    mics: @mics,
    doubles: @doubles,
    handovers: handovers.filter(it => night.mics.has(it.mic) and is_possible(night, it)),
  }
}

// How often someone wears two microphones that they didn't in the earlier plot.
pub fn Yardstick.second_mics(self, plot: Plot) -> Int {
  doubles_in(plot).count(it => not @doubles.has(it))
}

// It counts even if the first comes off just as the second has gone on.
pub fn doubles_in(plot: Plot) -> List<Double> {
  plot.stints.flat_map(a => {
    others = plot.stints.filter(
      b => b.performer == a.performer
        and b.mic > a.mic
        and b.worn.start <= a.worn.end
        and a.worn.start <= b.worn.end
    )
    others.map(b => Double { performer: a.performer, lower: a.mic, higher: b.mic })
  })
}

// How far a plot is from the agreed one. Less is nearer, and each field matters more than all of
// those after it. A skip goes by `Disturbance` instead.
pub data Distance { second_mics: Int, changed_parts: Int, handovers: Int, marked_cues: Int }
pub Distance is Ordered

pub fn Yardstick.distance_of(self, plot: Plot, lists: AgreedLists) -> Distance {
  Distance {
    second_mics: @second_mics(plot),
    changed_parts: changes.changed_cells(@mics, plot.live_mics()).size,
    handovers: plot.handovers.size,
    marked_cues: lists.marked_cues(plot),
  }
}

// The plots to choose from: the earlier one, as far as it still works, and then the `others`. Each
// comes with and without any steps that it has no use for, and has the earlier microphones and
// times where it can.
pub fn Yardstick.candidates(self, night: Night, others: [Plot]) -> List<Plot> {
  claim every it in result { it.night == night and it.wastes_no_mic() }

  var distinct = List<Plot>()
  for whole in [planner.follow(night, @rebooked)] + others {
    for plot in [planner.trimmed(whole), whole] {
      if not distinct.has(plot) { distinct.push(plot) }
    }
  }

  adjusted = distinct.map(it => retiming.nearest_to(@renumbered(it), @wanted))

  // Those list their handovers in order of time. A file may not, and for someone who wears two
  // microphones, the order says which is live.
  untouched = Steps { presets: @rebooked.presets, handovers: @wanted }
  (adjusted + [untouched]).map(it => planner.with_spares(planner.follow(night, it)))
}

// The plot with microphones trading their whole nights, for as long as that changes fewer parts.
pub fn Yardstick.renumbered(self, plot: Plot) -> Plot {
  // By microphone in the plot, how many of its parts were on each microphone in the earlier one.
  var matches = List.filled(max_mics + 1, List.filled(max_mics + 1, 0))
  for cell, mic in plot.live_mics() {
    if @mics.get(cell) is some(earlier) { matches[mic][earlier] += 1 }
  }

  pinned =
    plot.night.appearances.filter(it => it.pin is not none).filter_map(it => plot.mic_for(it))
  free = plot.night.mics.filter(mic => not pinned.has(mic))
  var labels = Map.of(plot.night.mics, mic => (mic, mic)), is_settled = false
  while not is_settled {
    is_settled = true
    for a in free {
      for b in free {
        if matches[a][labels[b]] + matches[b][labels[a]]
            > matches[a][labels[a]] + matches[b][labels[b]] {
          (labels[a], labels[b], is_settled) = (labels[b], labels[a], false)
        }
      }
    }
  }

  if labels.all((mic, label) => label == mic) { return plot }
  var steps = Steps.of(plot)
  for edit it in steps.presets { it.mic = labels[it.mic] }
  for edit it in steps.handovers { it.mic = labels[it.mic] }
  planner.follow(plot.night, steps)
}
