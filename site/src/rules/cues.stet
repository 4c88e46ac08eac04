// What each wing has to do, in the order that it has to do it.
import ./clock
import ./night { Night }
import ./plot { Handover, Plot, Stint }
import ./show { Mic, Show, Wing }

part proofs/cues

// `time` is when this wing first has to act.
pub data Cue { time: Int, handover: Handover, instruction: Text }

pub data Sheet { presets: List<Stint>, cues: List<Cue>, returns: List<Stint> }

pub fn sheet_for(show: Show, plot: Plot, wing: Wing) -> Sheet {
  // A wing hears of every handover that needs one of its performers or dressers, once each, and of
  // no other.
  claim is_permutation(
    result.cues.map(it => it.handover),
    plot.handovers.filter(it => it.from == wing or it.to == wing or it.dresser.wing == wing),
  )

  // The cues are in order of time, which allows for a dresser who has to cross over first.
  claim every i in 1..result.cues.size { result.cues[i - 1].time <= result.cues[i].time }
  claim every cue in result.cues {
    must_cross = cue.handover.dresser.wing == wing and cue.handover.from != wing
    cue.time == cue.handover.during.start - if must_cross { plot.night.crossing_time } else { 0 }
  }

  // It fits the microphones of those who start the show there, and collects from those who end it
  // there.
  claim is_permutation(
    result.presets,
    plot.stints.filter(it => it.worn.start == 0 and plot.night.wing_of(it.performer, 0) == wing),
  )
  claim is_permutation(
    result.returns,
    plot.stints.filter(
      it => it.worn.end == plot.night.end()
        and plot.night.wing_of(it.performer, plot.night.end()) == wing
    ),
  )

  night = plot.night
  stints = plot.stints.sorted_by(it => it.mic)
  Sheet {
    presets: stints.filter(it => it.worn.start == 0 and night.wing_of(it.performer, 0) == wing),
    cues: cues_for(show, plot, wing),
    returns: stints.filter(
      it => it.worn.end == night.end() and night.wing_of(it.performer, night.end()) == wing
    ),
  }
}

// The harm itself: each microphone that's used is fitted by just one wing, and collected by just
// one.
pub proof fn no_mic_is_forgotten(show: Show, plot: Plot, stint: Stint) {
  require plot.stints.has(stint)
  claim if sheet_for(show, plot, :left) returns left
      and sheet_for(show, plot, :right) returns right {
    left.presets.any(it => it.mic == stint.mic) != right.presets.any(it => it.mic == stint.mic)
      and left.returns.any(it => it.mic == stint.mic)
        != right.returns.any(it => it.mic == stint.mic)
  }

  lists_mic(show, plot, :left, stint)
  lists_mic(show, plot, :right, stint)
}

fn cues_for(show: Show, plot: Plot, wing: Wing) -> List<Cue> {
  cues = plot.handovers.filter(it => concerns(it, wing)).map(handover => Cue {
    time: if handover.dresser.wing == wing {
      handover.errand(plot.night).start
    } else {
      handover.during.start
    },
    handover,
    instruction: instruction(show, handover, wing),
  })

  cues.sorted_by(it => it.time)
}

fn concerns(handover: Handover, wing: Wing) -> Bool {
  handover.from == wing or handover.to == wing or handover.dresser.wing == wing
}

pub fn instruction(show: Show, handover: Handover, wing: Wing) -> Text {
  (giver, receiver) = (show.name_of(handover.giver), show.name_of(handover.receiver))
  dresser = handover.dresser.name
  match (handover.dresser.wing == wing, handover.from == wing, handover.to == wing) {
    (true, true, true) => "{dresser} takes it off {giver} and fits it on {receiver}."
    (true, true, false) =>
      "{dresser} takes it off {giver}, crosses over, fits it on {receiver} and comes back."
    (true, false, true) =>
      "{dresser} crosses over, takes it off {giver}, brings it back and fits it on {receiver}."
    (true, false, false) =>
      "{dresser} crosses over, moves it from {giver} to {receiver} and comes back."
    (false, true, true) => "Have {giver} and {receiver} ready. {dresser} comes over to move it."
    (false, true, false) => "Have {giver} ready. {dresser} comes over to fetch it for {receiver}."
    (false, false, _) => "Have {receiver} ready. {dresser} brings it over from {giver}."
  }
}

// Says when something happens by what's on stage, since no show runs exactly to the clock.
pub fn moment(show: Show, plot: Plot, time: Int) -> Text {
  turn = plot.night.numbers.find_last_where(it => it.start <= time) else return "Before the show"
  on = plot.night.numbers[turn]
  title = show.numbers[show.places_tonight()[turn]].title
  if time == on.start { return "As {title} starts" }
  if time < on.end { return "{clock.write(time - on.start)} into {title}" }
  if time == on.end { "As {title} ends" } else { "{clock.write(time - on.end)} after {title}" }
}

// How late each of the plot's handovers could finish before anyone missed an entrance. That
// includes the performers of the handovers that it would hold up.
pub fn spare_times(plot: Plot) -> List<Int> {
  claim result.size == plot.handovers.size

  // It never promises time that isn't there. If all were that late, each would still be over before
  // its performers are due on, and before they or its dresser are needed for another.
  claim every at, handover in plot.handovers {
    every it in plot.night.appearances {
      is_theirs = it.performer == handover.giver or it.performer == handover.receiver
      if plot.night.is_in_order() and is_theirs and it.on.start >= handover.during.end {
        handover.during.end + result[at] <= it.on.start
      }
    }
  }

  claim every i, a in plot.handovers {
    every j, b in plot.handovers {
      if a.during.end <= b.during.start {
        is_long_enough(plot.night, a, b, (b.during.start + result[j]) - (a.during.end + result[i]))
      }
    }
  }

  var spares = plot.handovers.map(it => time_to_entrance(plot, it))

  // One pass settles them all, unless a file lists its handovers out of order.
  loop {
    var is_settled = true
    for i, first in reverse plot.handovers {
      for j, second in plot.handovers {
        invariant if is_settled {
          is_clear_of(plot, spares, i, j) and every done in i + 1..plot.handovers.size {
            is_clear_of(plot, spares, done, plot.handovers.size)
          }
        }

        if slack_between(plot.night, first, second) is some(slack)
            and spares[i] > slack + spares[j] {
          spares[i] = slack + spares[j]
          is_settled = false
        }
      }
    }

    if is_settled { return spares }
  }
}

// Whether this many seconds from the end of one handover to the start of another will do.
spec fn is_long_enough(night: Night, a: Handover, b: Handover, seconds: Int) -> Bool {
  back = if a.to == a.dresser.wing { 0 } else { night.crossing_time }
  out = if b.from == b.dresser.wing { 0 } else { night.crossing_time }
  shares_performer =
    a.giver == b.giver or a.giver == b.receiver or a.receiver == b.giver or a.receiver == b.receiver
  (a.dresser.id != b.dresser.id or seconds >= back + out) and (not shares_performer or seconds >= 0)
}

// How late `first` can be before it holds up `second`. It's none if it never would.
fn slack_between(night: Night, first: Handover, second: Handover) -> Int? {
  if second.during.start < first.during.end {
    none
  } else if first.dresser.id == second.dresser.id {
    second.errand(night).start - first.errand(night).end
  } else if first.involves(second.giver) or first.involves(second.receiver) {
    second.during.start - first.during.end
  } else {
    none
  }
}

// How long after a handover either of its performers is due on, or else the curtain comes down.
fn time_to_entrance(plot: Plot, handover: Handover) -> Int {
  end = handover.during.end
  entrances = [handover.giver, handover.receiver].filter_map(
    it => plot.night.next_entrance(it, end)?.on.start
  )
  (entrances.min() else plot.night.end()) - end
}

// What else the receiver has on when the handover ends. That happens if they're pinned to one
// microphone and then another.
pub fn also_worn(plot: Plot, handover: Handover) -> List<Mic> {
  others = plot.stints.filter(it => it.performer == handover.receiver and it.mic != handover.mic)
  others.filter(it => it.worn.start <= handover.during.end <= it.worn.end).map(it => it.mic)
}

// A handover with less than this many seconds to spare is marked as tight.
pub const tight_below = 20
