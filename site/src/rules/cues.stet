// What each wing has to do, in the order that it has to do it.
import ./clock
import ./plot { Handover, Plot, Stint }
import ./show { Mic, Show, Wing }

// `time` is when this wing first has to act.
pub data Cue { time: Int, handover: Handover, instruction: Text }

pub data Sheet { presets: List<Stint>, cues: List<Cue>, returns: List<Stint> }

pub fn sheet_for(show: Show, plot: Plot, wing: Wing) -> Sheet {
  night = plot.night
  stints = plot.stints.sorted_by(it => it.mic)
  Sheet {
    presets: stints.filter(it => it.worn.start == 0 and night.wing_of(it.performer, 0) == wing),
    cues: cues_for(show, plot, wing),
    returns: stints.filter(
      it => it.worn.end == night.end() and night.wing_of(it.performer, night.end()) == wing
    ),
  }
}

fn cues_for(show: Show, plot: Plot, wing: Wing) -> List<Cue> {
  // A wing hears of every handover that needs one of its performers or dressers, and of no other.
  claim result.size == plot.handovers.count(it => concerns(it, wing))
  claim every it in plot.handovers {
    if concerns(it, wing) {
      any cue in result { cue.handover == it }
    }
  }

  claim every i in 1..result.size { result[i - 1].time <= result[i].time }

  cues = plot.handovers.filter(it => concerns(it, wing)).map(handover => Cue {
    time: if handover.dresser.wing == wing {
      handover.errand(plot.night).start
    } else {
      handover.during.start
    },
    handover,
    instruction: instruction(show, handover, wing),
  })

  cues.sorted_by(it => it.time)
}

fn concerns(handover: Handover, wing: Wing) -> Bool {
  handover.from == wing or handover.to == wing or handover.dresser.wing == wing
}

fn instruction(show: Show, handover: Handover, wing: Wing) -> Text {
  (giver, receiver) = (show.name_of(handover.giver), show.name_of(handover.receiver))
  dresser = handover.dresser.name
  match (handover.dresser.wing == wing, handover.from == wing, handover.to == wing) {
    (true, true, true) => "{dresser} takes it off {giver} and fits it on {receiver}."
    (true, true, false) =>
      "{dresser} takes it off {giver}, crosses over, fits it on {receiver} and comes back."
    (true, false, true) =>
      "{dresser} crosses over, takes it off {giver}, brings it back and fits it on {receiver}."
    (true, false, false) =>
      "{dresser} crosses over, moves it from {giver} to {receiver} and comes back."
    (false, true, true) => "Have {giver} and {receiver} ready. {dresser} comes over to move it."
    (false, true, false) => "Have {giver} ready. {dresser} comes over to fetch it for {receiver}."
    (false, false, _) => "Have {receiver} ready. {dresser} brings it over from {giver}."
  }
}

// Says when something happens by what's on stage, since no show runs exactly to the clock.
pub fn moment(show: Show, plot: Plot, time: Int) -> Text {
  place = plot.night.numbers.find_last_where(it => it.start <= time) else return "Before the show"
  on = plot.night.numbers[place]
  title = show.numbers[place].title
  if time == on.start { return "As {title} starts" }
  if time < on.end { return "{clock.write(time - on.start)} into {title}" }
  if time == on.end { "As {title} ends" } else { "{clock.write(time - on.end)} after {title}" }
}

// How late a handover could finish before it made one of its performers miss an entrance.
pub fn spare_time(plot: Plot, handover: Handover) -> Int {
  end = handover.during.end
  entrances = [handover.giver, handover.receiver].filter_map(
    it => plot.night.next_entrance(it, end)?.on.start
  )
  (entrances.min() else plot.night.end()) - end
}

// What else the receiver has on when the handover ends. That happens if they're pinned to one
// microphone and then another.
pub fn also_worn(plot: Plot, handover: Handover) -> List<Mic> {
  others = plot.stints.filter(it => it.performer == handover.receiver and it.mic != handover.mic)
  others.filter(it => it.worn.start <= handover.during.end <= it.worn.end).map(it => it.mic)
}

// A handover with less than this many seconds to spare is marked as tight.
pub const tight_below = 20
