// A slow model, for tests. It tries every plot that has no relay and no second microphone, and
// shares no code with the planner.
import ./night { Appearance, Night, Span }
import ./planner { Preset, Steps }
import ./plot { Handover, Plot }
import ./show { Cell, Id, Mic, max_mics }

// Less is better, and each field matters more than all of those after it.
pub data Shortfall { pins: Int = 0, songs: Int = 0, speeches: Int = 0, changes: Int = 0 }
pub Shortfall is Ordered

fn Shortfall.plus(self, other: Shortfall) -> Shortfall {
  Shortfall {
    pins: @pins + other.pins,
    songs: @songs + other.songs,
    speeches: @speeches + other.speeches,
    changes: @changes + other.changes,
  }
}

// What a part costs on this microphone. With no `aim`, no part counts as changed.
fn cost_of(part: Appearance, mic: Mic?, aim: read Map<Cell, Mic>?) -> Shortfall {
  Shortfall {
    pins: Int(mic is none and part.pin is not none),
    songs: Int(mic is none and part.role == :sings),
    speeches: Int(mic is none and part.role == :speaks),
    changes: Int(aim is some(mics) and mics.get(part.cell) != mic),
  }
}

pub fn shortfall(plot: Plot, aim: read Map<Cell, Mic>?) -> Shortfall {
  var total = Shortfall {}
  for it in plot.night.appearances {
    if it.needs_mic() { total = total.plus(cost_of(it, plot.mic_for(it), aim)) }
  }

  total
}

pub type Verdict = beaten(Steps) | unbeaten | undecided

// A microphone goes from whoever plays one part to whoever plays another, by their positions.
data Pass { from: Size, to: Size, within: Span }

type Trial {
  night: Night,
  parts: List<Appearance>,
  // By part, the microphones to try and what each costs, with the cheapest first.
  options: List<List<(Mic?, Shortfall)>>,
  // By part, the least that it and those after it can cost.
  floors: List<Shortfall>,
  // These can't be told apart until they're used.
  anonymous: List<Mic>,
  // By giving and receiving part, the stretches for which both performers are off.
  chances: List<List<List<Handover>>>,
  to_beat: Shortfall,
  steps_left: Int,
  // The parts before this one are left out, and any microphone may be on anyone by then.
  start: Size = 0,
  best: Steps? = none,
  // By part, so far. Then by microphone, the last part that had it.
  mics: List<Mic?> = [],
  last_parts: List<Size?>,
  passes: List<Pass> = [],
  // Whether there's time for each list of passes that has been tried.
  known: Map<List<Pass>, Bool> = Map(),
}

// Looks for the plot with the least shortfall, and stops after that many steps.
pub fn try_to_beat(plot: Plot, aim: read Map<Cell, Mic>?, step_limit: Int) -> Verdict {
  night = plot.night
  parts = night.appearances.filter(it => it.needs_mic())
  options = parts.map(part => {
    mics = night.mics.filter(mic => (part.pin else mic) == mic).map(mic => some(mic)) + [none]
    mics.map(mic => (mic, cost_of(part, mic, aim))).sorted_by(it => it.1)
  })

  var floors = List.filled(parts.size + 1, Shortfall {})
  for at in reverse 0..parts.size { floors[at] = floors[at + 1].plus(options[at][0].1) }
  var trial = Trial {
    night,
    options,
    floors,
    anonymous: night.mics.filter(mic => aim is none and parts.all(it => it.pin != mic)),
    chances: parts.map(from => parts.map(to => chances_for(night, from, to))),
    parts,
    to_beat: shortfall(plot, aim),
    steps_left: step_limit,
    last_parts: List<Size?>.filled(max_mics + 1, none),
  }

  // What the end of the show must cost, whatever came before, saves trying many beginnings.
  for start in reverse 0..parts.size {
    if start > 0 and parts[start].on == parts[start - 1].on { continue }
    var rest = Trial { ..trial, start, mics: List<Mic?>.filled(start, none) }
    rest.finish(Shortfall {})
    trial.steps_left = rest.steps_left
    if start == 0 and rest.best is some(steps) { return :beaten(steps) }
    if rest.steps_left <= 0 { return :undecided }
    for at in reverse 0..=start {
      trial.floors[at] = if at == start {
        rest.to_beat
      } else {
        trial.floors[at + 1].plus(options[at][0].1)
      }
    }
  }

  :unbeaten
}

// Each of these lasts for the whole of a stretch that would do, with one of the dressers.
fn chances_for(night: Night, from: Appearance, to: Appearance) -> List<Handover> {
  (giver, receiver) = (from.performer, to.performer)
  var chances = List<Handover>(), start = from.on.end
  for it in night.appearances {
    if it.performer != giver and it.performer != receiver { continue }
    if it.on.start < start or it.on.start > to.on.start { continue }
    leaves = night.wing_of(giver, start) else panic("they're on tonight")
    arrives = night.wing_of(receiver, start) else panic("they're on tonight")
    if it.on.start - start >= night.fitting_time + night.walk(leaves, arrives) {
      during = Span { start, end: it.on.start }
      for dresser in night.dressers {
        chances.push(Handover {
          mic: 1,
          giver,
          receiver,
          from: leaves,
          to: arrives,
          during,
          dresser,
        })
      }
    }

    start = it.on.end
  }

  chances
}

// Tries each microphone for the next part, and then every way to go on.
fn Trial.finish(edit self, cost: Shortfall) {
  at = @mics.size
  @steps_left -= 1
  if @steps_left <= 0 { return }
  if at == @parts.size {
    (@best, @to_beat) = (@steps(), cost)
    return
  }

  part = copy @parts[at]
  had = @covered_part(part.performer, 0, at, is_last: true)
  first_spare = @anonymous.first_where(mic => @last_parts[mic] is none)
  for choice in 0..@options[at].size {
    (option, price) = copy @options[at][choice]
    if cost.plus(price).plus(@floors[at + 1]) >= @to_beat { break }
    mic = option else {
      @mics.push(none)
      @finish(cost.plus(price))
      _ = @mics.pop()
      continue
    }

    last = copy @last_parts[mic]
    pass_count = @passes.size
    if last is some(from) and @parts[from].performer != part.performer {
      // The receiver has to be rid of their last microphone, and the giver not yet on their next.
      next = @covered_part(@parts[from].performer, from + 1, at, is_last: false)
      within = Span {
        start: @parts[max(from, had else 0)].on.end,
        end: @parts[next else at].on.start,
      }

      if not @chances[from][at].any(
        it => within.start <= it.during.start and it.during.end <= within.end
      ) {
        continue
      }

      @passes.push(Pass { from, to: at, within })
    } else if last != had and (last is not none or @start == 0) {
      // They'd have been wearing it along with another.
      continue
    } else if last is none and @anonymous.has(mic) and mic != first_spare {
      continue
    }

    @mics.push(mic)
    @last_parts[mic] = at
    if (@passes.size == pass_count or @is_there_time()) and @can_all_be_passed_on() {
      @finish(cost.plus(price))
    }

    _ = @mics.pop()
    @last_parts[mic] = last
    @passes.truncate(pass_count)
  }
}

fn Trial.covered_part(self, performer: Id, start: Int, end: Int, is_last: Bool) -> Size? {
  var found: Size? = none
  for at in start..end {
    if @parts[at].performer == performer and @mics[at] is not none and (is_last or found is none) {
      found = at
    }
  }

  found
}

// Whether someone who's still to come could take each microphone whose wearer has had another.
fn Trial.can_all_be_passed_on(self) -> Bool {
  @last_parts.all(last => {
    from = last else return true
    next =
      @covered_part(@parts[from].performer, from + 1, @mics.size, is_last: false) else return true
    for to in @mics.size..@parts.size {
      if @parts[to].performer == @parts[from].performer { continue }
      had = @covered_part(@parts[to].performer, 0, @mics.size, is_last: true) else 0
      if @chances[from][to].any(
        it => @parts[max(had, from)].on.end <= it.during.start
          and it.during.end <= @parts[next].on.start
      ) {
        return true
      }
    }

    false
  })
}

fn Trial.is_there_time(edit self) -> Bool {
  if @known.get(@passes) is some(answer) { return answer }
  var booked = List<(Pass, Handover)>(), tries = 0
  answer = @book(@passes, edit booked, edit tries)
  @steps_left -= tries
  @known[@passes] = answer
  answer
}

// Tries each pass as the next to be made, with each dresser.
fn Trial.book(self, passes: [Pass], edit booked: List<(Pass, Handover)>, edit tries: Int) -> Bool {
  if passes.is_empty() { return true }
  tries += passes.size
  var openings = List<(Size, Handover)>()
  for at, pass in passes {
    soonest = @chances[pass.from][pass.to].filter_map(it => @fitted(it, pass, booked))
    if soonest.is_empty() { return false }
    is_waiting =
      passes.any(it => it.from < pass.to and @parts[it.from].performer == @parts[pass.to].performer)
    if not is_waiting { openings.extend(soonest.map(it => (at, it))) }
  }

  // Nothing is gained by starting with one that another could be finished ahead of.
  first_end = openings.map(it => it.1.errand(@night).end).min() else return false
  for (at, handover) in openings {
    if handover.during.start >= first_end + @night.crossing_time { continue }
    booked.push((passes[at], handover))
    if @book(passes[..at] + passes[at + 1..], edit booked, edit tries) { return true }
    _ = booked.pop()
  }

  false
}

// The handover, as early in its chance as it can follow those that are booked.
fn Trial.fitted(self, chance: Handover, pass: Pass, booked: [(Pass, Handover)]) -> Handover? {
  walk = @night.walk(chance.dresser.wing, chance.from)
  var start = max(walk, max(chance.during.start, pass.within.start))
  for (_, it) in booked {
    start = max(start, it.during.start)
    if it.dresser.id == chance.dresser.id { start = max(start, it.errand(@night).end + walk) }
    if it.involves(chance.giver) or it.involves(chance.receiver) {
      start = max(start, it.during.end)
    }
  }

  end = start + @night.fitting_time + @night.walk(chance.from, chance.to)
  if end > min(chance.during.end, pass.within.end) { return none }
  Handover { ..chance, during: Span { start, end } }
}

fn Trial.steps(self) -> Steps? {
  var booked = List<(Pass, Handover)>(), tries = 0
  if not @book(@passes, edit booked, edit tries) { return none }
  Steps {
    presets: @night.mics.filter_map(mic => Preset {
      mic,
      performer: @parts[try @mics.find(mic)].performer,
    }),
    handovers: booked.map(((pass, it)) => Handover {
      ..it,
      mic: @mics[pass.to] else panic("it's covered"),
    }),
  }
}
