// Chooses the microphones. It starts from a few rules of thumb, and then goes through the show
// trying every other choice for each need, finishing the plot each time to see what comes of it.
// If anyone still goes without, it looks again, and may then put the handovers in another order.
// That's a search and not a guarantee, so a better plot may exist.
import ./draft { Draft }
import ./needs { Need, Needs }
import ./night { Night }
import ./plot { Handover, Plot, Stint, is_history }
import ./show { Cell, Id, Mic, max_dressers }

// How many needs the search may look at. An ordinary revue is done long before this, and the
// largest show stops here, so that an edit never keeps the page waiting for long.
const effort_limit = 150_000

// The same for the harder look that follows if anyone goes without, and for the backtracking at the
// end of that.
const reordering_effort_limit = 60_000
const backtracking_effort_limit = 3000

// How many times a diary may look for a time, to make room for one handover. That's enough to try
// every order of five.
const tries_per_handover = 1000

// How to finish a draft. The first two copy the previous plot and the best draft so far, wherever
// they can. The last three hold back, which saves microphones and dressers for those who matter
// most.
type Habit = as_before | as_best | everyone | singers_only | pins_only | only_as_before

// A plot as it's saved. It only becomes a Plot again by passing Plot's checks.
pub data Steps { presets: List<Preset> = [], handovers: List<Handover> = [] }
pub data Preset { mic: Mic, performer: Id }

// Whether every one of the steps can be taken, and these are the stints that come of them.
pub spec fn Steps.lead_to(self, night: Night, stints: [Stint]) -> Bool {
  @presets.size + @handovers.size == stints.size
    and is_history(night, stints, @handovers)
    and every at, it in @presets {
      it.mic == stints[at].mic and it.performer == stints[at].performer
    }
}

pub fn Steps.of(plot: Plot) -> Steps {
  claim result.handovers == plot.handovers and result.lead_to(plot.night, plot.stints)

  from_the_top = plot.stints.filter(it => it.worn.start == 0)

  // The presets come first, and no handover ends at curtain up.
  spec count = plot.stints.size - plot.handovers.size
  prove from_the_top == plot.stints[..count] by {
    filter_none(plot.stints[count..], it => it.worn.start == 0)
  }

  Steps {
    presets: from_the_top.map(it => Preset { mic: it.mic, performer: it.performer }),
    handovers: plot.handovers,
  }
}

// Takes each step that's allowed, and leaves out the rest.
pub fn follow(night: Night, steps: Steps) -> Plot {
  claim result.night == night

  // No step of a sound plot is left out, so a plot comes back from its steps just as it was.
  claim every stints: List<Stint> {
    if steps.lead_to(night, stints) {
      result.stints == stints and result.handovers == steps.handovers
    }
  }

  var plot = Plot(night)
  for at, preset in steps.presets {
    invariant every stints: List<Stint> {
      if steps.lead_to(night, stints) { has_reached(plot, stints, at) }
    }

    _ = plot.preset(preset.mic, preset.performer)
  }

  for at, handover in steps.handovers {
    invariant every stints: List<Stint> {
      if steps.lead_to(night, stints) {
        has_reached(plot, stints, steps.presets.size + at)
          and plot.handovers == steps.handovers[..at]
      }
    }

    _ = plot.hand_over(handover)
  }

  plot
}

// Whether the plot has the first `count` of these stints. One runs on until the curtain if the
// handover that ends it is still to come.
spec fn has_reached(plot: Plot, stints: [Stint], count: Int) -> Bool {
  plot.stints.size == count and count <= stints.size and every at, it in plot.stints {
    it.mic == stints[at].mic
      and it.performer == stints[at].performer
      and it.worn.start == stints[at].worn.start
      and (it.worn.end == stints[at].worn.end or it.worn.end == plot.night.end())
  }
}

// The plot without the steps that come after a microphone's last use.
pub fn trimmed(whole: Plot) -> Plot {
  claim result.night == whole.night

  var plot = copy whole
  loop {
    var last_uses = Map<Mic, Int>()
    for it in plot.night.appearances {
      if plot.live_mic(it) is some(mic) { last_uses[mic] = it.on.start }
    }

    var steps = Steps.of(plot)
    steps.presets.retain(it => last_uses.has(it.mic))
    steps.handovers.retain(it => last_uses.get(it.mic) is some(time) and it.during.end <= time)
    if steps == Steps.of(plot) { return plot }

    // A giver who now keeps their microphone may have no use for another, so this looks again.
    plot = follow(whole.night, steps)
  }
}

// Gives the microphones that are left in the rack to those who'd go without. A spare goes on before
// the show, so they may wear two for a while, which is why the search doesn't choose this.
pub fn with_spares(bare: Plot) -> Plot {
  claim result.night == bare.night and result.wastes_no_mic()
  claim every it in bare.night.appearances {
    bare.mic_for(it) is none or result.mic_for(it) is not none
  }

  var plot = copy bare
  loop {
    spare = next_spare(plot) else return plot
    plot.add_spare(spare.mic, spare.performer)
  }
}

// Pins come first, then singers, then speakers.
fn next_spare(plot: Plot) -> Preset? {
  claim (result is none) == plot.wastes_no_mic()

  spares = plot.night.mics.filter(mic => plot.stints.all(it => it.mic != mic))
  first = try spares.first()
  waiting = plot.uncovered().filter(it => plot.night.spans(it) and spares.has(it.pin else first))
  neediest = try waiting.min_by(it => (it.pin is none, Int(it.role)))
  Preset { mic: neediest.pin else first, performer: neediest.performer }
}

// `last_mics` has what each part had in the previous plot, which is kept where that costs nothing.
pub fn plan(night: Night, last_mics: Map<Cell, Mic> = Map()) -> Steps {
  claim if follow(night, result) returns plot { plot.wastes_no_mic() }

  Steps.of(with_spares(follow(night, proposal(Needs.of(night, last_mics)))))
}

fn proposal(needs: Needs) -> Steps {
  best = search(needs)
  Steps {
    presets: best.presets.map(((mic, seat)) => Preset { mic, performer: needs.performers[seat] }),
    handovers: best.diary.handovers(needs),
  }
}

// The best finished draft so far, and the work that may still go into improving it.
type Search {
  best: Draft,
  is_for_pins: Bool,
  reorders: Bool = false,
  effort_left: Int = effort_limit,
}

// The pins are settled first, as if nobody else needed a microphone. A draft only replaces one that
// costs more, so nobody else is ever covered at the price of a pin.
fn search(needs: Needs) -> Draft {
  var nothing = Draft(needs)
  for need in needs.all {
    if need.appearance.pin is none { nothing.pass_over() } else { nothing.leave_uncovered(needs) }
  }

  var pins = Search { best: nothing, is_for_pins: true }
  pins.run(needs)
  unpinned = needs.all.filter(it => it.appearance.pin is none)
  if unpinned.is_empty() { return pins.best }

  var everyone = Search { best: pins.best, is_for_pins: false }
  for need in unpinned { everyone.best.count_as_missed(need) }
  everyone.run(needs)
  everyone.best
}

fn Search.run(edit self, needs: Needs) {
  @improve(needs)

  // Reordering handovers is slow, so it's only tried if someone still goes without.
  if not @best.cost.misses_anyone() { return }
  (@reorders, @effort_left) = (true, reordering_effort_limit)
  @improve(needs)
  @effort_left = min(@effort_left, backtracking_effort_limit)
  @backtrack(needs, Draft(needs))
}

// Tries every way to finish the draft that would miss less than the best does. A small show needs
// this when no one change helps, as when one singer has taken the only giver that suits another.
fn Search.backtrack(edit self, needs: Needs, take draft: Draft) {
  while not draft.is_finished(needs) {
    if @effort_left <= 0 or draft.cost.losses >= @best.cost.losses { return }
    if @ignores(needs.all[draft.choices.size]) {
      draft.pass_over()
      continue
    }

    for mic in options(needs, draft) {
      var branch = copy draft
      @effort_left -= 1
      if @assign(needs, edit branch, mic) { @backtrack(needs, branch) }
    }

    draft.leave_uncovered(needs)
  }

  if draft.cost < @best.cost { @best = draft }
}

fn Search.improve(edit self, needs: Needs) {
  @try_finishing(needs, Draft(needs))
  loop {
    cost_before = copy @best.cost
    @sweep(needs)
    if @best.cost == cost_before { return }
  }
}

fn Search.ignores(self, need: Need) -> Bool { @is_for_pins and need.appearance.pin is none }

// Follows the best draft from the top, and branches off it at each need.
fn Search.sweep(edit self, needs: Needs) {
  var trunk = Draft(needs)
  while not trunk.is_finished(needs) and @effort_left > 0 {
    if @ignores(needs.all[trunk.choices.size]) {
      trunk.pass_over()
      continue
    }

    @try_other_choices(needs, trunk)
    is_assigned = @best.choices[trunk.choices.size] is some(mic) and @assign(needs, edit trunk, mic)
    if not is_assigned { trunk.leave_uncovered(needs) }
  }
}

fn Search.try_other_choices(edit self, needs: Needs, trunk: Draft) {
  for mic in options(needs, trunk) {
    if @best.choices[trunk.choices.size] == mic { continue }
    var branch = copy trunk
    if @assign(needs, edit branch, mic) { @try_finishing(needs, branch) }
  }

  // Going without can only help if someone else is going without.
  if @best.cost.misses_anyone() {
    var branch = copy trunk
    branch.leave_uncovered(needs)
    @try_finishing(needs, branch)
  }
}

// A draft's cost only grows, so it's dropped as soon as it's no better than the best.
fn Search.try_finishing(edit self, needs: Needs, start: Draft) {
  for habit in Habit.all {
    // This one stops a pin that wasn't met from taking the microphone of one that was.
    if habit == :only_as_before and @best.cost.losses.misses.pins == 0 { continue }
    var draft = copy start
    while not draft.is_finished(needs) and draft.cost < @best.cost {
      if @ignores(needs.all[draft.choices.size]) {
        draft.pass_over()
      } else {
        @serve(needs, edit draft, habit)
        @effort_left -= 1
      }
    }

    if draft.cost < @best.cost { @best = draft }
  }
}

// Deals with the next need.
fn Search.serve(edit self, needs: Needs, edit draft: Draft, habit: Habit) {
  need = needs.all[draft.choices.size]
  best_choice = @best.choices[draft.choices.size]
  is_pinned = need.appearance.pin is not none
  is_worth_serving = match habit {
    :as_before | :everyone => true
    :as_best => is_pinned or best_choice is not none
    :singers_only => is_pinned or need.appearance.role == :sings
    :pins_only => is_pinned
    :only_as_before => need.last_mic is some(mic) and (need.appearance.pin else mic) == mic
  }

  if not is_worth_serving { return draft.leave_uncovered(needs) }
  candidates = options(needs, draft)
  favorite = match habit {
    :as_before | :only_as_before => need.last_mic
    :as_best => best_choice
    else => none
  }

  if favorite is some(mic) and candidates.has(mic) and @assign(needs, edit draft, mic) { return }
  for mic in candidates {
    if not would_rob(needs, draft, mic) and @assign(needs, edit draft, mic) { return }
  }

  draft.leave_uncovered(needs)
}

// Where the best draft had to reorder handovers, another always may, or it couldn't keep that
// draft's pins once the effort had run out.
fn Search.assign(edit self, needs: Needs, edit draft: Draft, mic: Mic) -> Bool {
  at = draft.choices.size
  is_as_best = @best.squeezed.has(at) and @best.choices[at] == mic
  allowed = if is_as_best or (@reorders and @effort_left > 0) { tries_per_handover } else { 0 }
  var tries: Int = allowed
  is_assigned = draft.assign(needs, mic, edit tries)

  // A try looks at every dresser, and with a full crew it takes about as long as a need.
  @effort_left -= (allowed - tries) * (needs.night.dressers.size + 1) / max_dressers
  is_assigned
}

// The microphones that the next need could have, with the most promising first. Here only a pin
// puts a second one on someone.
fn options(needs: Needs, draft: Draft) -> List<Mic> {
  need = needs.all[draft.choices.size]
  if need.appearance.pin is some(pin) { return needs.night.mics.filter(mic => mic == pin) }
  worn = needs.night.mics.filter(mic => draft.is_on(mic, need.seat))
  if not worn.is_empty() { return worn }
  free =
    needs.night.mics.filter(mic => (draft.wearers[mic]?.done_at else 0) <= need.appearance.on.start)

  // This is the search's busiest line, so each slack is worked out once, and not at every
  // comparison.
  free.map(mic => (mic, slack(needs, draft, mic))).sorted_by(it => -it.1).map(it => it.0)
}

// How long the microphone can be spared for, where higher is longer. Taking the one that won't be
// missed for longest is what keeps the handovers few. A pin counts as half a number sooner than an
// ordinary need, since no other microphone will do for it.
fn slack(needs: Needs, draft: Draft, mic: Mic) -> Int {
  need = needs.all[draft.choices.size]
  unneeded = 2 * needs.night.numbers.size
  var until: Int = unneeded
  if needs.next_by_pin[need.number][mic] is some(position) {
    // They'll need this very one later, so it's the best of all.
    if needs.all[position].seat == need.seat { return unneeded + 3 }
    until = 2 * needs.all[position].number - 1
  }

  wearer = draft.wearers[mic] else return until + if need.last_mic == mic { 2 } else { 1 }
  position = needs.next_by_seat[need.number][wearer.seat] else return until
  min(until, 2 * needs.all[position].number)
}

// Whether the microphone is on someone else who needs it just as much in the same number.
fn would_rob(needs: Needs, draft: Draft, mic: Mic) -> Bool {
  need = needs.all[draft.choices.size]
  wearer = draft.wearers[mic] else return false
  if wearer.seat == need.seat or need.appearance.pin is not none { return false }
  rival = needs.all[needs.next_by_seat[need.number][wearer.seat] else return false]
  rival.number == need.number and Int(rival.appearance.role) <= Int(need.appearance.role)
}
