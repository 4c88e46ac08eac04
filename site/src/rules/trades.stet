// Chooses the trade that best mends one flaw in a layout. It goes by a rough sum of what's wrong,
// in which a flaw weighs more each time that it's picked, so a run of trades doesn't go round in
// circles.
import random { Rng }
import ./layout { At, Boundary, Layout, Link, Track, Trade, bench, is_handover, nobody }
import ./puzzle { Puzzle }
import ./show { max_performers }

// A need may have no microphone, or not the guide's.
pub type Flaw = uncovered(At) | moved(At) | link(Link)

type Weight = i32

// More than all other weights can add up to.
const forbidden: Weight = 10_000_000

// Up to this much is taken off each trade's gain at random, so that the second best has a chance.
const noise = 20

// A need comes off the bench along with its performer's others, up to this many numbers away.
const bench_reach = 3

pub type Scales {
  // What a fault weighs, such as a link that can't be made. Then a second microphone, a part that's
  // off the guide's microphone, and a handover.
  fault: Weight,
  double: Weight,
  change: Weight,
  handover: Weight,
  // How many times a speech's weight is added for each step up in what's at stake.
  stake: Weight,
  // What has been added to these, by need, and by `link_key`.
  for_uncovered: List<Weight>,
  for_moved: List<Weight>,
  for_links: List<Weight>,
}

// The weights were found by trial. They vary, so that runs of trades that start alike go different
// ways.
pub fn Scales.new(puzzle: Puzzle, edit dice: Rng) -> Scales {
  count = puzzle.needs.all.size
  fault = Weight(15 + dice.below(30))
  (change, handover) = if puzzle.goal == :few_handovers {
    (Weight(1), Weight(5))
  } else {
    (Weight(10), Weight(2))
  }

  Scales {
    fault,
    stake: Weight(1 + dice.below(3)),
    double: if puzzle.goal == :as_before and dice.below(2) == 0 { 3 } else { fault },
    change,
    handover,
    for_uncovered: List.filled(count, Weight(0)),
    for_moved: List.filled(count, Weight(0)),
    for_links: List.filled((count + 1) * (max_performers + 1), Weight(0)),
  }
}

// Makes the flaw weigh more, by this many faults.
pub fn Scales.press(edit self, puzzle: Puzzle, flaw: Flaw, faults: Int) {
  weight = Weight(faults * @fault)
  match flaw {
    :uncovered(at) => @for_uncovered[at] += weight
    :moved(at) => @for_moved[at] += weight
    :link(it) => @for_links[link_key(puzzle, it.from_need, it.to_need)] += weight
  }
}

// Links count as the same if they bring a microphone from the same seat to the same need.
fn link_key(puzzle: Puzzle, from_need: At, to_need: At) -> Int {
  Int(to_need + 1) * (max_performers + 1)
    + if from_need == nobody { max_performers } else { puzzle.seats[from_need] }
}

fn Scales.of_need(self, puzzle: Puzzle, at: At, track: Track) -> Weight {
  if at == nobody { return 0 }
  need = puzzle.needs.all[at]
  change = if track == (need.last_mic else bench) { 0 } else { @change + @for_moved[at] }

  // Going without weighs little, since it's often the first step to another microphone.
  if track == bench {
    return change + @for_uncovered[at] + @fault * (1 + @stake * Weight(Int(puzzle.stakes[at]))) / 2
  }

  if need.appearance.pin is some(pin) and pin != track { forbidden } else { change }
}

fn Scales.of_link(
  self,
  puzzle: Puzzle,
  layout: Layout,
  from_need: At,
  to_need: At,
  counts_doubles: Bool,
) -> Weight {
  added = @for_links[link_key(puzzle, from_need, to_need)]
  fit = layout.fit(puzzle, from_need, to_need)
  if fit == :impossible { return added + @fault + @fault / 2 }
  is_double = fit == :doubled
    and counts_doubles
    and not may_wear_two(puzzle, from_need)
    and not may_wear_two(puzzle, to_need)
  added
    + (if is_double { @double } else { 0 })
    + if is_handover(puzzle, from_need, to_need) { @handover } else { 0 }
}

fn may_wear_two(puzzle: Puzzle, at: At) -> Bool {
  at != nobody and puzzle.has_doubles[puzzle.seats[at]]
}

// The trades to try are those that start within one range of boundaries and end within another.
data Reach { first_start: Boundary, last_start: Boundary, first_end: Boundary, last_end: Boundary }

type Hunt {
  puzzle: read Puzzle,
  layout: read Layout,
  scales: read Scales,
  // By the layout's `place`, the weight of the link across it.
  links: List<Int>,
  // It starts as a trade of nothing, for when pins rule out all the others.
  best: Trade = Trade { one: bench, other: bench, start: 0, end: 0 },
  best_gain: Weight = -forbidden / 2,
  work: i32 = 0,
}

// It's the best of the trades that touch the flaw, even if that makes things worse for now.
pub fn best_trade(
  puzzle: Puzzle,
  layout: Layout,
  scales: Scales,
  flaw: Flaw,
  edit dice: Rng,
  edit effort: Int,
) -> Trade {
  (all, mics, last) = (puzzle.needs.all, puzzle.needs.night.mics, layout.boundary_count - 1)
  var hunt = Hunt { puzzle, layout, scales, links: link_weights(puzzle, layout, scales) }
  match flaw {
    :uncovered(at) => {
      boundary = all[at].number
      reach = Reach {
        first_start: max(0, boundary - bench_reach),
        last_start: boundary,
        first_end: boundary + 1,
        last_end: min(last, boundary + 1 + bench_reach),
      }

      for mic in mics { hunt.try_tracks(bench, mic, [reach], edit dice) }
    }
    :moved(at) => {
      boundary = all[at].number
      home = puzzle.homes[at] else panic("only a need with a home is moved")
      hunt.try_tracks(
        layout.tracks[at],
        home,
        [Reach { first_start: 0, last_start: boundary, first_end: boundary + 1, last_end: last }],
        edit dice,
      )
    }
    :link(it) => {
      low: Int = if it.from_need == nobody { 0 } else { all[it.from_need].number + 1 }
      high: Int = if it.to_need == nobody { last } else { all[it.to_need].number }
      reaches = [
        Reach { first_start: low, last_start: high, first_end: 0, last_end: last },
        Reach { first_start: 0, last_start: high, first_end: low, last_end: high },
      ]
      for mic in mics {
        if mic != it.mic { hunt.try_tracks(it.mic, mic, reaches, edit dice) }
      }

      hunt.try_tracks(bench, it.mic, reaches, edit dice)
    }
  }

  effort -= hunt.work + all.size
  hunt.best
}

fn link_weights(puzzle: Puzzle, layout: Layout, scales: Scales) -> List<Int> {
  var weights = List.filled(layout.place_count(), 0)
  var weight: Weight = 0
  for track in puzzle.needs.night.mics {
    for boundary in 0..layout.boundary_count {
      if boundary == 0 or layout.holder(track, boundary - 1) != nobody {
        weight = scales.of_link(
          puzzle,
          layout,
          layout.before(track, boundary),
          layout.after(track, boundary),
          true,
        )
      }

      weights[layout.place(track, boundary)] = weight
    }
  }

  weights
}

// Only the first track may be the bench.
fn Hunt.try_tracks(edit self, one: Track, other: Track, reaches: [Reach], edit dice: Rng) {
  // These are the numbers in which either track has a need, and what it gains to trade all those
  // before each.
  var numbers = List<Boundary>(), gains: List<Int> = [0]
  for number in 0..@layout.boundary_count - 1 {
    (a, b) = (@layout.holder(one, number), @layout.holder(other, number))
    if a == nobody and b == nobody { continue }
    now = @scales.of_need(@puzzle, a, one) + @scales.of_need(@puzzle, b, other)
    traded = @scales.of_need(@puzzle, a, other) + @scales.of_need(@puzzle, b, one)
    gains.push(gains[numbers.size] + now - traded)
    numbers.push(number)
  }

  @work += i32(@layout.boundary_count)
  for reach in reaches {
    for first, start in numbers {
      if start > reach.last_start { break }
      if start < reach.first_start { continue }
      for last in first..numbers.size {
        (end, gain) = (numbers[last] + 1, gains[last + 1] - gains[first])
        if end > reach.last_end or gain < -forbidden / 2 { break }
        if end >= reach.first_end {
          @try_trade(Trade { one, other, start, end }, Weight(gain), edit dice)
        }
      }
    }
  }
}

// `gain` is what it does for the needs that it moves.
fn Hunt.try_trade(edit self, trade: Trade, take gain: Weight, edit dice: Rng) {
  @work += 1
  gain += @old_links(trade.one, trade) + @old_links(trade.other, trade)
  if gain <= @best_gain { return }

  // Benching a need may rid its performer of a second microphone, which `fit` can't foresee.
  counts_doubles = trade.one != bench or not @has_needs(trade.other, trade)
  @work += 2
  gain -= @new_links(trade.one, trade.other, trade, counts_doubles)
  if gain <= @best_gain { return }
  gain -= @new_links(trade.other, trade.one, trade, counts_doubles)
  if gain <= @best_gain { return }
  gain -= Weight(dice.below(noise))
  if gain > @best_gain { (@best, @best_gain) = (trade, gain) }
}

fn Hunt.has_needs(self, track: Track, trade: Trade) -> Bool {
  @layout.after(track, trade.start) != @layout.after(track, trade.end)
}

// The weight of the track's links that the trade would replace.
fn Hunt.old_links(self, track: Track, trade: Trade) -> Weight {
  entry = Weight(@links[@layout.place(track, trade.start)])
  if @has_needs(track, trade) {
    entry + Weight(@links[@layout.place(track, trade.end)])
  } else {
    entry
  }
}

// The weight of those that would take their place, with the `source` track's needs between them.
fn Hunt.new_links(self, track: Track, source: Track, trade: Trade, counts_doubles: Bool) -> Weight {
  if track == bench { return 0 }
  (from_need, to_need) = (@layout.before(track, trade.start), @layout.after(track, trade.end))
  if not @has_needs(source, trade) {
    return @scales.of_link(@puzzle, @layout, from_need, to_need, counts_doubles)
  }

  @scales.of_link(@puzzle, @layout, from_need, @layout.after(source, trade.start), counts_doubles)
    + @scales.of_link(@puzzle, @layout, @layout.before(source, trade.end), to_need, counts_doubles)
}
