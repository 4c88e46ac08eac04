import random
import ./helpers {
  Edit, Edits, Origin, after_edits, agreed_sample, ana, bo, cy, edited, misses, quartet, roomy_show,
  song, wears_two,
}
import ./night { Span }
import ./production { Production }
import ./show { Cell, Mic }

fn distance(production: Production) -> Distance {
  agreed = production.agreed else panic("a plot was agreed")
  (show, plot, agreed_plot) = (production.show, production.plot(), agreed.plot())
  yardstick = Yardstick.for_agreed(agreed_plot, plot.night, agreed.crew_in(show))
  yardstick.distance_of(plot, AgreedLists(agreed, agreed_plot, show))
}

fn is_back(production: Production) -> Bool {
  production.agreed?.steps_for(production.show) is not none
}

test "staying close never costs a pin or a voice" (origin: Origin, earlier: Edits, latest: Edit) {
  set_time_limit(120s)
  before = after_edits(origin.production().with_plot_agreed(), earlier)
  plain = latest.made_to(Production { ..before, agreed: none }) else return
  close = latest.made_to(before) else panic("an edit isn't refused for the agreed plot's sake")
  expect is_back(close) or misses(close.plot()) <= misses(plain.plot())
}

test "while the agreed steps still work, only a pin or a voice is worth any mark" (
  origin: Origin,
  edits: Edits,
) {
  set_time_limit(120s)
  first = origin.production()
  later = after_edits(first.with_plot_agreed(), edits)
  var show = Show { ..first.show, mic_count: 10, next_id: later.show.next_id }
  show.hire_dresser(:right)
  roomier = later.revised(show)

  // A pin that has come to be met keeps its microphone, as the next test shows.
  met = later.plot().live_mics()
  if first.plot().uncovered().any(it => it.pin is some(pin) and met.get(it.cell) == pin) { return }
  if misses(roomier.plot()) < misses(first.plot()) { return }
  expect misses(roomier.plot()) == misses(first.plot())
  expect distance(roomier) <= Distance {
    second_mics: 0,
    changed_parts: 0,
    handovers: first.steps.handovers.size,
    marked_cues: 0,
  }
}

test "staying close doesn't take a microphone from a pin that's met" {
  first = Production.of(quartet(1, [(100, 0, "S<1 S<1")])).with_plot_agreed()
  expect first.plot().uncovered().map(it => it.performer) == [bo]
  unpinned = edited(first, show => show.numbers[0].parts[ana].pin = none)
  roomier = unpinned.revised(Show { ..first.show, mic_count: 2 })
  expect roomier.plot().uncovered().map(it => it.performer) == [ana]
}

test "of two clashing pins that come back together, the agreed one is met" {
  show = quartet(1, [(100, 60, "S<1 S<1"), (100, 0, "- S<1")])
  var first = Production.of(show)
  var plot = Plot(Night.of(show))
  during = Span { start: 100, end: 160 }
  expect plot.preset(1, ana) and plot.hand_over(Handover {
    mic: 1,
    giver: ana,
    receiver: bo,
    from: :left,
    to: :left,
    during,
    dresser: show.dressers[0],
  })

  first.steps = Steps.of(plot)
  shorter = edited(first.with_plot_agreed(), it => { _ = it.numbers.remove(0) })
  expect shorter.revised(Show { ..show, mic_count: 2 }).steps == first.steps
}

test "an agreed plot that lists its handovers out of order is still kept" {
  show = quartet(2, [(100, 120, "S< S<"), (100, 0, "- - S<")])
  var plot = Plot(Night.of(show))
  expect plot.preset(1, ana) and plot.preset(2, bo)
  for (mic, giver, start) in [(Mic(2), bo, 160), (Mic(1), ana, 100)] {
    during = Span { start, end: start + 60 }
    expect plot.hand_over(Handover {
      mic,
      giver,
      receiver: cy,
      from: :left,
      to: :left,
      during,
      dresser: show.dressers[0],
    })
  }

  first = Production { show, steps: Steps.of(plot) }.with_plot_agreed()
  expect distance(edited(first, it => it.set_mic_count(3))).changed_parts == 0
}

test "more time gives a plot that's closer or covers more, or else the same one" (
  origin: Origin,
  edits: Edits,
  place: u8,
  seconds: u8,
) {
  set_time_limit(120s)
  before = after_edits(origin.production().with_plot_agreed(), edits)
  if before.show.numbers.is_empty() { return }
  after = edited(before, show => show.numbers[place % show.numbers.size].pause += seconds)
  kept = Production { ..after, steps: retiming.put_off(before.plot(), after.plot().night) }
  expect is_back(after)
    or after == kept
    or (misses(after.plot()), distance(after)) < (misses(kept.plot()), distance(kept))
}

test "a longer pause doesn't trade the agreed plot for one with fewer handovers" {
  spare = edited(agreed_sample(), show => show.set_mic_count(10))
  longer = edited(spare, show => show.numbers[9].pause += 5)
  expect longer.steps == agreed_sample().steps
}

test "a longer pause brings back parts that a shorter one had changed" {
  shorter = edited(agreed_sample(), show => show.numbers[1].running_time = 10)
  expect distance(shorter).changed_parts > 0
  longer = edited(shorter, show => show.numbers[1].running_time = 125)
  expect distance(longer).changed_parts == 0
}

test "a cue keeps its agreed time if it can, even when another can't" {
  var show = quartet(2, [(100, 90, "S< S<"), (100, 60, "- D< S<"), (100, 0, "- - S< S<")])
  first = Production.of(show).with_plot_agreed()
  expect first.steps.handovers.map(it => it.during.start) == [100, 290]

  // Bo now leaves at 280, and Di is due on at 340.
  show.numbers[0].running_time = 90
  expect first.revised(show).steps.handovers.map(it => it.during.start) == [100, 280]
}

test "a second microphone counts even if the first comes off straight afterward" {
  plot = Production.of(quartet(2, [(100, 120, "S<1 S<2"), (100, 0, "S<2 S<1")])).plot()
  expect plot.handovers[0].during.end == plot.handovers[1].during.start
  expect doubles_in(plot) == [Double { performer: ana, lower: 1, higher: 2 }]
}

test "nobody wears a second microphone that they needn't have, unless that was agreed" (
  origin: Origin,
  earlier: Edits,
  latest: Edit,
) {
  set_time_limit(120s)
  first = origin.production()
  before = after_edits(first.with_plot_agreed(), earlier)
  plain = latest.made_to(Production { ..before, agreed: none }) else return
  close = latest.made_to(before) else panic("an edit isn't refused for the agreed plot's sake")
  if wears_two(close) {
    expect wears_two(first) or wears_two(plain) or misses(close.plot()) < misses(plain.plot())
  }
}

test "a borrowed microphone is given back early, to free its wearer for their own" {
  var show =
    quartet(2, [(100, 200, "S< S<"), (100, 200, "-"), (100, 200, "- - S<"), (100, 0, "- S<")])
  first = Production.of(show).with_plot_agreed()

  // Cy is agreed to take Ana's, which she now needs for longer, so he has to borrow Bo's.
  for performer in [ana, cy] {
    show.set_role(Cell { number: show.numbers[1].id, performer }, :sings)
  }

  after = first.revised(show)
  expect after.plot().uncovered().is_empty() and not wears_two(after)
  expect distance(after).changed_parts == 2
}

// Whether three microphones can get from these wearers to those without anyone wearing two, which
// they can unless some go round in a ring.
fn can_move(from: [Int], to: [Int]) -> Bool {
  for mic in 0..3 {
    var at: Int = mic
    for _ in 0..3 {
      at = from.find(to[at]) else break
      if at == mic and from[mic] != to[mic] { return false }
    }
  }

  true
}

// The fewest changed parts there can be if time is no object. It tries every way to put three
// microphones on three of six performers, for every number.
fn fewest_changes(agreed: Map<Cell, Mic>, show: Show) -> Int {
  all = List.filled_by(216, n => [n / 36 + 1, n / 6 % 6 + 1, n % 6 + 1])
  ways = all.filter(it => Set.of(it).size == 3)
  var costs = ways.map(_ => 0)
  for number in show.numbers {
    costs = ways.map(wearers => {
      if number.parts.any((performer, _) => not wearers.has(performer)) { return 1000 }
      changed = show.cast.count(it => {
        tonight = if number.parts.has(it.id) { wearers.find(it.id).map(at => at + 1) } else { none }
        (tonight else 0) != (agreed.get(Cell { number: number.id, performer: it.id }) else 0)
      })

      earlier =
        List.filled_by(ways.size, at => if can_move(ways[at], wearers) { costs[at] } else { 1000 })
      changed + (earlier.min() else 1000)
    })
  }

  costs.min() else 1000
}

test "with time to spare, a hundred small shows change as few parts as they could" {
  set_time_limit(120s)
  var excess = 0
  for seed in 0..100 {
    var dice = random.new(u16(seed))
    var show = roomy_show(() => 1 + dice.below(6))
    first = Production.of(show).with_plot_agreed()
    for _ in 0..2 {
      edit parts = show.numbers[dice.below(7)].parts
      if parts.size == 3 { _ = parts.swap_remove(parts.keys()[0]) }
      parts[1 + dice.below(6)] = song
    }

    after = first.revised(show)
    expect after.plot().uncovered().is_empty() and not wears_two(after)
    excess += distance(after).changed_parts - fewest_changes(first.plot().live_mics(), show)
  }

  expect excess == 0
}
