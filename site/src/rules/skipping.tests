// The plot after a number is skipped.
import random
import ./helpers {
  Origin, ana, bo, cy, first_appearance, mics_in_use, misses, quartet, roomy_show, routes, skipping,
  wears_two,
}
import ./night { Span }
import ./planner { Steps }
import ./plot { Plot }
import ./production { Production }
import ./ranking { Losses, parts_moved }
import ./sample
import ./show { Cell }

fn with_skipped(before: Production, place: Size) -> Plot {
  before.revised(skipping(before.show, [place])).plot()
}

test "skipping a number moves no other part, where removing it moves ten to save handovers" {
  before = Production.of(sample.revue())
  var without = copy before.show
  _ = without.numbers.remove(3)
  (skipped, removed) = (with_skipped(before, 3), before.revised(without).plot())
  expect parts_moved(before.plot(), skipped) == 0 and routes(skipped) == routes(before.plot())
  expect parts_moved(before.plot(), removed) == 10 and removed.handovers.size < 11
}

test "a later handover moves up with its number, though it could be sooner" {
  var before =
    Production.of(quartet(1, [(100, 10, "S<"), (50, 20, "D<"), (200, 0, "-"), (9, 0, "- S<")]))
  before.steps.handovers[0].during = Span { start: 210, end: 270 }
  expect with_skipped(before, 1).handovers.map(it => it.during.start) == [140]
}

test "a handover in or after a skipped number's interval moves up by just the running time" {
  var before =
    Production.of(quartet(1, [(100, 10, "S<"), (50, 300, "D<"), (200, 0, "-"), (9, 0, "- S<")]))
  start = each(200, 500)
  before.steps.handovers[0].during = Span { start, end: start + 60 }
  expect with_skipped(before, 1).handovers.map(it => it.during.start) == [start - 50]
}

test "a handover that was made during the skipped number finds another time" {
  before = Production.of(quartet(1, [
    (100, 0, "S<"), (60, 0, "-"), (100, 0, "D<"), (60, 0, "-"), (100, 0, "- S<"),
  ]))
  expect before.steps.handovers.map(it => it.during.start) == [100]
  expect with_skipped(before, 1).handovers.map(it => it.during.start) == [200]
}

test "a microphone goes straight past someone who was only in the skipped number" {
  before = Production.of(quartet(1, [(100, 60, "S<"), (100, 60, "- S<"), (100, 0, "- - S<")]))
  expect with_skipped(before, 1).handovers.map(it => (it.giver, it.receiver)) == [(ana, cy)]
  expect Steps.of(with_skipped(before, 0)).presets.map(it => it.performer) == [bo]
}

test "a handover that was for the skipped number stays, if it can still be made" {
  before = Production.of(quartet(1, [(100, 60, "S<"), (100, 0, "- D<"), (100, 0, "- S<")]))
  expect Steps.of(with_skipped(before, 2)) == before.steps
}

test "a skip moves a part if that covers another pin" {
  // Bo is pinned to the microphone that Ana wears, and there's no time to hand it over.
  show = quartet(2, [(100, 0, "S<1"), (100, 0, "S<"), (100, 0, "- S<1")])
  before = Production {
    show,
    steps: Steps { presets: [planner.Preset { mic: 1, performer: ana }] },
  }

  expect mics_in_use(before.plot()) == [some(1), some(1), none]
  expect mics_in_use(with_skipped(before, 0)) == [some(2), some(1)]
}

test "if the handovers still work when they're moved up, a skip changes nothing but to cover more" (
  origin: Origin,
  pick: u8,
) {
  set_time_limit(120s)
  before = origin.production()
  places = before.show.places_tonight()
  if places.is_empty() { return }
  place = Size(places[pick % places.size])
  (was, now, number) = (before.plot(), with_skipped(before, place), before.show.numbers[place])
  earlier = before.show.numbers[..place].filter(it => not it.is_skipped)
  over_at = earlier.sum(it => it.running_time + it.pause) + number.running_time
  saved = number.running_time + number.pause
  var steps = Steps.of(was)
  for edit it in steps.handovers {
    if it.during.start < over_at { continue }
    it.during = Span { start: it.during.start - saved, end: it.during.end - saved }
  }

  kept = planner.follow(now.night, steps)
  if Steps.of(kept) != steps or parts_moved(was, kept) > 0 { return }
  expect misses(now) <= misses(kept)
  if misses(now) == misses(kept) {
    expect mics_in_use(now) == mics_in_use(kept)
      and Set.of(now.handovers) == Set.of(steps.handovers)
  }
}

test "a skip covers as much as removing the number would" (origin: Origin, pick: u8) {
  set_time_limit(120s)
  before = origin.production()
  places = before.show.places_tonight()
  if places.is_empty() { return }
  place = Size(places[pick % places.size])
  var without = copy before.show
  _ = without.numbers.remove(place)
  (was, skipped, removed) =
    (before.plot(), with_skipped(before, place), before.revised(without).plot())
  expect (Losses.between(was, skipped).lost_pins, misses(skipped))
    <= (Losses.between(was, removed).lost_pins, misses(removed))
}

test "a tab that hasn't heard of a skip can't pin a part in that number" {
  before = Production.of(quartet(2, [(100, 0, "S<")]))
  skipped = before.revised(skipping(before.show, [0]))
  expect skipped.pinned([first_appearance(before, ana)], 2) == skipped
}

test "retiming, moving or removing a skipped number changes nothing in the plot" {
  planned = Production.of(sample.revue())
  before = planned.revised(skipping(planned.show, [3]))
  var show = copy before.show
  match each(0..3) {
    0 => show.numbers[3].running_time -= 1
    1 => show.numbers.swap(3, 4)
    else => { _ = show.numbers.remove(3) }
  }

  expect before.revised(show).steps == before.steps
}

test "with time to spare, a skip in a hundred small shows only moves a part for want of a relay" {
  set_time_limit(120s)
  var with_moves = List<(Int, Int)>()
  for seed in 0..100 {
    var dice = random.new(u16(seed))
    first = Production.of(roomy_show(() => 1 + dice.below(6)))
    for place, number in first.show.numbers {
      after = first.revised(skipping(first.show, [place]))
      var expected = first.plot().live_mics()
      expected.retain((cell, _) => cell.number != number.id)
      if after.plot().live_mics() != expected { with_moves.push((seed, place)) }
    }
  }

  // In these, a microphone started the night on someone who was only in the skipped number. It
  // would have to wait on someone who doesn't need it, which the search doesn't look for.
  expect with_moves == [(85, 2), (89, 1)]
}

test "a part keeps its microphone through a skip even if that's a second one, unless it's agreed" {
  // Cy is only in the skipped number, so there's nobody left to take Ana's first microphone.
  show = quartet(2, [(100, 200, "S<1 S<2"), (100, 200, "- - S<1"), (100, 0, "S<2")])
  var first = Production.of(show)
  first.show.numbers[2].parts[ana].pin = none
  skipped = skipping(first.show, [1])
  (plain, close) = (first.revised(skipped), first.with_plot_agreed().revised(skipped))
  last = Cell { number: show.numbers[2].id, performer: ana }
  expect not wears_two(first)
  expect plain.plot().live_mics().get(last) == 2 and wears_two(plain)
  expect close.plot().live_mics().get(last) == 1 and not wears_two(close)
}
