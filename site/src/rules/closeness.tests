import ./helpers { Edit, Edits, Gap, Origin, after_edits, agreed_sample, edited, quartet }
import ./production { Production }

fn misses(production: Production) -> List<Int> {
  missed = production.plot().uncovered()
  [
    missed.count(it => it.pin is not none),
    missed.count(it => it.role == :sings),
    missed.count(it => it.role == :speaks),
  ]
}

fn distance(production: Production) -> Distance {
  agreed = production.agreed else panic("a plot was agreed")
  plot = production.plot()
  Yardstick.of(agreed, production.show, plot.night).distance_of(plot)
}

fn is_back(production: Production) -> Bool {
  production.agreed?.steps_for(production.show) is not none
}

test "staying close never costs a pin or a voice" (origin: Origin, earlier: Edits, latest: Edit) {
  set_time_limit(120s)
  before = after_edits(origin.production().with_plot_agreed(), earlier)
  plain = latest.made_to(Production { ..before, agreed: none }) else return
  close = latest.made_to(before) else panic("an edit isn't refused for the agreed plot's sake")
  expect is_back(close) or misses(close) <= misses(plain)
}

test "while the agreed steps still work, only a pin or a voice is worth any mark" (
  origin: Origin,
  edits: Edits,
) {
  set_time_limit(120s)
  first = origin.production()
  later = after_edits(first.with_plot_agreed(), edits)
  var show = Show { ..first.show, mic_count: 10, next_id: later.show.next_id }
  show.hire_dresser(:right)
  roomier = later.revised(show)
  if misses(roomier) < misses(first) { return }
  expect misses(roomier) == misses(first)
  expect distance(roomier) <= Distance {
    second_mics: 0,
    changed_parts: 0,
    handovers: first.steps.handovers.size,
    marked_cues: 0,
  }
}

test "more time gives a plot that's closer or covers more, or else the same one" (
  origin: Origin,
  edits: Edits,
  place: u8,
  seconds: u8,
) {
  set_time_limit(120s)
  before = after_edits(origin.production().with_plot_agreed(), edits)
  if before.show.numbers.is_empty() { return }
  after = edited(before, show => show.numbers[place % show.numbers.size].pause += seconds)
  kept = Production { ..after, steps: carry.retimed(before.plot(), after.plot().night) }
  expect is_back(after)
    or after == kept
    or (misses(after), distance(after)) < (misses(kept), distance(kept))
}

test "a longer pause doesn't trade the agreed plot for one with fewer handovers" {
  spare = edited(agreed_sample(), show => show.set_mic_count(10))
  longer = edited(spare, show => show.numbers[9].pause += 5)
  expect longer.steps == agreed_sample().steps
}

test "a longer pause brings back parts that a shorter one had changed" {
  shorter = edited(agreed_sample(), show => show.numbers[1].running_time = 10)
  expect distance(shorter).changed_parts > 0
  longer = edited(shorter, show => show.numbers[1].running_time = 125)
  expect distance(longer).changed_parts == 0
}

test "a cue keeps its agreed time if it can, even when another can't" {
  var show = quartet(2, [(100, 90, "S< S<"), (100, 60, "- D< S<"), (100, 0, "- - S< S<")])
  first = Production.of(show).with_plot_agreed()
  expect first.steps.handovers.map(it => it.during.start) == [100, 290]

  // Bo now leaves at 280, and Di is due on at 340.
  show.numbers[0].running_time = 90
  expect first.revised(show).steps.handovers.map(it => it.during.start) == [100, 280]
}

test "moving handovers toward other times changes nothing else" (origin: Origin, shifts: [Gap; 4]) {
  plot = origin.production().plot()
  var wanted = copy plot.handovers
  for at, edit it in wanted { it.during.start += 3 * (shifts[at % 4] - 1) }
  after = planner.follow(plot.night, carry.nearer(plot, wanted))
  expect after.handovers.size == plot.handovers.size
  expect changes.live_mics(after) == changes.live_mics(plot)
  expect Set.of(doubles_in(after)) == Set.of(doubles_in(plot))
  expect Set.of(carry.nearer(after, plot.handovers).handovers) == Set.of(plot.handovers)
}
