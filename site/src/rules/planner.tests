import ./helpers { Recipe, ana, bo, quartet, unrepaired_plot }
import ./sample

// Each appearance's microphone, with 0 for none.
fn mics_of(plot: Plot) -> List<Int> { plot.night.appearances.map(it => plot.mic_for(it) else 0) }

test "the sample revue is covered" {
  plot = unrepaired_plot(sample.revue())
  expect plot.uncovered().is_empty()
  expect plot.handovers.size == 11
}

test "with a microphone each, there are no handovers" {
  plot = unrepaired_plot(quartet(4, [
    (100, 99, "S< S< - -"), (100, 99, "- - T< S>"), (100, 0, "S< - S< -"),
  ]))
  expect plot.uncovered().is_empty() and plot.handovers.is_empty()
}

test "the microphone that's taken is the one that won't be needed again" {
  plot =
    unrepaired_plot(quartet(2, [(100, 99, "S< S< -"), (100, 99, "- - S<"), (100, 0, "S< - -")]))
  expect plot.handovers.map(it => it.giver) == [bo]
}

test "of two equal handovers, the one that needs no crossing is chosen" {
  plot = unrepaired_plot(quartet(2, [(100, 99, "S> S< -"), (100, 0, "- - S<")]))
  expect plot.handovers.map(it => it.giver) == [bo]
}

test "a speaker goes without so that a later singer doesn't" {
  expect mics_of(unrepaired_plot(quartet(1, [
    (100, 60, "T< - -"), (100, 0, "- T< -"), (100, 0, "- - S<"),
  ]))) == [1, 0, 1]
}

test "a pin is kept even where moving it would cover two singers" {
  expect mics_of(unrepaired_plot(quartet(1, [
    (100, 0, "S< -"), (30, 0, "- T<1"), (100, 0, "S< -"),
  ]))) == [0, 1, 0]
}

test "two performers can be pinned to swap microphones" {
  expect mics_of(unrepaired_plot(quartet(2, [(100, 120, "S<1 S<2"), (100, 0, "S<2 S<1")])))
    == [1, 2, 2, 1]
}

test "a singer whose microphone is pinned away from them gets a spare" {
  expect mics_of(unrepaired_plot(quartet(9, [(100, 600, "S<1"), (100, 0, "S< S<1")]))) == [1, 2, 1]
}

test "someone who's pinned to a dead microphone is uncovered, and isn't given another" {
  var show = quartet(2, [(100, 0, "S<2")])
  show.dead_mics.push(2)
  expect unrepaired_plot(show).uncovered().map(it => it.performer) == [ana]
}

test "the planner never proposes a step that the plot refuses" (recipe: Recipe) {
  night = Night.of(recipe.show())
  steps = proposal(Needs.of(night, Map()))
  plot = follow(night, steps)
  expect plot.handovers == steps.handovers
  expect plot.stints.size == steps.presets.size + steps.handovers.size
}
