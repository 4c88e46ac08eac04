import ./helpers { ana, bo, cy, di, Recipe, quartet, skipping }

fn summary(night: Night) -> List<(Id, Role, Wing, Mic?)> {
  night.appearances.map(it => (it.performer, it.role, it.exit, it.pin))
}

test "each number starts after the last one's pause" {
  night = Night.of(quartet(1, [(100, 10, "S<"), (50, 0, "-"), (30, 99, "D>")]))
  expect night.numbers.map(on => (on.start, on.end)) == [(0, 100), (110, 160), (160, 190)]
  expect night.end() == 190
}

test "a skipped number and its pause take no time, and the curtain doesn't wait for a pause" {
  show = quartet(1, [(100, 10, "S<"), (50, 20, "S>"), (30, 99, "D>"), (40, 0, "S<")])
  night = Night.of(skipping(show, [1, 3]))
  expect night.numbers.map(on => (on.start, on.end)) == [(0, 100), (110, 140)]
  expect night.end() == 140 and night.wing_of(ana, 105) == :left
  expect Night.of(skipping(show, [0, 1, 2, 3])).end() == 0
}

test "skipped numbers' intervals add to the pause before them, between numbers that are played" {
  show = quartet(1, [
    (100, 400, "S<"), (100, 10, "S<"), (50, 300, "S<"), (50, 299, "S<"), (50, 600, "S<"),
    (100, 0, "S<"), (50, 900, "S<"),
  ])
  night = Night.of(skipping(show, [0, 2, 3, 4, 6]))
  expect night.numbers.map(on => (on.start, on.end)) == [(0, 100), (1010, 1110)]
  expect night.end() == 1110
}

test "with no interval, the night is as if the skipped numbers had been removed" (recipe: Recipe) {
  show = recipe.show()
  expect Night.of(show)
    == Night.of(Show { ..show, numbers: show.numbers.filter(it => not it.is_skipped) })
}

test "a performer is offstage from the second that they leave to the second that they enter" {
  night = Night.of(quartet(1, [(100, 10, "S<"), (50, 0, "-"), (30, 0, "D>")]))
  expect night.is_offstage(ana, Span { start: 100, end: 160 })
  expect not night.is_offstage(ana, Span { start: 99, end: 160 })
  expect not night.is_offstage(ana, Span { start: 100, end: 161 })
}

test "a performer waits where they last left, or else where they'll first leave" {
  night = Night.of(quartet(1, [(100, 0, "S< -"), (100, 0, "S> S>"), (100, 0, "S< S<")]))
  expect [100, 199, 200, 300].map(time => night.wing_of(ana, time))
    == [some(Wing.left), :left, :right, :left]
  expect night.wing_of(bo, 0) == :right
  expect night.wing_of(cy, 0) is none
}

test "an understudy takes on the part, with its exit and its pin" {
  var show = quartet(3, [(100, 0, "S>2 D<")])
  show.send_on(ana, di)
  expect summary(Night.of(show)) == [(di, :sings, :right, 2), (bo, :dances, :left, none)]
}

test "an understudy with two parts in a number plays the one that most needs a microphone" {
  var show = quartet(3, [(100, 0, "S> D<"), (100, 0, "D> T<"), (100, 0, "S> S<")])
  show.send_on(ana, bo)
  expect summary(Night.of(show))
    == [(bo, :sings, :right, none), (bo, :speaks, :left, none), (bo, :sings, :right, none)]
}

test "an understudy keeps their own pin, and otherwise takes the part's" {
  var show = quartet(3, [(100, 0, "S>1 D<2"), (100, 0, "D>1 S<")])
  show.send_on(ana, bo)
  expect Night.of(show).appearances.map(it => it.pin) == [some(2), some(1)]
}
