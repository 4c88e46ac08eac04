import ./helpers { quartet, skipping }
import ./production { Production }

fn paths(show: Show) -> List<Text> { lines(show, Production.of(show).plot()).map(it => it.path) }

test "a line changes rows in the pause in which its handover happens" {
  expect paths(quartet(1, [(100, 120, "S< - -"), (100, 0, "- - S<")]))
    == ["M0 50 H90 C95 50 95 250 100 250 H190"]
}

test "a line changes rows partway through a number that both performers sit out" {
  expect paths(quartet(1, [(100, 0, "- S<"), (120, 0, "- -"), (100, 0, "S< -")]))
    == ["M0 150 H110 C130 150 130 50 150 50 H290"]
}

test "a microphone that's never worn has no line" {
  expect paths(quartet(3, [(100, 0, "S< D<")])) == ["M0 50 H90"]
}

test "a line crosses a skipped number's column during the pause before it" {
  show = quartet(1, [
    (100, 0, "S<"), (100, 120, "S<"), (100, 0, "- S<"), (100, 0, "- - S<"), (9, 0, "S<"),
  ])
  expect paths(skipping(show, [0, 2, 4])) == ["M0 50 H190 C220 50 220 250 250 250 H390"]
}
