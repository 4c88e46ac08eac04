import random
import ./helpers { puzzle_of, quartet }
import ./layout { laid_out }
import ./show { Show }

// The tracks after the best trade for this flaw, once that has been pressed hard.
fn mended(show: Show, tracks: [Int], flaw: Flaw) -> List<Track> {
  puzzle = puzzle_of(show)
  var layout = laid_out(puzzle, tracks), dice = random.new(1), effort = 0
  var scales = Scales(puzzle, edit dice)
  scales.press(puzzle, flaw, 10)
  if flaw is :uncovered(at) { layout.call_up(puzzle, puzzle.needs.all[at].seat) }
  layout.make(puzzle, best_trade(puzzle, layout, scales, flaw, edit dice, edit effort), edit effort)
  layout.tracks
}

test "a need comes off the bench with its performer's next, onto a microphone that can get there" {
  show = quartet(2, [(100, 0, "S< S<"), (100, 0, "D<"), (100, 0, "- - S<"), (100, 0, "- - S<")])
  expect mended(show, [1, 2, 0, 0], :uncovered(2)) == [1, 2, 2, 2]
}

test "no trade puts a pinned part on another microphone" {
  show = quartet(2, [(100, 0, "S<1"), (100, 0, "- S<1")])
  tracks = mended(show, [1, 1], :link(Link { mic: 1, from_need: 0, to_need: 1 }))
  expect tracks == [1, 0] or tracks == [0, 1]
}
