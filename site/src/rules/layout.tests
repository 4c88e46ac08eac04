import ./helpers { Few, Recipe, Six, puzzle_of, quartet }
import ./show { Show }

// Puts each need on the next of these microphones, with 0 for none.
pub fn laid_out(puzzle: Puzzle, tracks: [Int]) -> Layout {
  var mics = Map<Cell, Mic>(), effort = 0
  for at, need in puzzle.needs.all {
    mics[need.appearance.cell] = Mic.of(tracks[at]) else continue
  }

  Layout.of(puzzle, mics, [], edit effort)
}

test "a link with no time for its handover is broken, until a trade mends it" {
  // Ana dances until Cy is on, so only Bo can give him a microphone.
  puzzle = puzzle_of(quartet(2, [(100, 0, "S< S<"), (100, 0, "D<"), (100, 0, "- - S<")]))
  var layout = laid_out(puzzle, [1, 2, 1]), effort = 0
  expect layout.broken == [Link { mic: 1, from_need: 0, to_need: 2 }]
  layout.make(puzzle, Trade { one: 1, other: 2, start: 1, end: 3 }, edit effort)
  expect layout.tracks == [1, 2, 2] and layout.broken.is_empty()
  expect layout.steps(puzzle).handovers.map(it => (it.mic, it.during.start)) == [(Mic(2), 100)]
}

test "a microphone that's never taken off, or goes on too soon, is a second one" {
  puzzle = puzzle_of(quartet(2, [(100, 100, "S<"), (100, 0, "S<")]))
  expect laid_out(puzzle, [1, 1]).doubled.is_empty()
  expect laid_out(puzzle, [1, 2]).doubled == [
    Link { mic: 1, from_need: 0, to_need: nobody },
    Link { mic: 2, from_need: nobody, to_need: 1 },
  ]
}

data Shuffle { one: Few?, other: Few, start: Six, length: Six, seat: Six }

test "after any trades, a plot takes all of an unbroken layout's steps, and bears out its score" (
  recipe: Recipe,
  seeds: [Few?; 7],
  shuffles: List<Shuffle>,
) {
  var show = Show { ..recipe.show(), mic_count: 4, dead_mics: [] }
  for edit number in show.numbers {
    for _, edit part in number.parts { part.pin = none }
  }

  puzzle = puzzle_of(show)
  var layout =
    laid_out(puzzle, List.filled_by(puzzle.needs.all.size, at => Int(seeds[at % 7] else 0)))
  var effort = 0
  for it in shuffles {
    if it.one is none { layout.call_up(puzzle, it.seat - 1) }
    end = min(it.start - 1 + it.length, layout.boundary_count - 1)
    layout.make(
      puzzle,
      Trade { one: it.one else bench, other: it.other, start: it.start - 1, end },
      edit effort,
    )
    if not layout.broken.is_empty() { continue }
    (steps, score) = (layout.steps(puzzle), layout.score(puzzle, edit effort))
    plot = planner.follow(puzzle.needs.night, steps)
    expect Steps.of(plot) == steps
    expect plot.uncovered().count(missed => missed.role == :sings) == score.losses.misses.singers
    expect plot.uncovered().size == score.losses.misses.singers + score.losses.misses.speakers
    if layout.doubled.is_empty() {
      expect count_doubles(puzzle, layout.wardrobe(puzzle)) == 0
      for at, need in puzzle.needs.all {
        expect layout.tracks[at] == bench or plot.mic_for(need.appearance) == Mic(layout.tracks[at])
      }
    }
  }
}
