import ./closeness { Yardstick }
import ./helpers { Edits, Origin, after_edits }

test "a repair never proposes a step that the plot refuses" (origin: Origin, edits: Edits) {
  set_time_limit(120s)
  later = after_edits(origin.production().with_plot_agreed(), edits)
  night = later.plot().night
  agreed = later.agreed else panic("a plot was agreed")
  guide = Yardstick.for_agreed(agreed.plot(), night, agreed.crew_in(later.show)).guide(night)
  puzzle = Puzzle(night, :as_agreed, guide, Set())
  var search = Search { puzzle, effort: 200_000 }
  start = Layout.of(puzzle, guide.mics, guide.handovers, edit search.effort)
  found = search.improved(start, 0) else return
  steps = found.layout.steps(puzzle)
  expect Steps.of(planner.follow(night, steps)) == steps
}
