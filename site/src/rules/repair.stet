// Improves a plot by trading stretches of the show between microphones. It mends one flaw, then any
// that this has caused, and so on, and keeps the outcome unless it's worse. The planner can only
// change one choice at a time, and this finds the plots that take several. It's still a search, so
// a better plot may exist.
import random { Rng }
import ./layout { At, Layout, Score, bench, nobody }
import ./night { Night }
import ./planner { Steps }
import ./plot { Handover }
import ./puzzle { Goal, Guide, Puzzle }
import ./show { Cell, Mic }
import ./trades { Flaw, Scales, best_trade }

// How much work a repair may do, in rough steps. An edit takes up to three repairs, and has half a
// second for them in an ordinary revue, and two in the largest show. Work is counted and not timed,
// so that an edit brings the same plot on any computer. What each kind of work is charged is only
// an estimate, but changing one moves where a search stops, and so can change a plot.
const effort_per_need = 36_000
const least_effort = 1_000_000
const most_effort = 6_000_000

// A round starts from the guide, from the rival or from the best so far, and the first three are
// one of each. No round may use more than its share of the work, so that a large show still gets to
// all.
const kinds_of_start = 3

// It stops sooner if this many fresh starts in a row find nothing better.
const most_idle_rounds = 40

// How many trades may follow from mending one flaw.
const most_trades = 30

// The flaw that starts a run is pressed this hard, so that the next trade doesn't bring it back.
const first_force = 4

// The dice fall the same way every time, so an edit always brings the same plot.
type Search { puzzle: read Puzzle, dice: Rng = random.new(1), effort: Int }

// A layout in which every handover has a time.
data Found { layout: Layout, score: Score }

// A plot for tonight that has been found already. It's somewhere to start from, and the repair
// doesn't try to stay close to it.
pub data Rival { mics: Map<Cell, Mic>, handovers: List<Handover> }

// The best that it finds, starting both from the guide and from the rival. It's none if it finds no
// plot at all. The page runs this as Wasm, which is three times as fast as JavaScript.
export fn best_steps(
  night: Night,
  goal: Goal,
  guide: Guide,
  rival: Rival,
  kept_pins: Set<Cell>,
) -> Steps? {
  puzzle = Puzzle(night, goal, guide, kept_pins)

  // Covering a voice takes less looking than saving a part does.
  share = if goal == :few_handovers { effort_per_need / 2 } else { effort_per_need }
  limit = (share * puzzle.needs.all.size).clamp(least_effort, most_effort)
  var search = Search { puzzle, effort: limit }, best: Found? = none, idle_rounds = 0, round = 0
  guided = Layout.of(puzzle, guide.mics, guide.handovers, edit search.effort)
  given = Layout.of(puzzle, rival.mics, rival.handovers, edit search.effort)
  while search.effort > 0 and idle_rounds < most_idle_rounds {
    start = if round == 1 {
      copy given
    } else if round % 5 == 2 and best is some(it) {
      copy it.layout
    } else {
      copy guided
    }

    (round, idle_rounds) = (round + 1, idle_rounds + 1)
    reserve = max(0, search.effort - limit / kinds_of_start)
    found = search.improved(start, reserve) else continue
    if best is some(it) and not found.score.beats(it.score, goal) { continue }
    (best, idle_rounds) = (found, 0)
  }

  found = try best
  familiar = found.layout.with_handovers(puzzle, guide.handovers, edit search.effort)
  is_as_good = familiar.broken.is_empty()
    and not found.score.beats(familiar.score(puzzle, edit search.effort), goal)
  if is_as_good { familiar.steps(puzzle) } else { found.layout.steps(puzzle) }
}

// Goes on until nothing has helped for a while, or the effort is down to `reserve`.
fn Search.improved(edit self, take layout: Layout, reserve: Int) -> Found? {
  var scales = Scales(@puzzle, edit @dice)
  while @dice.choice(layout.broken) is some(link) {
    if @effort <= reserve { return none }
    @mend(edit layout, edit scales, :link(link), 1)
  }

  var best = Found { score: layout.score(@puzzle, edit @effort), layout }, idle_tries = 0
  var flaws = flaws_in(@puzzle, best.layout)
  while @effort > reserve and idle_tries < flaws.size {
    idle_tries += 1
    found = @after_mending(best, @dice.choice(flaws) else break) else continue
    if found.score.beats(best.score, @puzzle.goal) { idle_tries = 0 }
    flaws = flaws_in(@puzzle, found.layout)
    best = found
  }

  best
}

// Mends the flaw, and then those that come of that. It's none unless this leads to another layout
// that's at least as good.
fn Search.after_mending(edit self, start: Found, first: Flaw) -> Found? {
  var layout = copy start.layout, scales = Scales(@puzzle, edit @dice)
  @effort -= layout.tracks.size
  @mend(edit layout, edit scales, first, first_force)
  for _ in 0..most_trades {
    if layout.broken.is_empty() and layout.tracks != start.layout.tracks {
      score = layout.score(@puzzle, edit @effort)
      if not start.score.beats(score, @puzzle.goal) { return Found { layout, score } }
    }

    flaw = try @dice.choice(new_flaws(@puzzle, layout, start.layout))
    @mend(edit layout, edit scales, flaw, 1)
  }

  none
}

fn Search.mend(edit self, edit layout: Layout, edit scales: Scales, flaw: Flaw, force: Int) {
  scales.press(@puzzle, flaw, force)
  if flaw is :uncovered(at) { layout.call_up(@puzzle, @puzzle.needs.all[at].seat) }
  trade = best_trade(@puzzle, layout, scales, flaw, edit @dice, edit @effort)
  layout.make(@puzzle, trade, edit @effort)
}

// The flaws that might be mended. The more serious are listed twice, to be picked oftener.
fn flaws_in(puzzle: Puzzle, layout: Layout) -> List<Flaw> {
  var serious = layout.doubled.map(it => Flaw.link(it)), moved = List<Flaw>()
  for at, track in layout.tracks {
    if track == bench {
      if may_be_covered(puzzle, layout, at) { serious.push(:uncovered(At(at))) }
    } else if puzzle.homes[at] is some(home) and home != track {
      moved.push(:moved(At(at)))
    }
  }

  moved + serious + serious
}

// Whether some microphone isn't needed as much in that number, or the guide has one for the need.
fn may_be_covered(puzzle: Puzzle, layout: Layout, at: Size) -> Bool {
  need = puzzle.needs.all[at]
  (puzzle.goal != :few_handovers and puzzle.homes[at] is not none)
    or puzzle.needs.night.mics.any(mic => {
      holder = layout.holder(mic, need.number)
      (need.appearance.pin else mic) == mic
        and (holder == nobody or Int(puzzle.stakes[holder]) < Int(puzzle.stakes[at]))
    })
}

// The worst kind of flaw that the layout has, and didn't have `before`.
fn new_flaws(puzzle: Puzzle, layout: Layout, before: Layout) -> List<Flaw> {
  if not layout.broken.is_empty() { return layout.broken.map(it => Flaw.link(it)) }
  doubled = layout.doubled.filter(
    link => not before.doubled.any(
      it => it.from_need == link.from_need and it.to_need == link.to_need
    )
  )
  var serious = doubled.map(it => Flaw.link(it)), moved = List<Flaw>()
  for at, track in layout.tracks {
    if track == before.tracks[at] { continue }
    if track == bench {
      serious.push(:uncovered(At(at)))
    } else if puzzle.homes[at] is some(home) and home == before.tracks[at] {
      moved.push(:moved(At(at)))
    }
  }

  if serious.is_empty() { moved } else { serious }
}
