// Counts the single edits to the sample for which an exhaustive search finds a better plot than the
// page's. README.md quotes it. It takes some minutes: stet build slow/survey.stet && tmp/survey
import parallel
import ../site/src/rules/exhaustive { shortfall, try_to_beat }
import ../site/src/rules/planner
import ../site/src/rules/plot { Plot }
import ../site/src/rules/production { Production }
import ../site/src/rules/sample
import ../site/src/rules/show { Cell, Mic, Role, Show, Wing }

const step_limit = 30_000_000

type Kind = understudy | pin | role | exit | times | skip | dead_mic | move

// An edit is a changed show, or else a pin on the appearance at this position.
type Change = show(Show) | pin(Size, Mic)

fn changes_of(kind: Kind, first: Production) -> List<Change> {
  base = first.show
  cells =
    base.numbers.flat_map(it => base.cast.map(owner => Cell { number: it.id, performer: owner.id }))
  var all = List<Change>()
  match kind {
    :understudy => for sick in base.cast {
      for other in base.cast {
        all.push(edited(base, show => show.send_on(sick.id, other.id)))
      }
    }
    :pin => for at, it in first.plot().night.appearances {
      if it.needs_mic() {
        all.extend(base.working_mics().map(mic => Change.pin(at, mic)))
      }
    }
    :role => for cell in cells {
      for role in Role.all.map(it => some(it)) + [none] {
        all.push(edited(base, show => show.set_role(cell, role)))
      }
    }
    :exit => for cell in cells {
      for wing in Wing.all { all.push(edited(base, show => show.set_exit(cell, wing))) }
    }
    :times => for seconds in 10..=150 by 10 {
      all.push(:show(Show { ..base, fitting_time: seconds }))
      all.push(:show(Show { ..base, crossing_time: seconds }))
    }
    :skip => for it in base.numbers {
      all.push(edited(base, show => show.set_skipped(it.id, true)))
    }
    :dead_mic => for mic in base.working_mics() {
      all.push(edited(base, show => show.set_working(mic, false)))
    }
    :move => for from in 0..base.numbers.size {
      for to in 0..base.numbers.size {
        if to != from - 1 {
          all.push(edited(base, show => show.numbers.insert(to, show.numbers.remove(from))))
        }
      }
    }
  }

  unchanged = Change.show(base)
  all.filter(it => it != unchanged)
}

fn edited(base: Show, make_change: fn(edit Show)) -> Change {
  var show = copy base
  make_change(edit show)
  :show(show)
}

// `undecided` means that the search found nothing better, but didn't finish.
type Outcome = refused | best | undecided | covers_less | changes_more(Int)

fn outcome_of(before: Production, change: Change, stays_close: Bool) -> Outcome {
  after = match change {
    :show(show) => before.revised(show)
    :pin(at, mic) => before.pinned([before.plot().night.appearances[at]], mic) else return :refused
  }

  plot = after.plot()
  coverage = try_to_beat(plot, none, step_limit)
  if coverage is :beaten(_) { return :covers_less }
  if stays_close {
    aim = before.plot().live_mics()
    match try_to_beat(plot, aim, step_limit) {
      :beaten(steps) => {
        (ours, theirs) = (shortfall(plot, aim), shortfall(planner.follow(plot.night, steps), aim))
        if (exhaustive.Shortfall { ..theirs, changes: ours.changes }) < ours { return :covers_less }
        return :changes_more(ours.changes - theirs.changes)
      }
      :undecided => return :undecided
      :unbeaten => {}
    }
  }

  if coverage == :undecided { :undecided } else { :best }
}

fn main() {
  first = Production.of(sample.revue())
  for before in [first.with_plot_agreed(), first] {
    Console.print(
      if before.agreed is none { "With nothing agreed" } else { "With the plot agreed" }
    )
    for kind in Kind.all {
      stays_close = before.agreed is not none or kind == :skip
      outcomes = parallel.map(changes_of(kind, first), it => outcome_of(before, it, stays_close))
      excesses = outcomes.filter_map(it => if it is :changes_more(count) { count } else { none })
      Console.print(
        "  {kind.name}: {outcomes.count(it => it != :refused)} edits, "
          + "{outcomes.count(it => it == :covers_less)} cover less, "
          + "{excesses.size} change more (by up to {excesses.max() else 0}), "
          + "{outcomes.count(it => it == :undecided)} undecided"
      )
    }
  }
}
