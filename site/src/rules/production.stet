// A show together with the plot that was made for it. This is what's saved, so the plot that the
// crew has learned is the one that comes back after a reload or an Undo.
import json { Json }
import ./agreement { Agreement, is_same_plot }
import ./closeness { Yardstick }
import ./night { Appearance, Night }
import ./planner { Steps }
import ./plot { Plot }
import ./ranking { Losses, Misses, Tally, count_lost, has_lost_pin, parts_moved, was_met }
import ./retiming
import ./show { Cell, Id, Mic, Number, Show }

part keeping_close
part mending
part older
part pinning
part promises
part reading
part revising
part skipping
part proofs/production

pub data Production {
  show: Show,
  steps: Steps,
  agreed: Agreement? = none,
  // Its times leave out skipped numbers' intervals, which `read` then puts right.
  lacks_intervals: Bool = false,
}

pub Production is Json {
  is_saved = true
  version = 2
  fn upgrade(take old: ProductionV1) -> Production {
    Production { show: old.show, steps: old.steps, agreed: old.agreed, lacks_intervals: true }
  }
}

pub fn Production.of(show: Show) -> Production {
  night = Night.of(show)
  planned = planner.follow(night, planner.plan(night))
  Production { show, steps: Steps.of(covering_more(Plot(night), planned)) }
}

pub fn Production.plot(self) -> Plot {
  claim result.night == Night.of(@show)

  planner.follow(Night.of(@show), @steps)
}

// Keeps the show and its plot as they stand, in place of any that were agreed before.
pub fn Production.with_plot_agreed(self) -> Production {
  claim identical(result.show, @show)
    and result.agreed is some(it)
    and identical(it.show, @show)
    and identical(it.steps, result.steps)
  claim if result.plot() returns plot { plot == @plot() }

  steps = Steps.of(@plot())
  Production { show: @show, steps, agreed: Agreement { show: @show, steps } }
}

// Forgets the agreed plot, and plans the show again.
pub fn Production.with_nothing_agreed(self) -> Production {
  before = @plot()
  Production { show: @show, steps: Steps.of(replanned(before, before.night, @steps)), agreed: none }
}

pub spec fn Production.comes_back_with(self, show: Show) -> Bool {
  @agreed is some(it) and it.is_met_by(show)
}

// Whether it has the same agreed show and plot as `before`, and has that plot if it has that show.
pub spec fn Production.keeps_agreement_of(self, before: Production) -> Bool {
  was = before.agreed else return @agreed is none
  @agreed is some(it)
    and identical(it.show, was.show)
    and identical(it.steps, was.steps)
    and if was.show.has_sound_ids()
        and was.is_met_by(@show)
        and was.plot() returns agreed
        and @plot() returns tonight {
          is_same_plot(agreed, tonight)
        }
}

// The agreed plot, if this show is as it was agreed.
fn Production.back_to_agreed(self, show: Show) -> Production? {
  claim (result is not none) == @comes_back_with(show)
  claim if result is some(back) { identical(back.show, show) and back.keeps_agreement_of(self) }

  steps = try (try @agreed).steps_for(show)
  @with_steps(show, steps)
}

fn Production.with_steps(self, show: Show, steps: Steps) -> Production {
  Production { show, steps, agreed: @agreed.map(it => it.noting_crew(show)) }
}
