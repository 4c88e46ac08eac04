// What was saved while skipping a number still dropped its interval.
part of production

data ProductionV1 { show: Show, steps: Steps, agreed: Agreement? = none }
pub ProductionV1 is Json

// Both plots with their later cues put off, so that each stays with its number. It's none if they
// can't be read.
fn Production.with_intervals_restored(self) -> Production? {
  if not @lacks_intervals { return self }
  var agreed = copy @agreed
  if edit agreed is some(it) { it.steps = try after_intervals(it.show, it.steps) }
  Production { show: @show, steps: try after_intervals(@show, @steps), agreed }
}

fn after_intervals(show: Show, take steps: Steps) -> Steps? {
  if not is_readable(show, steps) { return none }
  was = Night.of(Show { ..show, numbers: show.numbers.filter(it => not it.is_skipped) }).numbers
  now = Night.of(show).numbers
  for edit it in steps.handovers {
    turn = was.find_last_where(on => on.start <= it.during.start) else continue
    delay = now[turn].start - was[turn].start
    it.during.start += delay
    it.during.end += delay
  }

  steps
}
