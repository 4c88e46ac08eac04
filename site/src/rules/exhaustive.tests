// Compares the page's plots with the best there are, on shows that are short of time.
import ./helpers { Edit, big_show, quartet, skipping }
import ./production { Production }

const step_limit = 3_000_000

// Whether there's a better plot, which has to be one that the page would accept.
fn is_beaten(plot: Plot, aim: read Map<Cell, Mic>?) -> Bool {
  verdict = try_to_beat(plot, aim, step_limit)
  expect verdict != :undecided
  :beaten(steps) = verdict else return false
  better = planner.follow(plot.night, steps)
  expect Steps.of(better) == steps and shortfall(better, aim) < shortfall(plot, aim)
  true
}

test "the model finds the only order that works, and knows when there's none" {
  (running_time, missed) = each((90, 0), (59, 1))
  show = quartet(2, [
    (120, 0, "S< S<"),
    (Int(running_time), 0, "-"),
    (90, 0, "- - - D<"),
    (120, 0, "- - S< S<"),
  ])
  night = Night.of(show)
  :beaten(steps) = try_to_beat(Plot(night), none, step_limit) else panic("anything beats no plot")
  best = planner.follow(night, steps)
  expect best.uncovered().size == missed and not is_beaten(best, none)
}

// Ten performers share five or six microphones, with one dresser or two.
fn tight_show(seed: Int) -> Production {
  Production.of(big_show(seed, 10, 8, 5 + seed % 2, 1 + seed / 2 % 2, 6))
}

test "no plot covers more, in a hundred shows that are short of time" {
  set_time_limit(120s)
  expect List
    .filled_by(100, seed => seed)
    .filter(seed => is_beaten(tight_show(seed).plot(), none))
    .is_empty()
}

test "no plot changes fewer parts, for any kind of edit to twenty shows" {
  set_time_limit(120s)
  var beaten = List<(Int, Edit)>()
  for seed in 0..20 {
    (first, pick) = (Production.of(big_show(seed, 10, 8, 7, 2, 7)), u8(seed))
    (agreed, aim) = (first.with_plot_agreed(), first.plot().live_mics())
    edits: List<Edit> = [
      :pin(3 * pick, 1 + seed % 4),
      :send_on(pick, pick + 3),
      :set_role(pick, pick / 2, :sings),
      :move_to_end(pick),
      :toggle_mic(1 + seed % 4),
      :toggle_skip(pick),
    ]
    for it in edits {
      after = it.made_to(agreed) else panic("a first pin is accepted, and so are the others")
      if is_beaten(after.plot(), aim) { beaten.push((seed, it)) }
    }

    // A skip stays close with nothing agreed, too.
    skipped = first.revised(skipping(first.show, [seed % 8]))
    if is_beaten(skipped.plot(), aim) { beaten.push((seed, :toggle_skip(pick))) }
  }

  expect beaten.size == 0
}
