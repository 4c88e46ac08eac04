// The plot after an edit, with nothing agreed.
import ./helpers {
  Few, Origin, Six, add_overture, ana, bo, cy, met_pins, mics_in_use, misses_and_handovers, quartet,
  routes,
}
import ./night { Night, Span }
import ./planner { Steps }
import ./plot { Handover }
import ./production { Production }
import ./ranking { Misses, Tally }
import ./row { set_pin }
import ./sample
import ./show { Show }

test "an understudy from outside the cast gets the very same plot" {
  sick = each(0..14)
  before = Production.of(sample.revue())
  var show = copy before.show
  understudy = show.add_performer("Quinn")
  show.send_on(show.cast[sick].id, understudy)
  after = before.revised(show)
  expect after.plot().worn_mics() == before.plot().worn_mics()
  expect after.steps.handovers.map(it => it.during) == before.steps.handovers.map(it => it.during)
}

test "an outsider changes nothing in any plot but the name, and nor does the performer's return" (
  origin: Origin,
  pick: u8,
  is_outsider_removed: Bool,
) {
  before = origin.production()
  eligible = before.show.cast.filter(
    it => it.understudy is none and not before.show.cast.any(other => other.understudy == it.id)
  )
  sick = eligible[pick % eligible.size].id
  var show = copy before.show
  outsider = show.add_performer("Quinn")
  show.send_on(sick, outsider)

  var expected = copy before.steps
  for edit it in expected.presets {
    if it.performer == sick { it.performer = outsider }
  }

  for edit it in expected.handovers {
    if it.giver == sick { it.giver = outsider }
    if it.receiver == sick { it.receiver = outsider }
  }

  covered = before.revised(show)
  expect Steps.of(covered.plot()) == expected
  expect covered.plot().worn_mics() == before.plot().worn_mics()

  if is_outsider_removed { show.remove_performer(outsider) } else { show.bring_back(sick) }
  expect covered.revised(show).plot() == before.plot()
}

// Calls `rename` on every name and title in the show.
fn each_name(edit show: Show, rename: fn(edit Text)) {
  rename(edit show.title)
  for edit it in show.cast { rename(edit it.name) }
  for edit it in show.numbers { rename(edit it.title) }
  for edit it in show.dressers { rename(edit it.name) }
}

test "new names change nothing in a plot but the names" (origin: Origin, spared: List<u8>) {
  before = origin.production()
  var show = copy before.show, count = 0
  each_name(edit show, name => {
    if not spared.any(it => it == count) { name = "Name {count}" }
    count += 1
  })

  var expected = copy before.steps
  for edit it in expected.handovers { it.dresser.name = show.dresser(it.dresser.id)?.name else "" }
  after = before.revised(show).plot()
  expect Steps.of(after) == expected
  expect after.worn_mics() == before.plot().worn_mics()
}

data Extension { place: u8, is_pause: Bool, seconds: u8 }
type Extensions = List<Extension> where it.size <= 4

test "more time gives a better plot, or the same one" (origin: Origin, extensions: Extensions) {
  var production = origin.production()
  if production.show.numbers.is_empty() { return }
  for extension in extensions {
    var show = copy production.show
    edit number = show.numbers[extension.place % show.numbers.size]
    if extension.is_pause {
      number.pause += extension.seconds
    } else {
      number.running_time += extension.seconds
    }

    before = production.plot()
    production = production.revised(show)
    after = production.plot()
    if misses_and_handovers(after) < misses_and_handovers(before) { continue }
    expect misses_and_handovers(after) == misses_and_handovers(before)
    expect after.worn_mics() == before.worn_mics()
    expect Steps.of(after).presets == Steps.of(before).presets and routes(after) == routes(before)
  }
}

test "an edit that costs nothing leaves everyone on the microphone that they had" {
  before = Production.of(sample.revue())
  var show = copy before.show
  show.numbers[3].running_time += 5
  expect before.revised(show).plot().worn_mics() == before.plot().worn_mics()
}

test "adding the bows to a hard revue moves nobody to another microphone" {
  before = Origin.revue(2).production()
  var show = copy before.show
  show.add_number("Bows", 100)
  expect before.revised(show).plot().worn_mics() == before.plot().worn_mics()
}

test "microphones stay where they were after a pin is taken off" {
  before = Production.of(quartet(2, [(100, 0, "S<2 S<")]))
  after = before.revised(quartet(2, [(100, 0, "S< S<")])).plot()
  expect after.night.appearances.map(it => after.mic_for(it)) == [some(2), some(1)]
}

test "an edit keeps a plot that's better than any the search would find" {
  // Ana and Bo are never off together, so the microphone can only get across by way of Cy.
  show = quartet(1, [(100, 0, "S< - D<"), (60, 0, "- D<"), (60, 0, "D<"), (100, 0, "- S<")])
  var relayed = Production.of(show)
  expect relayed.plot().uncovered().size == 1
  relayed.steps.presets = [planner.Preset { mic: 1, performer: ana }]
  for (giver, receiver, start) in [(ana, cy, 100), (cy, bo, 160)] {
    during = Span { start, end: start + 60 }
    relayed.steps.handovers.push(Handover {
      mic: 1,
      giver,
      receiver,
      from: :left,
      to: :left,
      during,
      dresser: show.dressers[0],
    })
  }

  expect relayed.revised(Show { ..show, crossing_time: 99 }).plot().uncovered().is_empty()
}

test "a handover is dropped when its receiver has nothing left to sing or say" {
  before = Origin.revue(10).production()
  last = before.steps.handovers.last() else panic("this revue has handovers")
  var show = copy before.show
  for it in before.plot().night.appearances {
    if it.performer == last.receiver and it.on.start >= last.during.end {
      show.set_role(it.cell, :dances)
    }
  }

  expect not before.revised(show).steps.handovers.has(last)
}

test "after any part is silenced, each handover's microphone is still used afterward" (
  origin: Origin,
  pick: u8,
) {
  before = origin.production()
  voices = before.plot().night.appearances.filter(it => it.role != :dances)
  if voices.is_empty() { return }
  first = voices[pick % voices.size]
  var show = copy before.show
  for it in voices {
    if it.performer == first.performer and it.on.start >= first.on.start {
      show.set_role(it.cell, :dances)
    }
  }

  // An understudy may have a second voice to fall back on, and then nothing is planned.
  plot = before.revised(show).plot()
  if plot.night == before.plot().night { return }
  for handover in plot.handovers {
    expect plot.night.appearances.any(it => {
      it.on.start >= handover.during.end and it.needs_mic() and plot.mic_for(it) == handover.mic
    })
  }
}

test "a handover that no longer fits is dropped" {
  before = Production.of(quartet(1, [(100, 60, "S< -"), (100, 0, "- S<")]))
  after = before.revised(Show { ..before.show, fitting_time: 61 })
  expect Tally.of(before.plot()).handovers == 1
  expect Tally.of(after.plot())
    == Tally { misses: Misses { pins: 0, singers: 1, speakers: 0 }, handovers: 0 }
}

// Each of these changes the times or the cast, and leaves every handover possible.
type Shift = add_overture | cut_overture | add_bows | send_on_swing(sick: Six)

test "an edit that leaves every handover possible gives a better plot, or the same one" (
  origin: Origin,
  pin_every: Few,
  shifts: [Shift; 3],
) {
  var production = origin.production()
  plot = production.plot()
  for at, it in plot.night.appearances {
    if at % pin_every == 0 and it.needs_mic() and plot.mic_for(it) is some(mic) {
      set_pin(edit production.show, it, mic)
    }
  }

  for shift in shifts {
    var show = copy production.show
    match shift {
      :add_overture => add_overture(edit show)
      :add_bows => { show.add_number("Bows", 100) }
      :cut_overture => {
        // The plot mustn't have come to rely on the overture.
        night = Night.of(show)
        if show.numbers.first()?.title != "Overture" { continue }
        if production.steps.handovers.any(it => it.errand(night).start < 100) { continue }
        _ = show.numbers.remove(0)
      }
      :send_on_swing(sick) => {
        swing = production.show.add_performer("Swing")
        show = copy production.show
        if not show.is_fit(sick) or show.cast.any(it => it.understudy == sick) { continue }
        show.send_on(sick, swing)
      }
    }

    before = production.plot()
    production = production.revised(show)
    after = production.plot()
    met = met_pins(after)
    expect met_pins(before).all(cell => met.has(cell))
    expect misses_and_handovers(after) <= misses_and_handovers(before)
    if misses_and_handovers(after) == misses_and_handovers(before) {
      expect mics_in_use(after) == mics_in_use(before)
    }
  }
}
