import ./helpers {
  Few, Origin, Recipe, Six, ana, bo, cy, di, first_appearance, met_pins, mics_in_use, misses,
  misses_and_handovers, quartet, routes, skipping,
}
import ./night { Span }
import ./plot { Handover }
import ./sample

test "an understudy from outside the cast gets the very same plot" {
  sick = each(0..14)
  before = Production.of(sample.revue())
  var show = copy before.show
  understudy = show.add_performer("Quinn")
  show.send_on(show.cast[sick].id, understudy)
  after = before.revised(show)
  expect after.plot().worn_mics() == before.plot().worn_mics()
  expect after.steps.handovers.map(it => it.during) == before.steps.handovers.map(it => it.during)
}

test "an outsider changes nothing in any plot but the name, and nor does the performer's return" (
  origin: Origin,
  pick: u8,
  is_outsider_removed: Bool,
) {
  before = origin.production()
  eligible = before.show.cast.filter(
    it => it.understudy is none and not before.show.cast.any(other => other.understudy == it.id)
  )
  sick = eligible[pick % eligible.size].id
  var show = copy before.show
  outsider = show.add_performer("Quinn")
  show.send_on(sick, outsider)

  var expected = copy before.steps
  for edit it in expected.presets {
    if it.performer == sick { it.performer = outsider }
  }

  for edit it in expected.handovers {
    if it.giver == sick { it.giver = outsider }
    if it.receiver == sick { it.receiver = outsider }
  }

  covered = before.revised(show)
  expect Steps.of(covered.plot()) == expected
  expect covered.plot().worn_mics() == before.plot().worn_mics()

  if is_outsider_removed { show.remove_performer(outsider) } else { show.bring_back(sick) }
  expect covered.revised(show).plot() == before.plot()
}

// Calls `rename` on every name and title in the show.
fn each_name(edit show: Show, rename: fn(edit Text)) {
  rename(edit show.title)
  for edit it in show.cast { rename(edit it.name) }
  for edit it in show.numbers { rename(edit it.title) }
  for edit it in show.dressers { rename(edit it.name) }
}

test "new names change nothing in a plot but the names" (origin: Origin, spared: List<u8>) {
  before = origin.production()
  var show = copy before.show, count = 0
  each_name(edit show, name => {
    if not spared.any(it => it == count) { name = "Name {count}" }
    count += 1
  })

  var expected = copy before.steps
  for edit it in expected.handovers { it.dresser.name = show.dresser(it.dresser.id)?.name else "" }
  after = before.revised(show).plot()
  expect Steps.of(after) == expected
  expect after.worn_mics() == before.plot().worn_mics()
}

data Extension { place: u8, is_pause: Bool, seconds: u8 }
type Extensions = List<Extension> where it.size <= 4

test "more time gives a better plot, or the same one" (origin: Origin, extensions: Extensions) {
  var production = origin.production()
  if production.show.numbers.is_empty() { return }
  for extension in extensions {
    var show = copy production.show
    edit number = show.numbers[extension.place % show.numbers.size]
    if extension.is_pause {
      number.pause += extension.seconds
    } else {
      number.running_time += extension.seconds
    }

    before = production.plot()
    production = production.revised(show)
    after = production.plot()
    if misses_and_handovers(after) < misses_and_handovers(before) { continue }
    expect misses_and_handovers(after) == misses_and_handovers(before)
    expect after.worn_mics() == before.worn_mics()
    expect Steps.of(after).presets == Steps.of(before).presets and routes(after) == routes(before)
  }
}

test "an edit that costs nothing leaves everyone on the microphone that they had" {
  before = Production.of(sample.revue())
  var show = copy before.show
  show.numbers[3].running_time += 5
  expect before.revised(show).plot().worn_mics() == before.plot().worn_mics()
}

test "adding the bows to a hard revue moves nobody to another microphone" {
  before = Origin.revue(2).production()
  var show = copy before.show
  show.add_number("Bows", 100)
  expect before.revised(show).plot().worn_mics() == before.plot().worn_mics()
}

test "microphones stay where they were after a pin is taken off" {
  before = Production.of(quartet(2, [(100, 0, "S<2 S<")]))
  after = before.revised(quartet(2, [(100, 0, "S< S<")])).plot()
  expect after.night.appearances.map(it => after.mic_for(it)) == [some(2), some(1)]
}

test "an edit keeps a plot that's better than any the search would find" {
  // Ana and Bo are never off together, so the microphone can only get across by way of Cy.
  show = quartet(1, [(100, 0, "S< - D<"), (60, 0, "- D<"), (60, 0, "D<"), (100, 0, "- S<")])
  var relayed = Production.of(show)
  expect relayed.plot().uncovered().size == 1
  relayed.steps.presets = [planner.Preset { mic: 1, performer: ana }]
  for (giver, receiver, start) in [(ana, cy, 100), (cy, bo, 160)] {
    during = Span { start, end: start + 60 }
    relayed.steps.handovers.push(Handover {
      mic: 1,
      giver,
      receiver,
      from: :left,
      to: :left,
      during,
      dresser: show.dressers[0],
    })
  }

  expect relayed.revised(Show { ..show, crossing_time: 99 }).plot().uncovered().is_empty()
}

test "a handover is dropped when its receiver has nothing left to sing or say" {
  before = Origin.revue(10).production()
  last = before.steps.handovers.last() else panic("this revue has handovers")
  var show = copy before.show
  for it in before.plot().night.appearances {
    if it.performer == last.receiver and it.on.start >= last.during.end {
      show.set_role(it.cell, :dances)
    }
  }

  expect not before.revised(show).steps.handovers.has(last)
}

test "after any part is silenced, each handover's microphone is still used afterward" (
  origin: Origin,
  pick: u8,
) {
  before = origin.production()
  voices = before.plot().night.appearances.filter(it => it.role != :dances)
  if voices.is_empty() { return }
  first = voices[pick % voices.size]
  var show = copy before.show
  for it in voices {
    if it.performer == first.performer and it.on.start >= first.on.start {
      show.set_role(it.cell, :dances)
    }
  }

  // An understudy may have a second voice to fall back on, and then nothing is planned.
  plot = before.revised(show).plot()
  if plot.night == before.plot().night { return }
  for handover in plot.handovers {
    expect plot.night.appearances.any(it => {
      it.on.start >= handover.during.end and it.needs_mic() and plot.mic_for(it) == handover.mic
    })
  }
}

test "a handover that no longer fits is dropped" {
  before = Production.of(quartet(1, [(100, 60, "S< -"), (100, 0, "- S<")]))
  after = before.revised(Show { ..before.show, fitting_time: 61 })
  expect Tally.of(before.plot()).handovers == 1
  expect Tally.of(after.plot())
    == Tally { misses: Misses { pins: 0, singers: 1, speakers: 0 }, handovers: 0 }
}

test "pinning the microphone that someone has changes nothing else" (recipe: Recipe) {
  production = Production.of(recipe.show())
  plot = production.plot()
  for appearance in plot.night.appearances {
    mic = plot.mic_for(appearance) else continue
    expect production.pinned([appearance], mic)?.steps == production.steps
  }
}

test "a new pin may take a microphone from a singer, but not from another pin" {
  free = Production.of(quartet(1, [(100, 0, "S< -"), (100, 0, "- S<")]))
  after = free.pinned([first_appearance(free, bo)], 1) else panic("nothing else is pinned")
  expect after.plot().uncovered().map(it => it.performer) == [ana]
  expect after.pinned([first_appearance(after, ana)], 1) is none

  together = Production.of(quartet(2, [(100, 0, "T<1 S<")]))
  expect together.pinned([first_appearance(together, bo)], 1) is none
}

test "a pin that's met doesn't lose its microphone to one that isn't" {
  // There's no time for a handover, so mic 1 can meet only one of the two pins.
  before =
    Production.of(quartet(1, [(100, 0, "T<1"), (100, 0, "- S<1"), (100, 0, "S<"), (100, 0, "S<")]))
  expect before.plot().uncovered().map(it => it.performer) == [bo]

  var show = copy before.show
  show.set_mic_count(2)
  expect before.revised(show).plot().uncovered().map(it => it.performer) == [bo]
}

test "a pin that's met stays met when its performer covers another part in the number" {
  // Ana has mic 1, and there's no time to get it to Bo.
  before =
    Production.of(quartet(2, [(100, 0, "S<1 - S<"), (100, 0, "- S<1"), (100, 0, "- - - S<")]))
  expect before.plot().uncovered().map(it => it.performer) == [bo]

  var show = copy before.show
  show.send_on(cy, ana)
  expect before.revised(show).plot().uncovered().map(it => it.performer) == [bo]
}

test "an edit that leaves room for only one of two pins favors the singer" {
  before = Production.of(quartet(1, [(100, 60, "T<1"), (100, 0, "- S<1")]))
  var show = copy before.show
  show.numbers[0].pause = 59
  expect before.revised(show).plot().uncovered().map(it => it.performer) == [ana]
}

test "the last of three who are pinned to one microphone keeps it when the times all move" {
  // Only Cy is off with Di for long enough, until everyone is for the longer pause.
  before =
    Production.of(quartet(1, [(100, 0, "D< D< - S<1"), (60, 0, "D< D<"), (100, 0, "S<1 S<1 S<1")]))
  expect before.plot().uncovered().map(it => it.performer) == [ana, bo]

  var show = copy before.show
  show.numbers[0].pause = 60
  Harmless.overture.apply(edit show)
  expect before.revised(show).plot().uncovered().map(it => it.performer) == [ana, bo]
}

test "a new opening number costs no pin whose handovers only fit in one order" {
  // Ana dances in the second number, so Lou has to take hers first.
  planned = Production.of(quartet(2, [(100, 60, "S<1 S<2"), (60, 0, "D<"), (100, 0, "- - S< S<1")]))
  before = planned.pinned([first_appearance(planned, cy)], 2) else panic("Cy has mic 2")
  expect before.plot().uncovered().is_empty()

  var show = copy before.show
  Harmless.overture.apply(edit show)
  expect before.revised(show).plot().uncovered().is_empty()
}

// None of these takes away anything that a pin relies on.
type Harmless = add_mic | add_dresser | quicker_fitting | overture | encore | longer_pause

fn Harmless.apply(self, edit show: Show) {
  match self {
    :add_mic => show.set_mic_count(show.mic_count + 1)
    :add_dresser => show.hire_dresser(:right)
    :quicker_fitting => show.fitting_time -= 1
    :overture => {
      show.add_number("Overture", 100)
      show.numbers.insert(0, show.numbers.remove(show.numbers.size - 1))
    }
    :encore => {
      number = show.add_number("Encore", 100)
      for performer in 1..=3 { show.set_role(Cell { number, performer }, :sings) }
    }
    :longer_pause => for edit it in show.numbers { it.pause += 3 }
  }
}

test "a harmless edit takes no pinned microphone away" (recipe: Recipe, harmless: Harmless) {
  before = Production.of(recipe.show())
  var show = copy before.show
  harmless.apply(edit show)
  met = met_pins(before.revised(show).plot())
  expect met_pins(before.plot()).all(cell => met.has(cell))
}

// Each of these changes the times or the cast, and leaves every handover possible.
type Shift = add_overture | cut_overture | add_bows | send_on_swing(sick: Six)

test "an edit that leaves every handover possible gives a better plot, or the same one" (
  origin: Origin,
  pin_every: Few,
  shifts: [Shift; 3],
) {
  var production = origin.production()
  plot = production.plot()
  for at, it in plot.night.appearances {
    if at % pin_every == 0 and it.needs_mic() and plot.mic_for(it) is some(mic) {
      set_pin(edit production.show, it, mic)
    }
  }

  for shift in shifts {
    var show = copy production.show
    match shift {
      :add_overture => Harmless.overture.apply(edit show)
      :add_bows => { show.add_number("Bows", 100) }
      :cut_overture => {
        // The plot mustn't have come to rely on the overture.
        night = Night.of(show)
        if show.numbers.first()?.title != "Overture" { continue }
        if production.steps.handovers.any(it => it.errand(night).start < 100) { continue }
        _ = show.numbers.remove(0)
      }
      :send_on_swing(sick) => {
        swing = production.show.add_performer("Swing")
        show = copy production.show
        if not show.is_fit(sick) or show.cast.any(it => it.understudy == sick) { continue }
        show.send_on(sick, swing)
      }
    }

    before = production.plot()
    production = production.revised(show)
    after = production.plot()
    met = met_pins(after)
    expect met_pins(before).all(cell => met.has(cell))
    expect misses_and_handovers(after) <= misses_and_handovers(before)
    if misses_and_handovers(after) == misses_and_handovers(before) {
      expect mics_in_use(after) == mics_in_use(before)
    }
  }
}

// Whether whoever plays the owner's part in the first number is on mic 1.
fn opens_on_mic_1(production: Production, owner: Id) -> Bool {
  (show, plot) = (production.show, production.plot())
  player = show.performer(owner)?.understudy else owner
  plot.night.appearance(show.numbers[0].id, player) is some(it) and plot.mic_for(it) == 1
}

test "a met pin follows its part through any understudy and any return" {
  // Di's pin would cover more singing than Ana's, but there's no time for a handover.
  opening = "{each("S", "T", "D")}<1 {each("S<", "T<", "D<", "-")} {each("S<", "T<", "D<", "-")}"
  var show = quartet(3, [(100, 0, opening), (100, 0, "- - - S<")])
  var production = Production.of(show)
  show.numbers[1].parts[di].pin = 1
  production = production.revised(show)
  expect opens_on_mic_1(production, ana)

  (sick, understudy, third) = (each(ana, bo, cy), each(ana, bo, cy), each(ana, bo, cy))
  for (out, on) in [(sick, understudy), (understudy, third)] {
    show.send_on(out, on)
    production = production.revised(show)
    expect opens_on_mic_1(production, ana)
  }

  for back in [sick, understudy] {
    show.bring_back(back)
    production = production.revised(show)
    expect opens_on_mic_1(production, ana)
  }
}

test "unpinning an understudy clears the pin that's in force" {
  var show = quartet(2, [(100, 0, "S< D<2")])
  show.send_on(ana, bo)
  set_pin(edit show, Night.of(show).appearances[0], none)
  expect Night.of(show).appearances[0].pin is none
}

test "an understudy for two pinned parts has the first pin, and that's the one that's changed" {
  var show = quartet(3, [(100, 0, "D<1 S<2 D<")])
  show.send_on(ana, cy)
  show.send_on(bo, cy)
  before = Production.of(show)
  expect first_appearance(before, cy).pin == 1
  after = before.pinned([first_appearance(before, cy)], 3) else panic("mic 3 is free")
  expect [ana, bo, cy].map(id => after.show.numbers[0].parts[id].pin) == [some(3), some(2), none]
}

test "a pin that can't be met doesn't stand in the way of a new one" {
  before = Production.of(quartet(2, [(100, 0, "- D<1"), (100, 0, "T<1 T<1")]))
  after = before.pinned([first_appearance(before, bo)], 2) else panic("mic 2 is free")
  expect after.plot().uncovered().map(it => it.performer) == [ana]
}

// The claims on `pinned` would all hold if it refused everything. Once there are other pins, the
// search may miss a way to meet them all, so only the first is sure to be accepted.
test "a show's first pin is always accepted" (recipe: Recipe, pick: u8, mic: Few) {
  var show = Show { ..recipe.show(), mic_count: 4, dead_mics: [] }
  for edit number in show.numbers {
    for _, edit part in number.parts { part.pin = none }
  }

  before = Production.of(show)
  appearances = before.plot().night.appearances
  if appearances.is_empty() { return }
  expect before.pinned([appearances[pick % appearances.size]], mic) is not none
}
