// New pins, and keeping the pins that are met through later edits.
import ./helpers { Few, Recipe, add_overture, ana, bo, cy, di, first_appearance, met_pins, quartet }
import ./night { Night }
import ./production { Production }
import ./row { set_pin }
import ./show { Cell, Id, Show }

test "pinning the microphone that someone has changes nothing else" (recipe: Recipe) {
  production = Production.of(recipe.show())
  plot = production.plot()
  for appearance in plot.night.appearances {
    mic = plot.mic_for(appearance) else continue
    expect production.pinned([appearance], mic)?.steps == production.steps
  }
}

test "a new pin may take a microphone from a singer, but not from another pin" {
  free = Production.of(quartet(1, [(100, 0, "S< -"), (100, 0, "- S<")]))
  after = free.pinned([first_appearance(free, bo)], 1) else panic("nothing else is pinned")
  expect after.plot().uncovered().map(it => it.performer) == [ana]
  expect after.pinned([first_appearance(after, ana)], 1) is none

  together = Production.of(quartet(2, [(100, 0, "T<1 S<")]))
  expect together.pinned([first_appearance(together, bo)], 1) is none
}

test "an understudy for two pinned parts has the first pin, and that's the one that's changed" {
  var show = quartet(3, [(100, 0, "D<1 S<2 D<")])
  show.send_on(ana, cy)
  show.send_on(bo, cy)
  before = Production.of(show)
  expect first_appearance(before, cy).pin == 1
  after = before.pinned([first_appearance(before, cy)], 3) else panic("mic 3 is free")
  expect [ana, bo, cy].map(id => after.show.numbers[0].parts[id].pin) == [some(3), some(2), none]
}

test "a pin that can't be met doesn't stand in the way of a new one" {
  before = Production.of(quartet(2, [(100, 0, "- D<1"), (100, 0, "T<1 T<1")]))
  after = before.pinned([first_appearance(before, bo)], 2) else panic("mic 2 is free")
  expect after.plot().uncovered().map(it => it.performer) == [ana]
}

// The claims on `pinned` would all hold if it refused everything. Once there are other pins, the
// search may miss a way to meet them all, so only the first is sure to be accepted.
test "a show's first pin is always accepted" (recipe: Recipe, pick: u8, mic: Few) {
  var show = Show { ..recipe.show(), mic_count: 4, dead_mics: [] }
  for edit number in show.numbers {
    for _, edit part in number.parts { part.pin = none }
  }

  before = Production.of(show)
  appearances = before.plot().night.appearances
  if appearances.is_empty() { return }
  expect before.pinned([appearances[pick % appearances.size]], mic) is not none
}

test "unpinning an understudy clears the pin that's in force" {
  var show = quartet(2, [(100, 0, "S< D<2")])
  show.send_on(ana, bo)
  set_pin(edit show, Night.of(show).appearances[0], none)
  expect Night.of(show).appearances[0].pin is none
}

test "a pin that's met doesn't lose its microphone to one that isn't" {
  // There's no time for a handover, so mic 1 can meet only one of the two pins.
  before =
    Production.of(quartet(1, [(100, 0, "T<1"), (100, 0, "- S<1"), (100, 0, "S<"), (100, 0, "S<")]))
  expect before.plot().uncovered().map(it => it.performer) == [bo]

  var show = copy before.show
  show.set_mic_count(2)
  expect before.revised(show).plot().uncovered().map(it => it.performer) == [bo]
}

test "a pin that's met stays met when its performer covers another part in the number" {
  // Ana has mic 1, and there's no time to get it to Bo.
  before =
    Production.of(quartet(2, [(100, 0, "S<1 - S<"), (100, 0, "- S<1"), (100, 0, "- - - S<")]))
  expect before.plot().uncovered().map(it => it.performer) == [bo]

  var show = copy before.show
  show.send_on(cy, ana)
  expect before.revised(show).plot().uncovered().map(it => it.performer) == [bo]
}

test "an edit that leaves room for only one of two pins favors the singer" {
  before = Production.of(quartet(1, [(100, 60, "T<1"), (100, 0, "- S<1")]))
  var show = copy before.show
  show.numbers[0].pause = 59
  expect before.revised(show).plot().uncovered().map(it => it.performer) == [ana]
}

test "the last of three who are pinned to one microphone keeps it when the times all move" {
  // Only Cy is off with Di for long enough, until everyone is for the longer pause.
  before =
    Production.of(quartet(1, [(100, 0, "D< D< - S<1"), (60, 0, "D< D<"), (100, 0, "S<1 S<1 S<1")]))
  expect before.plot().uncovered().map(it => it.performer) == [ana, bo]

  var show = copy before.show
  show.numbers[0].pause = 60
  add_overture(edit show)
  expect before.revised(show).plot().uncovered().map(it => it.performer) == [ana, bo]
}

test "a new opening number costs no pin whose handovers only fit in one order" {
  // Ana dances in the second number, so Lou has to take hers first.
  planned = Production.of(quartet(2, [(100, 60, "S<1 S<2"), (60, 0, "D<"), (100, 0, "- - S< S<1")]))
  before = planned.pinned([first_appearance(planned, cy)], 2) else panic("Cy has mic 2")
  expect before.plot().uncovered().is_empty()

  var show = copy before.show
  add_overture(edit show)
  expect before.revised(show).plot().uncovered().is_empty()
}

// None of these takes away anything that a pin relies on.
type Harmless = add_mic | add_dresser | quicker_fitting | overture | encore | longer_pause

fn Harmless.apply(self, edit show: Show) {
  match self {
    :add_mic => show.set_mic_count(show.mic_count + 1)
    :add_dresser => show.hire_dresser(:right)
    :quicker_fitting => show.fitting_time -= 1
    :overture => add_overture(edit show)
    :encore => {
      number = show.add_number("Encore", 100)
      for performer in 1..=3 { show.set_role(Cell { number, performer }, :sings) }
    }
    :longer_pause => for edit it in show.numbers { it.pause += 3 }
  }
}

test "a harmless edit takes no pinned microphone away" (recipe: Recipe, harmless: Harmless) {
  before = Production.of(recipe.show())
  var show = copy before.show
  harmless.apply(edit show)
  met = met_pins(before.revised(show).plot())
  expect met_pins(before.plot()).all(cell => met.has(cell))
}

// Whether whoever plays the owner's part in the first number is on mic 1.
fn opens_on_mic_1(production: Production, owner: Id) -> Bool {
  (show, plot) = (production.show, production.plot())
  player = show.performer(owner)?.understudy else owner
  plot.night.appearance(show.numbers[0].id, player) is some(it) and plot.mic_for(it) == 1
}

test "a met pin follows its part through any understudy and any return" {
  // Di's pin would cover more singing than Ana's, but there's no time for a handover.
  opening = "{each("S", "T", "D")}<1 {each("S<", "T<", "D<", "-")} {each("S<", "T<", "D<", "-")}"
  var show = quartet(3, [(100, 0, opening), (100, 0, "- - - S<")])
  var production = Production.of(show)
  show.numbers[1].parts[di].pin = 1
  production = production.revised(show)
  expect opens_on_mic_1(production, ana)

  (sick, understudy, third) = (each(ana, bo, cy), each(ana, bo, cy), each(ana, bo, cy))
  for (out, on) in [(sick, understudy), (understudy, third)] {
    show.send_on(out, on)
    production = production.revised(show)
    expect opens_on_mic_1(production, ana)
  }

  for back in [sick, understudy] {
    show.bring_back(back)
    production = production.revised(show)
    expect opens_on_mic_1(production, ana)
  }
}
