// Shows whose handovers only fit if the dresser takes them in the right order.
import ./helpers { quartet }
import ./production { Production }
import ./show { Mic, Show }
import ./sketch

// Who is fitted, and when that starts.
fn fittings(production: Production) -> List<(Text, Int)> {
  production.plot().handovers.map(it => (production.show.name_of(it.receiver), it.during.start))
}

// Pins the performer in the number at this place, as the page does.
fn pin(production: Production, name: Str, place: Size, mic: Mic) -> Production? {
  show = production.show
  performer = try show.cast.first_where(it => it.name == name)
  appearance = try production.plot().night.appearance(show.numbers[place].id, performer.id)
  production.pinned([appearance], mic)
}

// Di dances in the third number, so she can only be fitted in the second.
fn small_show() -> Show {
  quartet(2, [(120, 0, "S< S<"), (90, 0, "-"), (90, 0, "- - - D<"), (120, 0, "- - S< S<")])
}

test "a singer who dances first is fitted first" {
  production = Production.of(small_show())
  expect production.plot().uncovered().is_empty()
  expect fittings(production) == [("Di", 120), ("Cy", 180)]
}

test "pins that need the handovers in that order are accepted" {
  var production = Production.of(small_show())
  for (name, place, mic) in [("Ana", 0, 1), ("Bo", 0, 2), ("Cy", 3, 1), ("Di", 3, 2)] {
    production = pin(production, name, Size(place), Mic(mic)) else panic("{name}'s pin was refused")
  }

  plot = production.plot()
  expect plot.night.appearances.filter(it => it.needs_mic()).map(it => (it.pin, plot.mic_for(it)))
    == [(some(1), some(1)), (2, 2), (1, 1), (2, 2)]
}

test "three singers are fitted in the only order that works, however the cast is listed" {
  var show = Show { title: "Sextet", mic_count: 3, fitting_time: 60 }
  for name in "Ana Bo Ed Cy Di Flo".words() { show.add_performer(name) }
  show.add_dresser("Lou", :left)
  sketch.add(edit show, "Opening", 120, 0, "S< S< S< - - -")
  sketch.add(edit show, "Band", 60, 0, "-")
  sketch.add(edit show, "Tap", 60, 0, "- - - - - D<")
  sketch.add(edit show, "Tango", 60, 0, "- - - - D< D<")
  sketch.add(edit show, "Finale", 120, 0, "- - - S< S< S<")
  for seat in 1..6 { show.cast.swap(seat, each(0..=seat)) }

  production = Production.of(show)
  expect production.plot().uncovered().is_empty()
  expect fittings(production) == [("Flo", 120), ("Di", 180), ("Cy", 240)]
}

test "a handover waits for one that a later number needs" {
  production = Production.of(quartet(2, [
    (120, 0, "S< S<"), (60, 0, "-"), (60, 0, "- - - D<"), (60, 0, "- - S< D<"), (60, 0, "- - - S<"),
  ]))
  expect fittings(production) == [("Di", 120), ("Cy", 180)]
}

test "someone who's pinned to a new microphone can give up the old one first" {
  // Ana is in both handovers, and Cy dances through the time for the second.
  production = Production.of(quartet(2, [
    (120, 0, "S<1 S<2"), (60, 0, "-"), (60, 0, "- - D<"), (120, 0, "S<2 - S<1"),
  ]))
  expect fittings(production) == [("Cy", 120), ("Ana", 180)]
}
