// Shows whose handovers only fit if the dresser takes them in the right order.
import random
import ./helpers { quartet }
import ./production { Production }
import ./show { Id, Mic, Part, Role, Show, Wing }
import ./sketch

// Who is fitted, and when that starts.
fn fittings(production: Production) -> List<(Text, Int)> {
  production.plot().handovers.map(it => (production.show.name_of(it.receiver), it.during.start))
}

// Pins the performer in the number at this place, as the page does.
fn pin(production: Production, name: Str, place: Size, mic: Mic) -> Production? {
  show = production.show
  performer = try show.cast.first_where(it => it.name == name)
  appearance = try production.plot().night.appearance(show.numbers[place].id, performer.id)
  production.pinned([appearance], mic)
}

// Di dances in the third number, so she can only be fitted in the second.
fn small_show() -> Show {
  quartet(2, [(120, 0, "S< S<"), (90, 0, "-"), (90, 0, "- - - D<"), (120, 0, "- - S< S<")])
}

test "a singer who dances first is fitted first" {
  production = Production.of(small_show())
  expect production.plot().uncovered().is_empty()
  expect fittings(production) == [("Di", 120), ("Cy", 180)]
}

test "pins that need the handovers in that order are accepted" {
  var production = Production.of(small_show())
  for (name, place, mic) in [("Ana", 0, 1), ("Bo", 0, 2), ("Cy", 3, 1), ("Di", 3, 2)] {
    production = pin(production, name, Size(place), Mic(mic)) else panic("{name}'s pin was refused")
  }

  plot = production.plot()
  expect plot.night.appearances.filter(it => it.needs_mic()).map(it => (it.pin, plot.mic_for(it)))
    == [(some(1), some(1)), (2, 2), (1, 1), (2, 2)]
}

test "three singers are fitted in the only order that works, however the cast is listed" {
  var show = Show { title: "Sextet", mic_count: 3, fitting_time: 60 }
  for name in "Ana Bo Ed Cy Di Flo".words() { show.add_performer(name) }
  show.add_dresser("Lou", :left)
  sketch.add(edit show, "Opening", 120, 0, "S< S< S< - - -")
  sketch.add(edit show, "Band", 60, 0, "-")
  sketch.add(edit show, "Tap", 60, 0, "- - - - - D<")
  sketch.add(edit show, "Tango", 60, 0, "- - - - D< D<")
  sketch.add(edit show, "Finale", 120, 0, "- - - S< S< S<")
  for seat in 1..6 { show.cast.swap(seat, each(0..=seat)) }

  production = Production.of(show)
  expect production.plot().uncovered().is_empty()
  expect fittings(production) == [("Flo", 120), ("Di", 180), ("Cy", 240)]
}

test "a handover waits for one that a later number needs" {
  production = Production.of(quartet(2, [
    (120, 0, "S< S<"), (60, 0, "-"), (60, 0, "- - - D<"), (60, 0, "- - S< D<"), (60, 0, "- - - S<"),
  ]))
  expect fittings(production) == [("Di", 120), ("Cy", 180)]
}

test "someone who's pinned to a new microphone can give up the old one first" {
  // Ana is in both handovers, and Cy dances through the time for the second.
  production = Production.of(quartet(2, [
    (120, 0, "S<1 S<2"), (60, 0, "-"), (60, 0, "- - D<"), (120, 0, "S<2 - S<1"),
  ]))
  expect fittings(production) == [("Cy", 120), ("Ana", 180)]
}

test "a singer doesn't take the only giver that suits another" {
  // Bo dances until Di does, so she can only have Ana's microphone.
  var show =
    quartet(2, [(120, 0, "S< S<"), (60, 0, "- D<"), (60, 0, "- - - D<"), (120, 0, "- - S< S<")])
  for seat in 1..4 { show.cast.swap(seat, each(0..=seat)) }
  production =
    pin(Production.of(show), each("Ana", "Bo"), 0, each(1, 2)) else panic("it's the first")
  expect fittings(production) == [("Di", 120), ("Cy", 180)]
}

// A show that's built around a plot. Each microphone passes from someone in the opening to someone
// in the finale, during a number of its own that's only just long enough. The others may be
// dancing then, and the seed also decides who leaves by which wing, and how the cast is listed.
data Relay { mic_count: Mic, seed: u16, has_crossings: Bool, do_givers_dance: Bool }

fn Relay.show(self) -> Show {
  var show = Show { title: "Relay", mic_count: @mic_count, crossing_time: 20 }
  var dice = random.new(@seed)
  show.add_dresser("Lou", :left)
  givers = List.filled_by(@mic_count, at => show.add_performer("Giver {at + 1}"))
  receivers = List.filled_by(@mic_count, at => show.add_performer("Receiver {at + 1}"))
  exits = receivers.map(_ => if @has_crossings { Wing.all[dice.below(2)] } else { Wing.left })

  show.add_number("Opening", 120)
  for giver in givers { cast_in_last(edit show, giver, :sings, :left) }
  for turn in 0..@mic_count {
    show.add_number("Turn {turn + 1}", if exits[turn] == :left { 60 } else { 100 })
    for other in 0..@mic_count {
      if other == turn { continue }
      if dice.below(2) == 0 {
        cast_in_last(edit show, receivers[other], :dances, exits[other])
      }

      if @do_givers_dance and dice.below(3) == 0 {
        cast_in_last(edit show, givers[other], :dances, :left)
      }
    }
  }

  show.add_number("Finale", 120)
  for at, receiver in receivers { cast_in_last(edit show, receiver, :sings, exits[at]) }
  dice.shuffle(edit show.cast)
  show
}

fn cast_in_last(edit show: Show, performer: Id, role: Role, exit: Wing) {
  show.numbers[show.numbers.size - 1].parts[performer] = Part { role, exit }
}

type Several = Int where 2 <= it <= 5

test "everyone is covered if there's an order for the handovers" (
  mic_count: Several,
  seed: u16,
  has_crossings: Bool,
  do_givers_dance: Bool,
) {
  show = Relay { mic_count, seed, has_crossings, do_givers_dance }.show()
  expect Production.of(show).plot().uncovered().is_empty()
}

test "pins are accepted, one by one, if there's an order for their handovers" (
  mic_count: Several,
  seed: u16,
  has_crossings: Bool,
) {
  var production =
    Production.of(Relay { mic_count, seed, has_crossings, do_givers_dance: true }.show())
  for (side, place) in [("Giver", 0), ("Receiver", mic_count + 1)] {
    for mic in 1..=mic_count {
      production = pin(production, "{side} {mic}", Size(place), mic) else panic("it was refused")
    }
  }

  expect production.plot().uncovered().is_empty()
}

test "a pin that needs reordering costs no singer, even once the search's effort has run out" {
  var show = Show { title: "Gala", mic_count: 18 }
  show.add_dresser("Lou", :left)
  teams = List.filled_by(2, team => List.filled_by(18, at => show.add_performer("{team} {at}")))

  // Lou has time for 12 of the 18 handovers at each change of team.
  for place in 0..30 {
    show.add_number("Chorus", 120, 12 * 60)
    for singer in teams[place % 2] { cast_in_last(edit show, singer, :sings, :left) }
  }

  show.add_number("Interval", 3600)
  sketch.add(edit show, "Opening", 120, 0, "S<1 S<2")
  sketch.add(edit show, "Band", 90, 0, "-")
  sketch.add(edit show, "Tap", 90, 0, "- - - D<")
  sketch.add(edit show, "Finale", 120, 0, "- - S<1 S<2")
  uncovered = Production.of(show).plot().uncovered()
  expect uncovered.all(it => it.pin is none) and uncovered.size == 15 * 6
}
