// Checks the planner against slow models that share no code with it, or with Night.
import ./helpers { Few, Recipe, Six, unrepaired_plot }
import ./night { Night }
import ./planner
import ./plot { Plot }
import ./production { Production }
import ./sample
import ./sketch
import ./show { Id, Part, Show, Wing, max_numbers }

// Who is on stage in each second of the show, straight from the grid.
fn stage_by_second(show: Show) -> List<List<Id>> {
  var seconds = List<List<Id>>()
  for number in show.numbers {
    if number.is_skipped {
      if number.pause >= 300 and not seconds.is_empty() { seconds.grow_by(number.pause, []) }
      continue
    }

    on = show.cast.filter(it => number.parts.has(it.id)).map(it => it.understudy else it.id)
    seconds.grow_by(number.running_time, on)
    seconds.grow_by(number.pause, [])
  }

  seconds
}

// Plays the show a second at a time, moving each microphone only as the handovers say.
fn rehearse(show: Show, plot: Plot) {
  var wearers = Map.of(plot.stints.filter(it => it.worn.start == 0), it => (it.mic, it.performer))
  for second, on_stage in stage_by_second(show) {
    for it in plot.handovers.filter(it => it.during.end == second) { wearers[it.mic] = it.receiver }
    for it in plot.handovers.filter(it => it.during.start == second) {
      expect wearers.swap_remove(it.mic) == it.giver
    }

    under_way = plot.handovers.filter(it => it.during.start <= second < it.during.end)
    busy = under_way.flat_map(it => [it.giver, it.receiver, it.dresser.id])
    expect Set.of(busy).size == busy.size
    expect busy.all(id => not on_stage.has(id))

    uncovered = plot.uncovered()
    for it in plot.night.appearances.filter(it => it.on.start <= second < it.on.end) {
      expect on_stage.has(it.performer)
      if plot.mic_for(it) is some(mic) {
        expect wearers.get(mic) == it.performer
        expect mic <= show.mic_count and not show.dead_mics.has(mic)
      } else {
        expect it.role == :dances or uncovered.has(it)
      }
    }
  }
}

test "the sample revue can be played through" {
  show = sample.revue()
  rehearse(show, unrepaired_plot(show))
}

test "any show's plot can be played through" (recipe: Recipe, interval_after: Six?) {
  var show = recipe.show()
  if interval_after is some(place) and edit show.numbers.get(place - 1) is some(number) {
    number.pause += 297
  }

  for plot in [unrepaired_plot(show), Production.of(show).plot()] { rehearse(show, plot) }
}

// The fewest handovers there can be if time is no object. It tries every set of wearers for every
// number, with a bit for each of the six performers.
fn fewest_handovers(mic_count: Int, singers: [u8]) -> Int {
  sets = List.filled_by(64, n => u8(n)).filter(set => set.count_ones() == mic_count)
  var costs = sets.map(_ => 0)
  for needed in singers {
    costs = sets.map(set => {
      if (set & needed) != needed { return 1000 }
      options = List.filled_by(sets.size, i => costs[i] + Int((set & ~sets[i]).count_ones()))
      options.min() else 1000
    })
  }

  costs.min() else 1000
}

test "with time to spare, all are covered with the fewest handovers" (
  mic_count: Few,
  drawn: List<u8>,
) {
  var singers = drawn.map(set => set & 63).filter(set => set.count_ones() <= mic_count)
  singers.truncate(max_numbers)
  var show = Show { title: "Roomy", mic_count }
  for name in ["A", "B", "C", "D", "E", "F"] { show.add_performer(name) }
  show.add_dresser("Lou", :left)
  for place, set in singers {
    show.add_number("Number", 100, 3600)
    for seat in 0..6 {
      exit: Wing = if seat % 2 == 0 { :left } else { :right }
      if (set >> seat) & 1 == 1 {
        show.numbers[place].parts[seat + 1] = Part { role: :sings, exit }
      }
    }
  }

  plot = unrepaired_plot(show)
  expect plot.uncovered().is_empty()
  expect plot.handovers.size == fewest_handovers(mic_count, singers)
}

fn expect_pins_to_come_first(show: Show) {
  night = Night.of(show)
  var pins_alone = copy night
  for edit it in pins_alone.appearances {
    if it.pin is none { it.role = :dances }
  }

  missed_alone = planner.follow(pins_alone, planner.plan(pins_alone)).uncovered().size
  expect unrepaired_plot(show).uncovered().count(it => it.pin is not none) <= missed_alone
}

test "nobody without a pin is ever the reason that a pin is missed" (recipe: Recipe) {
  expect_pins_to_come_first(recipe.show())
}

test "one singer without a pin costs no pin, in a show that uses up the backtracking" {
  recipe = Recipe {
    mic_count: 2,
    dead_mic: none,
    dressers: (none, :right),
    numbers: [],
    understudy: none,
    skipped: [none, none],
  }

  var show = recipe.show()
  numbers = [
    "S>2 S>2 S>1", "- - - D>2", "- - - D<1", "- - - - - T>1", "- D>1 - S<2", "-",
    "- S<1 S<1 - S<1 S<2", "- T>2 T>1 T>2 T>1 T>1", "- S< - - - T>1",
  ]
  for place, parts in numbers {
    sketch.add(edit show, "Number", 3, if place is 1 | 3 | 5 { 6 } else { 0 }, parts)
  }

  expect_pins_to_come_first(show)
}
