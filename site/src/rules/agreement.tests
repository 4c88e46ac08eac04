import json
import ./helpers { Edits, Origin, after_edits, agreed_sample, ana, cy, di, edited, quartet }
import ./production { Production }
import ./row { set_pin }
import ./show { Cell, Number }

test "whatever happens in between, the agreed show gets the agreed plot" (
  origin: Origin,
  edits: Edits,
) {
  set_time_limit(120s)
  first = origin.production()
  later = after_edits(first.with_plot_agreed(), edits)
  reloaded = Production.read(json.encode(later)) else panic("what was saved can be read")
  expect reloaded == later
  expect reloaded.revised(Show { ..first.show, next_id: later.show.next_id }).plot() == first.plot()
}

test "so does one with other names, other dressers and people who have nothing to do" (
  origin: Origin,
  edits: Edits,
) {
  set_time_limit(120s)
  first = origin.production()
  later = after_edits(first.with_plot_agreed(), edits)
  var show = Show { ..first.show, title: "Other", dressers: [], next_id: later.show.next_id }
  for edit it in show.cast { it.name = "Other {it.id}" }
  for edit it in show.numbers { it.title = "Other {it.id}" }
  show.send_on_outsider(show.add_performer("Idle"), "Idler")
  for it in first.show.dressers { show.hire_dresser(it.wing) }

  var expected = copy first.steps
  for edit it in expected.handovers {
    it.dresser = show.dressers[first.show.dressers.find(it.dresser) else panic("they were agreed")]
  }

  expect Steps.of(later.revised(show).plot()) == expected
}

test "any other edit leaves the show different from the agreed one" {
  first = quartet(2, [(100, 60, "S< T> D<"), (100, 0, "- S< D<")])
  var show = copy first
  cell = Cell { number: show.numbers[1].id, performer: cy }
  match each(0..17) {
    0 => show.set_mic_count(3)
    1 => show.set_working(2, false)
    2 => show.fitting_time += 1
    3 => show.crossing_time += 1
    4 => show.hire_dresser(:left)
    5 => show.dressers[0].wing = :right
    6 => show.send_on(ana, di)
    7 => show.numbers.reverse()
    8 => show.numbers[0].running_time += 1
    9 => show.numbers[1].pause += 1
    10 => show.set_role(cell, :speaks)
    11 => show.set_role(cell, none)
    12 => show.numbers[1].parts[cy].exit = :right
    13 => show.numbers[1].parts[cy].pin = 1
    14 => show.numbers[1].is_skipped = true
    15 => {
      // The last number is removed, and typed again.
      id = show.add_number("Number 2", 100)
      was = show.numbers.remove(1)
      show.numbers[1] = Number { ..was, id }
    }
    else => {
      show.remove_performer(ana)
      show.set_role(
        Cell { number: show.numbers[0].id, performer: show.add_performer("Ana") },
        :sings,
      )
    }
  }

  agreed = Agreement { show: first, steps: Steps {} }
  expect agreed.steps_for(first) is not none and agreed.steps_for(show) is none
}

test "it doesn't matter in which order the microphones died" {
  var show = quartet(3, [(100, 0, "S<")])
  show.dead_mics = [1, 2]
  agreed = Agreement { show, steps: Steps {} }
  expect agreed.steps_for(Show { ..show, dead_mics: [2, 1] }) is not none
}

test "the agreed plot comes back even though a better one exists" {
  poor = Production { show: quartet(1, [(100, 0, "S<")]), steps: Steps {} }.with_plot_agreed()
  other = edited(poor, show => show.set_mic_count(2))
  expect other.plot().uncovered().is_empty()
  expect other.revised(poor.show).steps == Steps {}
  expect poor.with_nothing_agreed().plot().uncovered().is_empty()
}

test "putting an agreed pin back brings the agreed plot, even if that pin or another isn't met" {
  // There's no time for a handover, so only Ana's pin is met.
  first = Production.of(quartet(2, [(100, 0, "S<1"), (100, 0, "- T<1")])).with_plot_agreed()
  at = each(0, 1)
  unpinned = edited(first, show => set_pin(edit show, Night.of(show).appearances[at], none))
  expect unpinned.plot().uncovered().is_empty()
  expect unpinned.pinned([unpinned.plot().night.appearances[at]], 1) == first
}

// Who makes each handover, in the order of their microphones.
fn dressers_of(production: Production) -> List<Text> {
  production.plot().handovers.sorted_by(it => it.mic).map(it => it.dresser.name)
}

test "a dresser who joins a wing keeps the cues that they took over, when the other is replaced" {
  var first = quartet(2, [(100, 60, "S< S<"), (100, 0, "- - S< S<")])
  first.add_dresser("Max", :left)
  var production = Production.of(first).with_plot_agreed()
  expect dressers_of(production) == ["Lou", "Max"]
  for (leaving, joining, expected) in [("Max", "Nat", "Lou Nat"), ("Lou", "Oz", "Oz Nat")] {
    production = edited(production, show => show.dressers.retain(it => it.name != leaving))
    production = edited(production, show => show.add_dresser(joining, :left))
    expect dressers_of(production).join(" ") == expected
  }
}

test "two dressers who trade wings have each other's cues" {
  first = agreed_sample()
  traded = edited(
    edited(first, show => show.dressers[0].wing = :right),
    show => show.dressers[1].wing = :left,
  )
  expect dressers_of(traded)
    == dressers_of(first).map(it => Text(if it == "Pip" { "Odile" } else { "Pip" }))
}
