// Ana, Bo and Cy have the ids 1, 2 and 3, and the one number has the id 4.
fn trio() -> Show {
  var show = Show { title: "Trio" }
  for name in ["Ana", "Bo", "Cy"] { show.add_performer(name) }
  show.add_number("Opening", 180)
  show
}

const ana_in_opening = Cell { number: 4, performer: 1 }

test "a change of role keeps the exit and the pin" {
  var show = trio()
  show.numbers[0].parts[1] = Part { role: :sings, exit: :right, pin: 3 }
  show.set_role(ana_in_opening, :dances)
  expect show.part(ana_in_opening) == Part { role: :dances, exit: :right, pin: 3 }
  show.set_role(ana_in_opening, none)
  expect show.part(ana_in_opening) is none
}

test "an understudy who falls sick passes on the parts that they were covering" {
  var show = trio()
  show.send_on(1, 2)
  show.send_on(2, 3)
  expect show.cast.map(it => it.understudy) == [some(3), some(3), none]
}

test "nobody covers for themselves, or while they're out" {
  var show = trio()
  show.send_on(3, 3)
  show.send_on(1, 2)
  show.send_on(2, 1)
  expect show.cast.map(it => it.understudy) == [some(2), none, none]
}

test "a dead microphone isn't a working one" {
  expect Show { title: "", mic_count: 4, dead_mics: [2, 7] }.working_mics() == [1, 3, 4]
}

test "a show is stretched only if time has been added, and nothing else has changed" {
  var longer = trio(), paused = trio()
  longer.numbers[0].running_time += 1
  paused.numbers[0].pause += 1
  for show in [longer, paused] {
    expect show.is_stretched_from(trio()) and not trio().is_stretched_from(show)
    expect not Show { ..show, fitting_time: 61 }.is_stretched_from(trio())
  }

  expect not longer.is_stretched_from(paused)
}

type Person = Int where 1 <= it <= 6

type Edit =
  | cast(Person, Role?)
  | send_on(Person, Person)
  | send_on_outsider(Person)
  | bring_back(Person)
  | remove(Person)
  | add_number
  | hire_dresser

test "every edit leaves the show well formed" (edits: List<Edit>) {
  var show = trio()
  for change in edits {
    match change {
      :cast(performer, role) => show.set_role(Cell { number: 4, performer }, role)
      :send_on(sick, understudy) => show.send_on(sick, understudy)
      // The page stops at the same limits.
      :send_on_outsider(sick) => if show.cast.size < max_performers {
        show.send_on_outsider(sick, "Quinn")
      }
      :add_number => if show.numbers.size < max_numbers { show.add_number("Encore", 60) }
      :hire_dresser => if show.dressers.size < max_dressers { show.hire_dresser(:left) }
      :bring_back(performer) => show.bring_back(performer)
      :remove(performer) => show.remove_performer(performer)
    }

    expect show.is_well_formed()
  }
}

test "a repeated id, a stranger's part or a sick understudy isn't well formed" {
  var repeated = trio(), stranger = trio(), sick = trio()
  repeated.cast[1].id = 1
  stranger.numbers[0].parts[9] = Part { role: :sings, exit: :left }
  sick.cast[0].understudy = 2
  sick.cast[1].understudy = 1
  for show in [repeated, stranger, sick] { expect not show.is_well_formed() }
}
