import ./helpers { puzzle_of, quartet }
import ./show { Show }

// Books passes between these needs, in turn. It returns when each starts, or none if it didn't fit.
fn starts(show: Show, links: [(Size, Size)], is_tidy: Bool = true) -> List<Int?> {
  puzzle = puzzle_of(show)
  var timetable = Timetable(), effort = 0
  for (from_need, to_need) in links {
    (giver, receiver) = (puzzle.needs.all[from_need], puzzle.needs.all[to_need])
    within = Span { start: giver.appearance.on.end, end: receiver.appearance.on.start }
    pass = Pass { from_need, to_need, giver: giver.seat, receiver: receiver.seat, within, is_tidy }
    _ = timetable.add(puzzle, pass, edit effort)
  }

  links.map(
    link => timetable.entries.first_where(it => it.pass.to_need == link.1)?.slot.during.start
  )
}

test "a handover is booked at the first chance that's long enough" {
  show = quartet(1, [(100, 89, "S< -"), (100, 90, "- D>"), (100, 0, "- S>")])
  expect starts(show, [(0, 1)]) == [some(289)]
  expect starts(Show { ..show, crossing_time: 31 }, [(0, 1)]) == [none]
  expect starts(Show { ..show, dressers: [] }, [(0, 1)]) == [none]
}

test "one that's booked is bumped for another, but not if that leaves it no time" {
  // Di dances in the third number, so she can only be fitted in the second.
  var show =
    quartet(2, [(120, 0, "S< S<"), (90, 0, "-"), (90, 0, "- - - D<"), (120, 0, "- - S< S<")])
  expect starts(show, [(0, 2), (1, 3)]) == [some(180), some(120)]
  show.numbers[2].running_time = 29
  expect starts(show, [(0, 2), (1, 3)]) == [some(120), none]
}

test "someone gives up their microphone before they get another" {
  show = quartet(2, [(100, 120, "S< S<"), (100, 0, "S< - S<")])
  expect starts(show, [(1, 2), (0, 3)]) == [some(160), some(100)]
}

test "two can only trade microphones if one wears both" {
  show = quartet(2, [(100, 600, "S< S<"), (100, 0, "S< S<")])
  expect starts(show, [(0, 3), (1, 2)]) == [some(100), none]
  expect starts(show, [(0, 3), (1, 2)], is_tidy: false) == [some(100), some(160)]
}
