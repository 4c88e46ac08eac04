import ./helpers { quartet }
import ./night { Night }
import ./show { Show }

// Gives each need the next of these microphones, and returns when each handover happens and who
// does it. It's none if a microphone can't get there.
fn schedule(show: Show, mics: [Mic]) -> List<(Int, Int, Text)>? {
  needs = Needs.of(Night.of(show), Map())
  var draft = Draft(needs), tries = 0
  for mic in mics {
    if not draft.assign(needs, mic, edit tries) { return none }
  }

  draft.diary.handovers(needs).map(it => (it.during.start, it.during.end, it.dresser.name))
}

test "a handover is booked as soon as the giver leaves" {
  expect schedule(quartet(1, [(100, 60, "S< -"), (100, 0, "- S<")]), [1, 1]) == [(100, 160, "Lou")]
  expect schedule(quartet(1, [(100, 59, "S< -"), (100, 0, "- S<")]), [1, 1]) is none
}

test "a handover waits while either performer dances" {
  show = quartet(1, [(100, 0, "S< -"), (100, 0, "D< -"), (100, 60, "- D<"), (100, 0, "- S<")])
  expect schedule(show, [1, 1]) == [(300, 360, "Lou")]
}

test "one dresser does two handovers in turn, and two do them together" {
  var show = quartet(2, [(100, 120, "S< S< - -"), (100, 0, "- - S< S<")])
  expect schedule(show, [1, 2, 1, 2]) == [(100, 160, "Lou"), (160, 220, "Lou")]
  show.add_dresser("Max", :left)
  expect schedule(show, [1, 2, 1, 2]) == [(100, 160, "Lou"), (100, 160, "Max")]
}

test "a dresser crosses early to a wing that has none, and goes back between handovers" {
  var show = quartet(2, [(100, 180, "S> S> - -"), (100, 0, "- - S> S>")])
  expect schedule(show, [1, 2, 1, 2]) == [(100, 160, "Lou"), (220, 280, "Lou")]
  show.add_dresser("Rae", :right)
  expect schedule(show, [1, 2, 1, 2]) == [(100, 160, "Rae"), (160, 220, "Rae")]
}

test "there are no handovers without a dresser" {
  var show = quartet(1, [(100, 600, "S< -"), (100, 0, "- S<")])
  show.dressers.clear()
  expect schedule(show, [1, 1]) is none
}
