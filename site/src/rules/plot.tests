import ./helpers { ana, bo, cy, di, lou, quartet }
import ./show { Show }

// Ana and Cy sing until 100, and leave by the left. Bo and Di sing from 300. Bo waits in the left
// wing, and Di in the right.
fn two_duets() -> Plot {
  var plot = Plot(Night.of(quartet(2, [(100, 200, "S< - S< -"), (100, 0, "- S< - S>")])))
  expect plot.preset(1, ana) and plot.preset(2, cy)
  plot
}

const dresser = Dresser { id: lou, name: "Lou", wing: :left }

fn ana_to_bo(start: Int, end: Int) -> Handover {
  Handover {
    mic: 1,
    giver: ana,
    receiver: bo,
    from: :left,
    to: :left,
    during: Span { start, end },
    dresser,
  }
}

fn cy_to_di(start: Int, end: Int) -> Handover {
  Handover {
    mic: 2,
    giver: cy,
    receiver: di,
    from: :left,
    to: :right,
    during: Span { start, end },
    dresser,
  }
}

fn accepts(handovers: [Handover]) -> Bool {
  var plot = two_duets()
  handovers.all(handover => plot.hand_over(handover))
}

test "a handover moves the microphone, and whoever is left is listed as uncovered" {
  var plot = two_duets()
  expect plot.uncovered().map(it => it.performer) == [bo, di]
  expect plot.hand_over(ana_to_bo(100, 160))
  expect plot.night.appearances.map(it => plot.mic_for(it)) == [some(1), some(2), some(1), none]
  expect plot.uncovered().map(it => it.performer) == [di]
}

test "a microphone can't be preset twice, or if there's no such one" {
  var plot = two_duets()
  expect not plot.preset(1, bo) and not plot.preset(3, bo)
}

test "a handover has to fit between the exit and the entrance, to the second" {
  expect accepts([ana_to_bo(100, 160)]) and accepts([ana_to_bo(240, 300)])
  expect not accepts([ana_to_bo(99, 159)])
  expect not accepts([ana_to_bo(241, 301)])
  expect not accepts([ana_to_bo(100, 159)])
}

test "a handover between the wings needs the crossing time too" {
  expect accepts([cy_to_di(100, 190)])
  expect not accepts([cy_to_di(100, 189)])
  expect not accepts([Handover { ..cy_to_di(100, 190), to: :left }])
}

test "a dresser has to walk back before the next handover" {
  expect accepts([cy_to_di(100, 190), ana_to_bo(220, 280)])
  expect not accepts([cy_to_di(100, 190), ana_to_bo(219, 279)])
}

test "only the person who has a microphone can give it" {
  expect not accepts([Handover { ..ana_to_bo(100, 160), mic: 2 }])
  expect not accepts([ana_to_bo(100, 160), ana_to_bo(200, 260)])
}

test "someone who's wearing a microphone other than their pinned one is uncovered" {
  var plot = Plot(Night.of(quartet(2, [(100, 0, "S<2")])))
  expect plot.preset(1, ana)
  expect plot.uncovered().size == 1
}

test "a dresser can't set out before the show has begun" {
  show = quartet(1, [(20, 60, "S> -"), (100, 0, "- S>")])
  handover = Handover { ..ana_to_bo(20, 80), from: :right, to: :right }
  for (crossing_time, is_accepted) in [(20, true), (21, false)] {
    var plot = Plot(Night.of(Show { ..show, crossing_time }))
    expect plot.preset(1, ana) and plot.hand_over(handover) == is_accepted
  }
}
