import ./helpers { Edits, Origin, after_edits, quartet }
import ./production { Production }

fn markup_of(production: Production, wing: Wing) -> Markup {
  agreed = production.agreed else panic("a plot was agreed")
  Markup.of(
    agreed_sheet(agreed, agreed.plot(), production.show, wing),
    cues.sheet_for(production.show, production.plot(), wing),
  )
}

// The marks for one handover that's made at each of these times, and the times that are left over.
fn repeats(agreed: [Int], tonight: [Int]) -> (List<Mark>, List<Int>) {
  duty = Duty.hand_over(1, 1, 2, 5, :left, :left)
  found = compare(agreed.map(time => Line { duty, time }), tonight.map(time => Line { duty, time }))
  (found.marks, found.left_over.map(it => it.time))
}

test "a handover that's made more than once is paired off in order, and then by nearness" {
  expect repeats([10, 20], [18, 28]) == ([:moved(10), :moved(20)], [])
  expect repeats([10, 20], [20, 30]) == ([:unmarked, :moved(10)], [])
  expect repeats([10, 50], [51]) == ([:moved(50)], [10])
  expect repeats([10, 50], [11, 30, 51]) == ([:moved(10), :new, :moved(50)], [])
  expect repeats([10, 50], [1, 11, 51]) == ([:new, :moved(10), :moved(50)], [])
}

test "a quicker fitting marks nothing, and another dresser from the same wing is new" {
  var show = quartet(2, [(100, 60, "S< S<"), (100, 0, "- - S< S<")])
  show.add_dresser("Max", :left)
  first = Production.of(show).with_plot_agreed()
  show.fitting_time = 30
  expect markup_of(first.revised(show), :left).is_clean()
  _ = show.dressers.pop()
  markup = markup_of(first.revised(show), :left)
  expect markup.cues == [:unmarked, :new]
  expect markup.dropped.cues.map(it => it.handover.dresser.name) == ["Max"]
}

// What a line says, in words that no renaming changes.
fn gist(it: Handover, dresser: Id) -> Text {
  "{it.mic} {it.giver} {it.receiver} {it.from.name} {it.to.name} {dresser}"
}

fn wearers(stints: [Stint]) -> List<(Mic, Id)> { stints.map(it => (it.mic, it.performer)) }

fn expect_wearers(agreed: [Stint], tonight: [Stint], marks: [Mark], dropped: [Stint]) {
  expect marks
    == wearers(tonight).map(it => if wearers(agreed).has(it) { Mark.unmarked } else { Mark.new })
  expect wearers(dropped) == wearers(agreed).filter(it => not wearers(tonight).has(it))
}

test "the agreed list can be read back from tonight's, and no mark is needless" (
  origin: Origin,
  edits: Edits,
  wing: Wing,
) {
  set_time_limit(120s)
  first = origin.production()
  later = after_edits(first.with_plot_agreed(), edits)
  agreed = cues.sheet_for(first.show, first.plot(), wing)
  tonight = cues.sheet_for(later.show, later.plot(), wing)
  markup = markup_of(later, wing)
  expect_wearers(agreed.presets, tonight.presets, markup.presets, markup.dropped.presets)
  expect_wearers(agreed.returns, tonight.returns, markup.returns, markup.dropped.returns)

  crew = later.agreed?.crew_in(later.show) else panic("a plot was agreed")
  expected = agreed.cues.map(
    it => (
      gist(it.handover, crew.get(it.handover.dresser.id)?.id else it.handover.dresser.id),
      it.time,
    )
  )
  left_over = markup.dropped.cues.map(it => (gist(it.handover, it.handover.dresser.id), it.time))
  var read_back = copy left_over
  for at, cue in tonight.cues {
    says = gist(cue.handover, cue.handover.dresser.id)
    expect (markup.cues[at] == :unmarked) == expected.has((says, cue.time))
    match markup.cues[at] {
      :unmarked => read_back.push((says, cue.time))
      :moved(was) => read_back.push((says, was))
      :new => expect left_over.all(it => it.0 != says)
    }
  }

  expect read_back.sorted() == expected.sorted()
}
