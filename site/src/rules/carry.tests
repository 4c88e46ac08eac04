import ./helpers { ana, bo, cy, di, quartet }

fn with_outsider(take show: Show, sick: Id) -> Show {
  outsider = show.add_performer("Quinn")
  show.send_on(sick, outsider)
  show
}

test "an understudy from the cast, or for someone who's covering, isn't a plain swap" {
  show = quartet(1, [(100, 0, "S< - - -")])
  expect swap_between(show, with_outsider(show, ana))
    == Swap { leaving: ana, arriving: show.next_id }

  var from_cast = copy show
  from_cast.send_on(ana, di)
  expect swap_between(show, from_cast) is none
  expect swap_between(from_cast, with_outsider(from_cast, di)) is none
}

test "a return isn't a plain swap if the understudy still has someone to cover, or a part to play" {
  back = quartet(1, [(100, 0, "S< - - -"), (100, 0, "- S< - -")])
  var covering = copy back
  covering.send_on(cy, di)
  var covering_both = copy covering
  covering_both.send_on(ana, di)
  expect swap_between(covering_both, covering) is none

  var doubling = copy back
  doubling.send_on(ana, bo)
  swap = Swap { leaving: bo, arriving: ana }
  expect recast(Plot(Night.of(doubling)), Night.of(back), swap) is none
}
