// Two shows that differ only in names, or in who plays one performer's parts, are laid out alike.
part of night

// `owner`'s parts pass from `leaving` to `arriving`. If those two are the same, nothing changes.
pub data Change { owner: Id, leaving: Id, arriving: Id }

pub spec fn Change.player(self, player: Id) -> Id {
  if player == @leaving { @arriving } else { player }
}

pub spec fn Change.applies(self, before: [Appearance], after: [Appearance]) -> Bool {
  after.size == before.size and every at, it in before {
    after[at] == Appearance { ..it, performer: @player(it.performer) }
  }
}

// Whether the change is the only difference in who plays this number, and neither of the two has
// another part in it.
pub spec fn Change.is_all_in(
  self,
  before: [Performer],
  after: [Performer],
  number: Number,
) -> Bool {
  after.size >= before.size
    and (every seat in before.size..after.size { not number.parts.has(after[seat].id) })
    and (every seat, it in before {
      after[seat].id == it.id
        and if number.parts.has(it.id) {
          after[seat].player() == @player(it.player())
            and (@leaving == @arriving
              or (it.player() != @arriving and (it.player() != @leaving or it.id == @owner)))
        }
    })
    and (@leaving == @arriving
      or ((@leaving == @owner or not number.parts.has(@leaving))
        and (@arriving == @owner or not number.parts.has(@arriving))))
}

pub spec fn are_same_but_title(a: Number, b: Number) -> Bool {
  a.id == b.id
    and a.running_time == b.running_time
    and a.pause == b.pause
    and a.is_skipped == b.is_skipped
    and identical(a.parts, b.parts)
}

proof fn owners_alike(
  before: [Performer],
  after: [Performer],
  a: Number,
  b: Number,
  change: Change,
  player: Id,
) {
  require are_same_but_title(a, b) and change.is_all_in(before, after, a)
  require change.leaving == change.arriving or player != change.arriving
  claim owners_in(after, b, change.player(player)) == owners_in(before, a, player)

  prove every n in 0..=before.size {
    owners_in(after[..n], b, change.player(player)) == owners_in(before[..n], a, player)
  }

  prove every n in before.size..=after.size {
    owners_in(after[..n], b, change.player(player)) == owners_in(before, a, player)
  }
}

proof fn appearance_alike(
  before: Show,
  after: Show,
  a: Number,
  b: Number,
  change: Change,
  seat: Size,
  on: Span,
) {
  require are_same_but_title(a, b) and change.is_all_in(before.cast, after.cast, a)
  require seat < before.cast.size and a.parts.has(before.cast[seat].id)
  require on.end - on.start == a.running_time
  claim if appearance_for(before, a, before.cast[seat], on) returns was
      and appearance_for(after, b, after.cast[seat], on) returns now {
    now == Appearance { ..was, performer: change.player(was.performer) }
  }

  spec player = before.cast[seat].player()
  spec owners = owners_in(before.cast, a, player)
  owners_alike(before.cast, after.cast, a, b, change, player)
  prove identical(owners_in(after.cast, b, change.player(player)), owners)
  prove every id in owners { a.parts.has(id) }
  if appearance_for(before, a, before.cast[seat], on) returns was
      and appearance_for(after, b, after.cast[seat], on) returns now {
    if change.player(player) == player {
      prove now.cell == was.cell
      prove now.pin == was.pin
    } else {
      prove every id in owners { id == change.owner }
      prove now.cell == was.cell
      prove now.pin == was.pin
    }
  }
}

proof fn appearances_alike(
  before: Show,
  after: Show,
  a: Number,
  b: Number,
  change: Change,
  on: Span,
) {
  require are_same_but_title(a, b) and change.is_all_in(before.cast, after.cast, a)
  require on.end - on.start == a.running_time
  require appearances_in(before, a, on) returns _ and appearances_in(after, b, on) returns _
  claim change.applies(appearances_in(before, a, on), appearances_in(after, b, on))

  spec size = before.cast.size
  prove every n in 0..=size { appearances_in.given(before, a, on).reaches(n) }
  prove every n in 0..=after.cast.size { appearances_in.given(after, b, on).reaches(n) }
  prove every n in 0..=size {
    every it in appearances_in.given(before, a, on).after(n).appearances {
      change.leaving == change.arriving or it.performer != change.arriving
    }
  }

  prove every n in 0..=size {
    change.applies(
      appearances_in.given(before, a, on).after(n).appearances,
      appearances_in.given(after, b, on).after(n).appearances,
    )
  } by {
    if n > 0 and a.parts.has(before.cast[n - 1].id) {
      appearance_alike(before, after, a, b, change, n - 1, on)
      spec was = appearance_for(before, a, before.cast[n - 1], on)
      spec now = appearance_for(after, b, after.cast[n - 1], on)
      prove now == Appearance { ..was, performer: change.player(was.performer) }
      prove appearances_in.given(before, a, on)
          .after(n - 1).appearances
          .any(it => it.performer == was.performer)
        == appearances_in.given(after, b, on)
          .after(n - 1).appearances
          .any(it => it.performer == now.performer)
    }
  }

  prove every n in size..=after.cast.size {
    appearances_in.given(after, b, on).after(n).appearances
      == appearances_in.given(after, b, on).after(size).appearances
  }
}

pub proof fn nights_alike(before: Show, after: Show, change: Change) {
  require after.numbers.size == before.numbers.size
  require every place, it in before.numbers {
    are_same_but_title(it, after.numbers[place]) and change.is_all_in(before.cast, after.cast, it)
  }

  require Night.of(before) returns _ and Night.of(after) returns _
  claim Night.of(after).numbers == Night.of(before).numbers
  claim change.applies(Night.of(before).appearances, Night.of(after).appearances)

  prove every n in 0..=before.numbers.size {
    Night.of.given(before).after(n).start == Night.of.given(after).after(n).start
      and Night.of.given(before).after(n).numbers == Night.of.given(after).after(n).numbers
  }

  prove every n in 0..=before.numbers.size {
    change.applies(
      Night.of.given(before).after(n).appearances,
      Night.of.given(after).after(n).appearances,
    )
  } by {
    if n > 0 and not before.numbers[n - 1].is_skipped {
      spec spans = Night.of.given(before).after(n).numbers
      appearances_alike(
        before,
        after,
        before.numbers[n - 1],
        after.numbers[n - 1],
        change,
        spans[spans.size - 1],
      )
    }
  }
}
