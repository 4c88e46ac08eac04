// Tonight's performance: the show laid out in time, with the understudies on. Times are seconds
// from curtain up.
import ./show {
  Cell, CrossingTime, Dresser, FittingTime, Id, Mic, Number, Part, Performer, Role, Show, Wing,
  shortest_interval,
}

part proofs/night

// The time from `start` up to, but not including, `end`.
pub data Span { start: Int, end: Int }

pub fn Span.is_apart_from(self, other: Span) -> Bool { @end <= other.start or other.end <= @start }

pub fn Span.has(self, time: Int) -> Bool { @start <= time < @end }

// One person on stage for one number. `cell` is the part that they play, which for an understudy is
// someone else's. `pin_owner` is whose part the pin was typed on, which may be another of theirs.
pub data Appearance {
  cell: Cell,
  performer: Id,
  on: Span,
  role: Role,
  exit: Wing,
  pin: Mic?,
  pin_owner: Id?,
} where on.start < on.end

// A dancer needs a microphone only if one has been pinned on them.
pub fn Appearance.needs_mic(self) -> Bool { @role != :dances or @pin is not none }

pub data Night {
  // These leave out the skipped numbers, so `Show.places_tonight` says which is which.
  numbers: List<Span>,
  appearances: List<Appearance>,
  mics: List<Mic>,
  dressers: List<Dresser>,
  fitting_time: FittingTime,
  crossing_time: CrossingTime,
}

pub fn Night.of(show: Show) -> Night {
  // The microphones are the ones that work, and the crew and its times are as they were typed.
  claim every mic: Mic {
    result.mics.has(mic) == (mic <= show.mic_count and not show.dead_mics.has(mic))
  }

  claim result.dressers == show.dressers
  claim result.fitting_time == show.fitting_time and result.crossing_time == show.crossing_time

  // Each number starts once those before it and their pauses are over, and runs for its own time.
  // A skipped one isn't there at all, though its interval may be.
  claim result.numbers.size == turn_of(show, show.numbers.size)
  claim every place, number in show.numbers {
    number.is_skipped
      or (result.numbers.get(turn_of(show, place)) is some(on) and is_timed(show, place, on))
  }

  // No part is lost on the way from the grid to the plot, and nothing is made up.
  claim every place, number in show.numbers {
    number.is_skipped or is_all_played(show, number, start_of(show, place), result.appearances)
  }

  claim every it in result.appearances {
    any place, number in show.numbers {
      not number.is_skipped and is_timed(show, place, it.on) and is_cast(show, number, it)
    }
  }

  claim result.is_in_order()
  claim every it in result.appearances { result.spans(it) }
  claim if show.has_sound_ids() { result.has_no_doubles() }

  var numbers = List<Span>(), appearances = List<Appearance>(), start = 0
  for number in show.numbers {
    if number.is_skipped {
      if number.pause >= shortest_interval and not numbers.is_empty() { start += number.pause }
      continue
    }

    on = Span { start, end: start + number.running_time }
    numbers.push(on)
    appearances.append(appearances_in(show, number, on))
    start = on.end + number.pause
  }

  Night {
    numbers,
    appearances,
    mics: show.working_mics(),
    dressers: show.dressers,
    fitting_time: show.fitting_time,
    crossing_time: show.crossing_time,
  }
}

// Whether the appearances are listed in running order, which the searches below rely on.
pub spec fn Night.is_in_order(self) -> Bool {
  every later, b in @appearances {
    every earlier, a in @appearances { earlier >= later or a.on == b.on or a.on.end <= b.on.start }
  }
}

// Whether the appearance falls between curtain up and curtain down.
pub fn Night.spans(self, it: Appearance) -> Bool { 0 <= it.on.start and it.on.end <= @end() }

// Whether no part is played twice, no pin is in force twice, and nobody appears twice in a number.
pub spec fn Night.has_no_doubles(self) -> Bool {
  every i, a in @appearances {
    every j, b in @appearances {
      i == j
        or a.cell.number != b.cell.number
        or (a.cell.performer != b.cell.performer
          and a.performer != b.performer
          and (a.pin is none or a.pin_owner != b.pin_owner))
    }
  }
}

// When the number at this place in the running order starts.
pub spec fn start_of(show: Show, place: Int) -> Int {
  require 0 <= place <= show.numbers.size

  range_list(0, place).sum(at => time_taken(show, at))
}

// A skipped number leaves a pause of 5:00 or more behind, once the curtain is up.
spec fn time_taken(show: Show, place: Int) -> Int {
  number = show.numbers.get(place) else return 0
  if not number.is_skipped { return number.running_time + number.pause }
  if number.pause >= 300 and turn_of(show, place) > 0 { number.pause } else { 0 }
}

// How many numbers are played before the one at this place.
pub spec fn turn_of(show: Show, place: Int) -> Int {
  require 0 <= place <= show.numbers.size

  show.numbers[..place].count(it => not it.is_skipped)
}

spec fn is_timed(show: Show, place: Int, on: Span) -> Bool {
  require 0 <= place < show.numbers.size

  on.start == start_of(show, place) and on.end == on.start + show.numbers[place].running_time
}

// Whether whoever plays each of the number's parts tonight is on for the whole of it.
pub spec fn is_all_played(
  show: Show,
  number: Number,
  start: Int,
  appearances: [Appearance],
) -> Bool {
  every owner in show.cast {
    if number.parts.has(owner.id) {
      any it in appearances {
        it.performer == (owner.understudy else owner.id)
          and it.on.start == start
          and it.on.end == start + number.running_time
          and is_cast(show, number, it)
      }
    }
  }
}

// Whether the appearance is what the grid says that its performer does in the number.
pub spec fn is_cast(show: Show, number: Number, appearance: Appearance) -> Bool {
  appearance.cell.number == number.id
    and has_right_part(show, number, appearance)
    and has_pin(show, number, appearance.performer, appearance.pin)
    and has_right_pin_owner(show, number, appearance)
}

// Whether the pin was typed on its owner's part, which is the performer's own or one that they
// cover.
spec fn has_right_pin_owner(show: Show, number: Number, it: Appearance) -> Bool {
  id = it.pin_owner else return it.pin is none
  it.pin is not none
    and number.parts.get(id)?.pin == it.pin
    and (id == it.performer
      or any owner in show.cast { owner.id == id and owner.understudy == it.performer })
}

// The owner's part in the number, if it's this performer who plays it tonight.
spec fn part_for(performer: Id, owner: Performer, number: Number) -> Part? {
  if (owner.understudy else owner.id) == performer { number.parts.get(owner.id) } else { none }
}

// The role and the exit are those of one of their parts, and no other needs a microphone more. If
// one that they're covering needs it as much, they don't play their own.
spec fn has_right_part(show: Show, number: Number, it: Appearance) -> Bool {
  is_theirs = any owner in show.cast {
    owner.id == it.cell.performer
      and part_for(it.performer, owner, number) is some(part)
      and part.role == it.role
      and part.exit == it.exit
  }

  is_theirs and every owner in show.cast {
    if part_for(it.performer, owner, number) is some(part) {
      Int(it.role) < Int(part.role)
        or (it.role == part.role
          and (it.cell.performer != it.performer or owner.id == it.performer))
    }
  }
}

// Whether this is the performer's pin in the number. One of their own comes first. Failing that,
// they have the first among the parts that they're covering, and so none only if none is pinned.
pub spec fn has_pin(show: Show, number: Number, performer: Id, pin: Mic?) -> Bool {
  if number.parts.get(performer)?.pin is some(own) { return pin == own }
  if pin is none {
    every owner in show.cast { part_for(performer, owner, number)?.pin is none }
  } else {
    any seat, owner in show.cast {
      part_for(performer, owner, number)?.pin == pin and every earlier in 0..seat {
        part_for(performer, show.cast[earlier], number)?.pin is none
      }
    }
  }
}

fn appearances_in(show: Show, number: Number, on: Span) -> List<Appearance> {
  require on.end - on.start == number.running_time
  claim is_all_played(show, number, on.start, result)
  claim every it in result { it.on == on and is_cast(show, number, it) }
  claim every i, a in result {
    every j, b in result { i == j or a.performer != b.performer }
  }

  var appearances = List<Appearance>()
  for owner in show.cast {
    if number.parts.has(owner.id) and not appearances.any(it => it.performer == owner.player()) {
      appearances.push(appearance_for(show, number, owner, on))
    }
  }

  appearances
}

// What whoever plays `owner`'s part does in the number. An understudy may have another part in it
// too. They then play the one that most needs a microphone, or if there's a tie, the one that
// they're covering. A pin passes to them along with its part, but never displaces one of their own.
fn appearance_for(show: Show, number: Number, owner: Performer, on: Span) -> Appearance {
  require on.end - on.start == number.running_time
  require show.cast.has(owner) and number.parts.has(owner.id)
  claim result.performer == (owner.understudy else owner.id) and result.on == on
  claim is_cast(show, number, result)

  player = owner.player()
  owners = owners_in(show.cast, number, player)
  chief = chief_among(owners, number.parts, player) else panic("the owner is among them")
  pinned = pin_owner(show.cast, number, player)
  Appearance {
    cell: Cell { number: number.id, performer: chief },
    performer: player,
    on,
    role: number.parts[chief].role,
    exit: number.parts[chief].exit,
    pin: number.parts.get(pinned else chief)?.pin,
    pin_owner: pinned,
  }
}

// Whose parts in the number the player has tonight.
fn owners_in(cast: [Performer], number: Number, player: Id) -> List<Id> {
  cast.filter(it => it.player() == player and number.parts.has(it.id)).map(it => it.id)
}

// Whose part has the pin that's in force for the player, if they have one in the number.
pub fn pin_owner(cast: [Performer], number: Number, player: Id) -> Id? {
  if number.parts.get(player)?.pin is not none { return player }
  cast.first_where(it => it.player() == player and number.parts.get(it.id)?.pin is not none)?.id
}

// Whose part the player plays.
fn chief_among(owners: [Id], parts: Map<Id, Part>, player: Id) -> Id? {
  owners.min_by(id => 2 * Int(parts[id].role) + Int(id == player))
}

// The curtain comes down as the last number ends, whatever pause was typed after it.
pub fn Night.end(self) -> Int {
  claim result == if @numbers.is_empty() { 0 } else { @numbers[@numbers.size - 1].end }

  @numbers.last()?.end else 0
}

pub fn Night.appearance(self, number: Id, performer: Id) -> Appearance? {
  @appearances.first_where(it => it.cell.number == number and it.performer == performer)
}

pub fn Night.is_offstage(self, performer: Id, during: Span) -> Bool {
  @appearances.all(it => it.performer != performer or it.on.is_apart_from(during))
}

// A performer waits in the wing that they last left by. Before their first number, they wait in the
// one that they'll leave it by. Someone who's in no number is in neither.
pub fn Night.wing_of(self, performer: Id, time: Int) -> Wing? {
  claim (result is none) == every it in @appearances { it.performer != performer }
  claim if @is_in_order() and result is some(wing) {
    any it in @appearances {
      it.performer == performer and it.exit == wing and says_where(self, it, time)
    }
  }

  latest = @appearances.last_where(it => it.performer == performer and it.on.end <= time)
  if latest is some(appearance) { return appearance.exit }
  @appearances.first_where(it => it.performer == performer)?.exit
}

// Whether it's the last that its performer has finished by `time`, or with none finished, their
// first.
spec fn says_where(night: Night, appearance: Appearance, time: Int) -> Bool {
  every other in night.appearances {
    if other.performer == appearance.performer {
      if appearance.on.end <= time {
        other.on.end <= appearance.on.end or time < other.on.end
      } else {
        appearance.on.end <= other.on.end
      }
    }
  }
}

// When the performer is next due on stage, at or after `time`.
pub fn Night.next_entrance(self, performer: Id, time: Int) -> Appearance? {
  claim if result is some(next) {
    @appearances.has(next) and next.performer == performer and next.on.start >= time
  }

  claim every it in @appearances {
    if @is_in_order() and it.performer == performer and it.on.start >= time {
      result is some(next) and next.on.start <= it.on.start
    }
  }

  @appearances.first_where(it => it.performer == performer and it.on.start >= time)
}

// How long it takes to walk from one wing to another, which is no time if they're the same.
pub fn Night.walk(self, from: Wing, to: Wing) -> Int {
  if from == to { 0 } else { @crossing_time }
}

// A dresser's whole errand for a handover from one wing to another. It starts and ends at `home`,
// which is their own wing.
pub fn Night.errand(self, home: Wing, from: Wing, to: Wing, during: Span) -> Span {
  Span { start: during.start - @walk(home, from), end: during.end + @walk(to, home) }
}
