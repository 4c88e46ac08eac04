// Tonight's performance: the show laid out in time, with the understudies on. Times are seconds
// from curtain up.
import ./show { Cell, CrossingTime, Dresser, FittingTime, Id, Mic, Number, Part, Role, Show, Wing }

// The time from `start` up to, but not including, `end`.
pub data Span { start: Int, end: Int }

pub fn Span.is_apart_from(self, other: Span) -> Bool { @end <= other.start or other.end <= @start }

pub fn Span.has(self, time: Int) -> Bool { @start <= time < @end }

// One person on stage for one number. `cell` is the part that they play, which for an understudy is
// someone else's.
pub data Appearance { cell: Cell, performer: Id, on: Span, role: Role, exit: Wing, pin: Mic? }
  where on.start < on.end

// A dancer needs a microphone only if one has been pinned on them.
pub fn Appearance.needs_mic(self) -> Bool { @role != :dances or @pin is not none }

pub data Night {
  numbers: List<Span>,
  appearances: List<Appearance>,
  mics: List<Mic>,
  dressers: List<Dresser>,
  fitting_time: FittingTime,
  crossing_time: CrossingTime,
}

pub fn Night.of(show: Show) -> Night {
  var numbers = List<Span>(), appearances = List<Appearance>(), start = 0
  for number in show.numbers {
    on = Span { start, end: start + number.running_time }
    numbers.push(on)
    appearances.append(appearances_in(show, number, on))
    start = on.end + number.pause
  }

  Night {
    numbers,
    appearances,
    mics: show.working_mics(),
    dressers: show.dressers,
    fitting_time: show.fitting_time,
    crossing_time: show.crossing_time,
  }
}

// A part in a number, with whose it is and who has to play it tonight.
data Duty { owner: Id, player: Id, part: Part }

fn appearances_in(show: Show, number: Number, on: Span) -> List<Appearance> {
  require on.start < on.end

  duties = show.cast.filter_map(owner => {
    part = try number.parts.get(owner.id)
    Duty { owner: owner.id, player: owner.understudy else owner.id, part }
  })

  duties.filter(duty => duty == chief_duty(duties, duty.player)).map(duty => Appearance {
    cell: Cell { number: number.id, performer: duty.owner },
    performer: duty.player,
    on,
    role: duty.part.role,
    exit: duty.part.exit,
    pin: pin_for(duties, duty.player),
  })
}

// An understudy may already be in a number that they're covering. They then play the part that most
// needs a microphone, and the one that they're covering if there's a tie.
fn chief_duty(duties: [Duty], player: Id) -> Duty? {
  theirs = duties.filter(duty => duty.player == player)
  theirs.min_by(duty => (Int(duty.part.role), duty.owner == player))
}

// A pin passes to an understudy along with its part, but never displaces one of their own.
fn pin_for(duties: [Duty], player: Id) -> Mic? {
  pinned = duties.filter(duty => duty.player == player and duty.part.pin is not none)
  chosen = try pinned.min_by(duty => duty.owner != player)
  chosen.part.pin
}

pub fn Night.end(self) -> Int { @numbers.last()?.end else 0 }

pub fn Night.appearance(self, number: Id, performer: Id) -> Appearance? {
  @appearances.first_where(it => it.cell.number == number and it.performer == performer)
}

pub fn Night.is_offstage(self, performer: Id, during: Span) -> Bool {
  @appearances.all(it => it.performer != performer or it.on.is_apart_from(during))
}

// A performer waits in the wing that they last left by. Before their first number, they wait in the
// one that they'll leave it by. Someone who's in no number is in neither.
pub fn Night.wing_of(self, performer: Id, time: Int) -> Wing? {
  latest = @appearances.last_where(it => it.performer == performer and it.on.end <= time)
  if latest is some(appearance) { return appearance.exit }
  @appearances.first_where(it => it.performer == performer)?.exit
}

// When the performer is next due on stage, at or after `time`.
pub fn Night.next_entrance(self, performer: Id, time: Int) -> Appearance? {
  @appearances.first_where(it => it.performer == performer and it.on.start >= time)
}

// How long it takes to walk from one wing to another, which is no time if they're the same.
pub fn Night.walk(self, from: Wing, to: Wing) -> Int {
  if from == to { 0 } else { @crossing_time }
}
