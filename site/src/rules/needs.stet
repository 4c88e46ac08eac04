// What the planner looks up over and over, worked out once. Here a performer goes by their `seat`,
// which is a position in these tables.
import ./night { Appearance, Night, Span }
import ./plot { Handover }
import ./show { Cell, Id, Mic, Wing, max_mics }

// An appearance that needs a microphone. `number` is its place among tonight's, and `last_mic` is
// what the part had in the previous plot.
pub data Need {
  appearance: Appearance,
  seat: Size,
  number: Size,
  last_mic: Mic?,
  agreed_mic: Mic?,
  is_agreed_uncovered: Bool,
}

// Two microphones that are on one person at once.
pub data Double { performer: Id, lower: Mic, higher: Mic }

// What the search is to stay close to: the agreed plot, in tonight's terms.
pub data Guide {
  mics: Map<Cell, Mic>,
  uncovered: Set<Cell>,
  doubles: List<Double>,
  // Each of these could be made tonight, if it were the only one.
  handovers: List<Handover>,
}

// A stretch that a performer spends in one wing.
pub data Wait { during: Span, wing: Wing }

pub data Needs {
  night: Night,
  // These are in running order. Within a number, pins come first, then singers, then speakers.
  all: List<Need>,
  performers: List<Id>,
  // Each seat's waits, in order.
  waits: List<List<Wait>>,
  // By number and then by seat, the position in `all` of that performer's first need from then on.
  next_by_seat: List<List<Size?>>,
  // By number and then by microphone, the same for the first need that it's pinned to.
  next_by_pin: List<List<Size?>>,
  // The same for the first that it's pinned to or agreed for.
  next_by_agreed: List<List<Size?>>,
  is_guided: Bool,
  agreed_doubles: List<Double>,
  // By microphone, the guide's handovers.
  agreed_handovers: List<List<Handover>>,
  // By dresser, the errands for those, in order.
  agreed_errands: List<List<Span>>,
}

pub fn Needs.of(night: Night, last_mics: Map<Cell, Mic>, guide: read Guide? = none) -> Needs {
  var performers = List<Id>(), all = List<Need>()
  for appearance in night.appearances {
    if not appearance.needs_mic() { continue }
    if not performers.has(appearance.performer) { performers.push(appearance.performer) }
    all.push(Need {
      appearance,
      seat: performers.find(appearance.performer) else panic("they've just been seated"),
      number: night.numbers.find(appearance.on) else panic("an appearance lasts for a number"),
      last_mic: last_mics.get(appearance.cell),
      agreed_mic: guide?.mics.get(appearance.cell),
      is_agreed_uncovered: guide?.uncovered.has(appearance.cell) else false,
    })
  }

  all.sort_by(it => (it.number, it.appearance.pin is none, Int(it.appearance.role)))
  handovers = guide?.handovers else []
  Needs {
    night,
    waits: performers.map(performer => waits_of(night, performer)),
    next_by_seat: first_from_each_number(night, all, performers.size, it => it.seat),
    next_by_pin: first_from_each_number(night, all, max_mics + 1, it => it.appearance.pin),
    next_by_agreed: first_from_each_number(
      night,
      all,
      max_mics + 1,
      it => if it.appearance.pin is none { it.agreed_mic } else { it.appearance.pin },
    ),
    is_guided: guide is not none,
    agreed_doubles: guide?.doubles else [],
    agreed_handovers: List.filled_by(max_mics + 1, mic => handovers.filter(it => it.mic == mic)),
    agreed_errands: night.dressers.map(dresser => {
      handovers
        .filter(it => it.dresser == dresser)
        .map(it => it.errand(night))
        .sorted_by(it => it.start)
    }),
    all,
    performers,
  }
}

// Whether the agreed plot has these two microphones on this seat at once.
pub fn Needs.is_agreed_double(self, seat: Size, one: Mic, other: Mic) -> Bool {
  @agreed_doubles.has(Double {
    performer: @performers[seat],
    lower: min(one, other),
    higher: max(one, other),
  })
}

// Whether it's the need's agreed microphone, which its performer was to wear along with another.
pub fn Needs.is_doubled(self, need: Need, mic: Mic) -> Bool {
  need.agreed_mic == mic
    and @agreed_doubles.any(
      it => it.performer == need.appearance.performer and (it.lower == mic or it.higher == mic)
    )
}

// When the seat's last wait ends, of those that have time for a fitting by the deadline.
pub fn Needs.last_chance(self, seat: Size, deadline: Int) -> Int {
  wait = @waits[seat].last_where(it => it.during.start + @night.fitting_time <= deadline)
  min(deadline, wait?.during.end else 0)
}

fn waits_of(night: Night, performer: Id) -> List<Wait> {
  theirs = night.appearances.filter(it => it.performer == performer)
  var waits = List<Wait>(), start = 0, wing = theirs[0].exit
  for appearance in theirs {
    waits.push(Wait { during: Span { start, end: appearance.on.start }, wing })
    (start, wing) = (appearance.on.end, appearance.exit)
  }

  waits.push(Wait { during: Span { start, end: night.end() }, wing })
  waits.filter(it => it.during.end - it.during.start >= night.fitting_time)
}

fn first_from_each_number(
  night: Night,
  needs: [Need],
  key_count: Size,
  key_of: fn(Need) -> Int?,
) -> List<List<Size?>> {
  var firsts = List.filled(night.numbers.size, List<Size?>.filled(key_count, none))
  for position, need in reverse needs {
    key = key_of(need) else continue
    for number in 0..=need.number { firsts[number][key] = position }
  }

  firsts
}
