// What the planner and the repair look up over and over, worked out once. Here a performer goes by
// their `seat`, which is a position in these tables.
import ./night { Appearance, Night }
import ./plot { Handover }
import ./show { Cell, Id, Mic, max_mics }
import ./slots { Slot, Wait, waits_of }

// An appearance that needs a microphone. `number` is its place among tonight's, and `last_mic` is
// what the part had in the previous plot.
pub data Need { appearance: Appearance, seat: Size, number: Size, last_mic: Mic? }

pub data Needs {
  night: Night,
  // These are in running order. Within a number, pins come first, then singers, then speakers.
  all: List<Need>,
  performers: List<Id>,
  // Each seat's waits, in order.
  waits: List<List<Wait>>,
  // By number and then by seat, the position in `all` of that performer's first need from then on.
  next_by_seat: List<List<Size?>>,
  // By number and then by microphone, the same for the first need that it's pinned to.
  next_by_pin: List<List<Size?>>,
}

pub fn Needs.of(night: Night, last_mics: Map<Cell, Mic>) -> Needs {
  var performers = List<Id>(), all = List<Need>()
  for appearance in night.appearances {
    if not appearance.needs_mic() { continue }
    if not performers.has(appearance.performer) { performers.push(appearance.performer) }
    all.push(Need {
      appearance,
      seat: performers.find(appearance.performer) else panic("they've just been seated"),
      number: night.numbers.find(appearance.on) else panic("an appearance lasts for a number"),
      last_mic: last_mics.get(appearance.cell),
    })
  }

  all.sort_by(it => (it.number, it.appearance.pin is none, Int(it.appearance.role)))
  Needs {
    night,
    waits: performers.map(performer => waits_of(night, performer)),
    next_by_seat: first_from_each_number(night, all, performers.size, it => it.seat),
    next_by_pin: first_from_each_number(night, all, max_mics + 1, it => it.appearance.pin),
    all,
    performers,
  }
}

// When the seat's last wait ends, of those that have time for a fitting by the deadline.
pub fn Needs.last_chance(self, seat: Size, deadline: Int) -> Int {
  wait = @waits[seat].last_where(it => it.during.start + @night.fitting_time <= deadline)
  min(deadline, wait?.during.end else 0)
}

// The handover between two seats that's booked for this slot.
pub fn Needs.handover(self, mic: Mic, giver: Size, receiver: Size, slot: Slot) -> Handover {
  Handover {
    mic,
    giver: @performers[giver],
    receiver: @performers[receiver],
    from: slot.from,
    to: slot.to,
    during: slot.during,
    dresser: @night.dressers[slot.dresser],
  }
}

fn first_from_each_number(
  night: Night,
  needs: [Need],
  key_count: Size,
  key_of: fn(Need) -> Int?,
) -> List<List<Size?>> {
  var firsts = List.filled(night.numbers.size, List<Size?>.filled(key_count, none))
  for position, need in reverse needs {
    key = key_of(need) else continue
    for number in 0..=need.number { firsts[number][key] = position }
  }

  firsts
}
