// What a repair looks up over and over, worked out once. A need goes by its position in
// `needs.all`.
import ./needs { Need, Needs }
import ./night { Night }
import ./plot { Handover }
import ./show { Cell, Id, Mic }
import ./slots { Chance, all_chances }

// What matters most after pins and voices: few handovers, or staying close to the agreed plot or to
// the one before a skip. `Score.beats` has the order for each.
pub type Goal = few_handovers | as_agreed | as_before

// Two microphones that are on one person at once.
pub data Double { performer: Id, lower: Mic, higher: Mic }

// What to stay close to: an earlier plot, in tonight's terms.
pub data Guide {
  mics: Map<Cell, Mic>,
  doubles: List<Double> = [],
  // Each of these could be made tonight, if it were the only one.
  handovers: List<Handover> = [],
}

// What's lost if a need goes without, from least to most. A kept pin is one that has been met.
pub type Stake = speech | song | pin | kept_pin

pub type Puzzle {
  // Each one's `last_mic` is the guide's.
  pub readonly needs: Needs,
  pub readonly goal: Goal,
  pub readonly guide: Guide,
  // By need. The search is quicker for having the first two in lists of their own.
  pub readonly seats: List<u8>,
  pub readonly numbers: List<u8>,
  pub readonly stakes: List<Stake>,
  // By need, the guide's microphone for it, unless that's dead or a pin is in the way.
  pub readonly homes: List<Mic?>,
  // By seat, whether the guide has them wearing two microphones.
  pub readonly has_doubles: List<Bool>,
  // The microphone, giver and receiver of each of the guide's handovers.
  pub readonly routes: Set<(Mic, Id, Id)>,
  // By giver's seat and then by receiver's, in order.
  pub readonly chances: List<List<List<Chance>>>,
  // The same and then by number, the first number that a handover after that one is in time for.
  reaches: List<List<List<Size>>>,
}

pub fn Puzzle.new(night: Night, goal: Goal, guide: Guide, kept_pins: Set<Cell>) -> Puzzle {
  needs = Needs.of(night, guide.mics)
  chances =
    needs.waits.map(giver => needs.waits.map(receiver => all_chances(night, giver, receiver)))
  Puzzle {
    goal,
    guide,
    seats: needs.all.map(it => u8(it.seat)),
    numbers: needs.all.map(it => u8(it.number)),
    stakes: needs.all.map(it => stake_of(it, kept_pins)),
    homes: needs.all.map(it => home_of(needs, it)),
    has_doubles: needs.performers.map(id => guide.doubles.any(it => it.performer == id)),
    routes: Set.of(guide.handovers.map(it => (it.mic, it.giver, it.receiver))),
    reaches: chances.map(of_giver => of_giver.map(it => reaches_of(night, it))),
    chances,
    needs,
  }
}

// Whether two seats have a chance for a handover between these two numbers.
pub fn Puzzle.has_chance(self, giver: u8, receiver: u8, after: u8, before: u8) -> Bool {
  @reaches[giver][receiver][after] <= before
}

fn reaches_of(night: Night, chances: [Chance]) -> List<Size> {
  night.numbers.map(on => {
    end = chances.first_where(it => it.during.start >= on.end)?.during.end else night.end()
    night.numbers.partition_point(it => it.start < end)
  })
}

fn stake_of(need: Need, kept_pins: Set<Cell>) -> Stake {
  it = need.appearance
  if it.pin is none {
    return if it.role == :sings { :song } else { :speech }
  }

  if kept_pins.has(it.cell) { :kept_pin } else { :pin }
}

fn home_of(needs: Needs, need: Need) -> Mic? {
  mic = try need.last_mic
  is_pinned_away =
    needs.next_by_pin[need.number][mic] is some(at) and needs.all[at].number == need.number
  if need.appearance.pin is none and needs.night.mics.has(mic) and not is_pinned_away {
    mic
  } else {
    none
  }
}
