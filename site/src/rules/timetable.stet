// When a layout's handovers happen. Unlike a diary, it takes them in any order, and lets them go.
import ./night { Night, Span }
import ./puzzle { Puzzle }
import ./slots { Chance, Slot }

// How many handovers may be booked again to make room for one.
const most_bumps = 8

// A handover to be booked, from one need to a later one, and so from one seat to another. It's tidy
// if neither is to wear two microphones for it.
pub data Pass {
  from_need: Size,
  to_need: Size,
  giver: Size,
  receiver: Size,
  within: Span,
  is_tidy: Bool,
}

pub data Entry { pass: Pass, slot: Slot }

// Whether this takes a microphone off the other's receiver, and so has to come first.
fn Pass.precedes(self, other: Pass) -> Bool {
  @giver == other.receiver and @from_need < other.to_need and @is_tidy and other.is_tidy
}

fn Pass.shares_seat(self, other: Pass) -> Bool {
  @giver == other.giver
    or @giver == other.receiver
    or @receiver == other.giver
    or @receiver == other.receiver
}

fn Entry.clashes(self, other: Entry) -> Bool {
  if @slot.dresser == other.slot.dresser and not @slot.errand.is_apart_from(other.slot.errand) {
    return true
  }

  if @pass.precedes(other.pass) and other.slot.during.start < @slot.during.end { return true }
  if other.pass.precedes(@pass) and @slot.during.start < other.slot.during.end { return true }
  @pass.shares_seat(other.pass) and not @slot.during.is_apart_from(other.slot.during)
}

// Whether it could clash with the pass, if that's made during this stretch.
fn Entry.is_near(self, pass: Pass, during: Span) -> Bool {
  (@slot.errand.end > during.start or pass.precedes(@pass))
    and (@slot.errand.start < during.end or @pass.precedes(pass))
}

pub type Timetable { pub readonly entries: List<Entry> = [] }

pub fn Timetable.new() -> Timetable { Timetable {} }

pub fn Timetable.in_order(self) -> List<Entry> { @entries.sorted_by(it => it.slot.during.start) }

// Returns false, and changes nothing, if it's at the wrong time for its pass or for another entry.
pub fn Timetable.put(edit self, entry: Entry) -> Bool {
  if not entry.is_in_time() or @entries.any(it => it.clashes(entry)) { return false }
  @entries.push(entry)
  true
}

fn Entry.is_in_time(self) -> Bool {
  @pass.within.start <= @slot.during.start and @slot.during.end <= @pass.within.end
}

// Gives each entry its pass as that now stands, and lets it go if it has none that it suits.
pub fn Timetable.revise(edit self, revised: fn(Pass) -> Pass?) {
  var kept = List<Entry>()
  for entry in replace(edit @entries, []) {
    var it = entry
    it.pass = revised(it.pass) else continue
    if it.is_in_time() { kept.push(it) }
  }

  @entries = kept
}

// Books a time for the pass, and may bump others to new times. Returns false, and changes nothing,
// if it finds no way to fit them all.
pub fn Timetable.add(edit self, puzzle: Puzzle, pass: Pass, edit effort: Int) -> Bool {
  var entry = @best_entry(puzzle, pass, [], edit effort) else return false
  if @put(entry) { return true }
  var trial = copy self, bumped = List<Pass>(), placed = List<Size>()
  for _ in 0..most_bumps {
    effort -= trial.entries.size
    bumped.extend(trial.entries.filter(it => it.clashes(entry)).map(it => it.pass))
    trial.entries.retain(it => not it.clashes(entry))
    trial.entries.push(entry)
    placed.push(entry.pass.to_need)
    next = bumped.pop() else {
      self = trial
      return true
    }

    entry = trial.best_entry(puzzle, next, placed, edit effort) else break
  }

  false
}

// The entry that bumps fewest others, then has the least walking, and then is earliest. It counts
// for more to bump one that has just been `placed`, or two could go on bumping each other.
fn Timetable.best_entry(
  self,
  puzzle: Puzzle,
  pass: Pass,
  placed: [Size],
  edit effort: Int,
) -> Entry? {
  night = puzzle.needs.night
  var best: Entry? = none, best_rank = (0, 0, 0)
  for chance in puzzle.chances[pass.giver][pass.receiver] {
    if chance.during.start < pass.within.start { continue }
    if chance.during.end > pass.within.end or (best is not none and best_rank.0 == 0) { break }
    (start, end) =
      (chance.during.start - night.crossing_time, chance.during.end + night.crossing_time)

    var near = List<Size>()
    for at, it in @entries {
      if it.is_near(pass, Span { start, end }) { near.push(at) }
    }

    effort -= (@entries.size + near.size * night.dressers.size) / 4
    for dresser in 0..night.dressers.size {
      rivals = near.filter(
        at => @entries[at].slot.dresser == dresser or @entries[at].pass.shares_seat(pass)
      )
      for entry in @openings(night, pass, chance, dresser, rivals) {
        effort -= 2 + rivals.size
        bumps = rivals.sum(at => {
          rival = @entries[at]
          if rival.clashes(entry) {
            1 + 2 * placed.count(it => it == rival.pass.to_need)
          } else {
            0
          }
        })

        rank = (bumps, entry.slot.errand.end - entry.slot.errand.start, entry.slot.during.start)
        if best is none or rank < best_rank { (best, best_rank) = (entry, rank) }
      }
    }
  }

  best
}

// The times worth trying for one dresser: straight after each rival, and as soon as the chance
// comes.
fn Timetable.openings(
  self,
  night: Night,
  pass: Pass,
  chance: Chance,
  dresser: Size,
  rivals: [Size],
) -> List<Entry> {
  out = night.walk(night.dressers[dresser].wing, chance.from)
  soonest = max(out, chance.during.start)
  latest = chance.during.end - chance.time_needed(night)
  var starts = rivals.map(at => {
    rival = @entries[at].slot
    if rival.dresser == dresser { rival.errand.end + out } else { rival.during.end }
  })

  starts.push(soonest)
  starts.filter_map(start => {
    if start < soonest or start > latest { return none }
    Entry { pass, slot: chance.slot_at(night, start, dresser) }
  })
}
