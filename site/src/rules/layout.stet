// A plot under repair: a track for each microphone, with the needs that it serves in turn. Unlike a
// draft, it can be changed anywhere, and may call for a handover that there's no time for.
import ./night { Span }
import ./planner { Preset, Steps }
import ./plot { Handover }
import ./puzzle { Double, Goal, Puzzle }
import ./ranking { Losses }
import ./show { Cell, Mic, max_mics, max_numbers }
import ./slots { Slot }
import ./timetable { Entry, Pass, Timetable }

// The track for the needs that go without. Every other track has its microphone's number.
pub type Track = Int where 0 <= it <= max_mics
pub const bench: Track = 0

// Boundary n comes just before tonight's number n, and there's one more after the last.
pub type Boundary = Int where 0 <= it <= max_numbers + 1

// A need's position, or `nobody`. The search's busiest tables hold these, so it isn't an optional.
pub type At = i32
pub const nobody: At = -1

// Two needs that follow each other in a track. A track's first link is from nobody, and its last is
// to nobody.
pub data Link { mic: Mic, from_need: At, to_need: At }

// A link is doubled if someone has to wear two microphones for it.
pub type Fit = tidy | doubled | impossible

// What's wrong with a layout that has no broken link. All but the losses and the handovers are
// counted against the guide.
pub data Score {
  losses: Losses,
  second_mics: Int,
  changed_parts: Int,
  handovers: Int,
  // The handovers that the guide doesn't have, at any time.
  new_routes: Int,
}

// Losses matter most, and the goal puts the rest in order.
pub fn Score.beats(self, other: Score, goal: Goal) -> Bool {
  if @losses != other.losses { return @losses < other.losses }
  match goal {
    :few_handovers => (@second_mics, @handovers, @changed_parts)
      < (other.second_mics, other.handovers, other.changed_parts)
    :as_agreed => (@second_mics, @changed_parts, @handovers, @new_routes)
      < (other.second_mics, other.changed_parts, other.handovers, other.new_routes)
    :as_before => (@changed_parts, @second_mics, @new_routes)
      < (other.changed_parts, other.second_mics, other.new_routes)
  }
}

pub type Layout {
  // By need.
  pub readonly tracks: List<Track>,
  // The links whose handovers have no time, and those that put a second microphone on someone.
  pub readonly broken: List<Link> = [],
  pub readonly doubled: List<Link> = [],
  timetable: Timetable = Timetable(),
  pub readonly boundary_count: Boundary,
  // By `place`, the needs on either side of that boundary.
  befores: List<At>,
  afters: List<At>,
  // By need, the same performer's nearest ones that have a microphone.
  earlier: List<At>,
  later: List<At>,
}

// Puts each part on its microphone where it can, and makes the `handovers` that still serve.
pub fn Layout.of(
  puzzle: Puzzle,
  mics: Map<Cell, Mic>,
  handovers: [Handover],
  edit effort: Int,
) -> Layout {
  var tracks = List<Track>(), taken = Set<(Mic, Size)>()
  for at, need in puzzle.needs.all {
    pin = need.appearance.pin
    wanted = if puzzle.stakes[at] == :kept_pin { pin } else { mics.get(need.appearance.cell) }
    if wanted is some(mic)
        and (pin else mic) == mic
        and puzzle.needs.night.mics.has(mic)
        and not taken.has((mic, need.number)) {
      taken.add((mic, need.number))
      tracks.push(mic)
    } else {
      tracks.push(bench)
    }
  }

  boundary_count = puzzle.needs.night.numbers.size + 1
  by_boundary = List.filled(((puzzle.needs.night.mics.max() else 0) + 1) * boundary_count, nobody)
  by_need = List.filled(tracks.size, nobody)
  var layout = Layout {
    tracks,
    boundary_count,
    befores: by_boundary,
    afters: by_boundary,
    earlier: by_need,
    later: by_need,
  }

  layout.index(puzzle)
  layout.book(puzzle, handovers, edit effort)
  layout
}

// A position in a table that's by track and then by boundary.
pub fn Layout.place(self, track: Track, boundary: Boundary) -> Int {
  track * @boundary_count + boundary
}

pub fn Layout.place_count(self) -> Size { @afters.size }

pub fn Layout.before(self, track: Track, boundary: Boundary) -> At {
  @befores[@place(track, boundary)]
}

pub fn Layout.after(self, track: Track, boundary: Boundary) -> At {
  @afters[@place(track, boundary)]
}

pub fn Layout.holder(self, track: Track, number: Boundary) -> At {
  first = @after(track, number)
  if first == @after(track, number + 1) { nobody } else { first }
}

// Two tracks trade the needs that they have from one boundary to another.
pub data Trade { one: Track, other: Track, start: Boundary, end: Boundary }

pub fn Layout.make(edit self, puzzle: Puzzle, trade: Trade, edit effort: Int) {
  for number in trade.start..trade.end {
    (first, second) = (@holder(trade.one, number), @holder(trade.other, number))
    if first != nobody { @tracks[first] = trade.other }
    if second != nobody { @tracks[second] = trade.one }
  }

  @index(puzzle)
  var timetable = replace(edit @timetable, Timetable())
  timetable.revise(it => {
    is_linked = @tracks[it.to_need] != bench
      and @before(@tracks[it.to_need], puzzle.needs.all[it.to_need].number) == it.from_need
    if is_linked { @pass(puzzle, it.from_need, it.to_need, it.is_tidy) } else { none }
  })

  @timetable = timetable
  @book(puzzle, [], edit effort)
}

// The bench can hold many needs in one number, so a trade sees none of them. This lets the next one
// see a single seat's.
pub fn Layout.call_up(edit self, puzzle: Puzzle, seat: Size) {
  for at, need in puzzle.needs.all {
    if need.seat == seat and @tracks[at] == bench { @enter(At(at), need.number) }
  }

  @fill_gaps(bench)
}

fn Layout.index(edit self, puzzle: Puzzle) {
  all = puzzle.needs.all
  @befores.fill(nobody)
  @afters.fill(nobody)
  var nearest = List.filled(puzzle.needs.performers.size, Int(nobody))
  for at, need in all {
    @earlier[at] = At(nearest[need.seat])
    if @tracks[at] == bench { continue }
    nearest[need.seat] = At(at)
    @enter(At(at), need.number)
  }

  nearest.fill(nobody)
  for at, need in reverse all {
    @later[at] = At(nearest[need.seat])
    if @tracks[at] != bench { nearest[need.seat] = At(at) }
  }

  for mic in puzzle.needs.night.mics { @fill_gaps(mic) }
}

fn Layout.enter(edit self, at: At, number: Boundary) {
  place = @place(@tracks[at], number)
  (@afters[place], @befores[place + 1]) = (at, at)
}

fn Layout.fill_gaps(edit self, track: Track) {
  (first, last) = (@place(track, 0), @place(track, @boundary_count - 1))
  for boundary in first..last {
    if @befores[boundary + 1] == nobody { @befores[boundary + 1] = @befores[boundary] }
  }

  for boundary in reverse first..last {
    if @afters[boundary] == nobody { @afters[boundary] = @afters[boundary + 1] }
  }
}

// How a link would fit, if the dressers had nothing else to do.
pub fn Layout.fit(self, puzzle: Puzzle, from_need: At, to_need: At) -> Fit {
  if from_need == nobody {
    return if to_need == nobody or @earlier[to_need] == nobody { :tidy } else { :doubled }
  }

  if to_need == nobody {
    return if @later[from_need] == nobody { :tidy } else { :doubled }
  }

  numbers = puzzle.numbers
  (giver, receiver) = (puzzle.seats[from_need], puzzle.seats[to_need])
  (after, before) = (max(from_need, @earlier[to_need]), @due(from_need, to_need))
  if giver == receiver {
    return if before == to_need { :tidy } else { :doubled }
  }

  if puzzle.has_chance(giver, receiver, numbers[after], numbers[before]) { return :tidy }
  if puzzle.has_chance(giver, receiver, numbers[from_need], numbers[to_need]) {
    :doubled
  } else {
    :impossible
  }
}

// The receiver's need, or any sooner one for which the giver has another microphone.
fn Layout.due(self, from_need: At, to_need: At) -> At {
  if @later[from_need] == nobody { to_need } else { min(to_need, @later[from_need]) }
}

fn Layout.pass(self, puzzle: Puzzle, from_need: Size, to_need: Size, is_tidy: Bool) -> Pass {
  all = puzzle.needs.all
  after: Int = if is_tidy { max(At(from_need), @earlier[to_need]) } else { from_need }
  before: Int = if is_tidy { @due(At(from_need), At(to_need)) } else { to_need }
  within = Span { start: all[after].appearance.on.end, end: all[before].appearance.on.start }
  Pass {
    from_need,
    to_need,
    giver: all[from_need].seat,
    receiver: all[to_need].seat,
    within,
    is_tidy,
  }
}

// Finds times for the handovers that have none, starting with any of these that serve.
fn Layout.book(edit self, puzzle: Puzzle, handovers: [Handover], edit effort: Int) {
  all = puzzle.needs.all

  // A layout is indexed and booked together, so this pays for both. The needs are gone through for
  // each, the index has an entry for every track at every boundary, and each handover that's
  // adopted is compared with those before it. The timetable charges for the times that it looks
  // for.
  for_needs = 2 * all.size
  for_index = puzzle.needs.night.mics.size * @boundary_count / 2
  for_adopting = handovers.size * handovers.size / 2
  effort -= for_needs + for_index + for_adopting
  for it in handovers { @adopt(puzzle, it) }

  var fits = List<Fit?>.filled(all.size, none)
  for it in @timetable.entries {
    fits[it.pass.to_need] = if it.pass.is_tidy { :tidy } else { :doubled }
  }

  (@broken, @doubled) = ([], [])
  for at, need in all {
    mic = Mic.of(@tracks[at]) else continue
    link = Link { mic, from_need: @before(mic, need.number), to_need: At(at) }
    match fits[at] else @book_link(puzzle, link, edit effort) {
      :tidy => {}
      :doubled => @doubled.push(link)
      :impossible => @broken.push(link)
    }

    if @after(mic, need.number + 1) == nobody and @later[at] != nobody {
      @doubled.push(Link { mic, from_need: At(at), to_need: nobody })
    }
  }
}

fn Layout.book_link(edit self, puzzle: Puzzle, link: Link, edit effort: Int) -> Fit {
  fit = @fit(puzzle, link.from_need, link.to_need)
  if fit == :impossible or not is_handover(puzzle, link.from_need, link.to_need) { return fit }
  (from_need, to_need) = (Size(link.from_need), Size(link.to_need))
  if fit == :tidy and @timetable.add(puzzle, @pass(puzzle, from_need, to_need, true), edit effort) {
    return :tidy
  }

  if @timetable.add(puzzle, @pass(puzzle, from_need, to_need, false), edit effort) {
    :doubled
  } else {
    :impossible
  }
}

pub fn is_handover(puzzle: Puzzle, from_need: At, to_need: At) -> Bool {
  from_need != nobody and to_need != nobody and puzzle.seats[from_need] != puzzle.seats[to_need]
}

// Books the handover as it is, if it makes a link that has none yet.
fn Layout.adopt(edit self, puzzle: Puzzle, it: Handover) {
  (needs, night) = (puzzle.needs, puzzle.needs.night)
  boundary = night.numbers.partition_point(on => on.start < it.during.end)
  to_need = Size.of(@after(it.mic, boundary)) else return
  from_need = Size.of(@before(it.mic, boundary)) else return
  if needs.all[from_need].appearance.performer != it.giver
      or needs.all[to_need].appearance.performer != it.receiver
      or @timetable.entries.any(entry => entry.pass.to_need == to_need) {
    return
  }

  dresser = night.dressers.find(it.dresser) else panic("it's one of tonight's handovers")
  slot = Slot { during: it.during, from: it.from, to: it.to, dresser, errand: it.errand(night) }
  for is_tidy in [true, false] {
    if @timetable.put(Entry { pass: @pass(puzzle, from_need, to_need, is_tidy), slot }) { return }
  }
}

// The same tracks, with these handovers wherever they serve, and the others booked around them.
pub fn Layout.with_handovers(
  self,
  puzzle: Puzzle,
  handovers: [Handover],
  edit effort: Int,
) -> Layout {
  var layout = Layout { ..self, timetable: Timetable() }
  layout.book(puzzle, handovers, edit effort)
  layout
}

pub fn Layout.steps(self, puzzle: Puzzle) -> Steps {
  require @broken.is_empty()

  needs = puzzle.needs
  Steps {
    presets: needs.night.mics.filter_map(mic => Preset {
      mic,
      performer: (try needs.all.get(@after(mic, 0))).appearance.performer,
    }),
    handovers: @timetable.in_order()
      .map(it => needs.handover(@mic_of(it), it.pass.giver, it.pass.receiver, it.slot)),
  }
}

fn Layout.mic_of(self, entry: Entry) -> Mic { Mic(@tracks[entry.pass.to_need]) }

data Wear { mic: Mic, worn: Span }

// By seat, what they wear, in the order that it's put on.
fn Layout.wardrobe(self, puzzle: Puzzle) -> List<List<Wear>> {
  needs = puzzle.needs
  var all = List.filled(needs.performers.size, List<Wear>())
  for mic in needs.night.mics {
    first = needs.all.get(@after(mic, 0)) else continue
    all[first.seat].push(Wear { mic, worn: Span { start: 0, end: needs.night.end() } })
  }

  for it in @timetable.in_order() {
    mic = @mic_of(it)
    given =
      all[it.pass.giver].find_last_where(wear => wear.mic == mic) else panic("the giver has it")
    all[it.pass.giver][given].worn.end = it.slot.during.start
    all[it.pass.receiver].push(Wear {
      mic,
      worn: Span { start: it.slot.during.end, end: needs.night.end() },
    })
  }

  all
}

// This goes by what's worn, as a plot does. So someone who has two microphones uses the newer.
pub fn Layout.score(self, puzzle: Puzzle, edit effort: Int) -> Score {
  require @broken.is_empty()

  (needs, wardrobe) = (puzzle.needs, @wardrobe(puzzle))
  effort -= 3 * needs.all.size
  var losses = Losses {}, changed_parts = 0
  for at, need in needs.all {
    it = need.appearance
    mic = wardrobe[need.seat].last_where(
      wear => wear.worn.start <= it.on.start
        and it.on.end <= wear.worn.end
        and (it.pin else wear.mic) == wear.mic
    )?.mic
    changed_parts += Int(mic != need.last_mic)
    if mic is none { losses.add(it, puzzle.stakes[at] == :kept_pin) }
  }

  Score {
    losses,
    second_mics: count_doubles(puzzle, wardrobe),
    changed_parts,
    handovers: @timetable.entries.size,
    new_routes: @timetable.entries.count(
      it => not puzzle.routes.has(
        (@mic_of(it), needs.performers[it.pass.giver], needs.performers[it.pass.receiver])
      )
    ),
  }
}

// It counts even if the first comes off just as the second has gone on, but not if the guide has
// it.
fn count_doubles(puzzle: Puzzle, wardrobe: [List<Wear>]) -> Int {
  var count = 0
  for seat, all in wardrobe {
    for a in all {
      for b in all {
        if a.mic >= b.mic or a.worn.start > b.worn.end or b.worn.start > a.worn.end { continue }
        double = Double { performer: puzzle.needs.performers[seat], lower: a.mic, higher: b.mic }
        if not puzzle.guide.doubles.has(double) { count += 1 }
      }
    }
  }

  count
}
