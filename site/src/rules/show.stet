// The show as the technician types it in. The planner reads this, and never changes it.
import unicode

// These limits keep the planner quick enough to run after every edit.
pub const max_performers = 40
pub const max_numbers = 40
pub const max_mics = 32
pub const max_dressers = 8

pub type Id = Int where 0 <= it <= 1_000_000_000
pub type Mic = Int where 1 <= it <= max_mics
pub type RunningTime = Int where 1 <= it <= 3600
pub type Pause = Int where 0 <= it <= 3600
pub type FittingTime = Int where 5 <= it <= 900, "Fitting takes from 5 to 900 seconds."
pub type CrossingTime = Int where 0 <= it <= 900, "Crossing takes from 0 to 900 seconds."

pub table Wing | label: Str    | place: Str {
  left         | "Stage left"  | "stage left"
  right        | "Stage right" | "stage right"
}

// The roles go from the one that needs a microphone most to the one that doesn't need one.
pub table Role | label: Str {
  sings        | "Sings"
  speaks       | "Speaks"
  dances       | "Dances"
}

// What one performer does in one number.
pub data Part { role: Role, exit: Wing, pin: Mic? = none }

// A performer who has an understudy is out tonight.
pub data Performer { key id: Id, name: Text, understudy: Id? = none }

// Who plays this performer's parts tonight.
pub fn Performer.player(self) -> Id { @understudy else @id }

// `parts` is by performer. `pause` is the applause, scene change or interval that follows.
pub data Number {
  key id: Id,
  title: Text,
  running_time: RunningTime,
  pause: Pause = 0,
  parts: Map<Id, Part> = Map(),
  is_skipped: Bool = false,
}

// A pause that's at least this long is an interval, and doesn't go when its number is skipped.
pub const shortest_interval = 300

pub data Dresser { key id: Id, name: Text, wing: Wing }

fn Dresser.answers_to(self, name: Str) -> Bool { unicode.name_key(@name) == unicode.name_key(name) }

pub data Show {
  title: Text,
  cast: List<Performer> = [],
  numbers: List<Number> = [],
  dressers: List<Dresser> = [],
  mic_count: Mic = 9,
  dead_mics: List<Mic> = [],
  fitting_time: FittingTime = 60,
  crossing_time: CrossingTime = 45,
  next_id: Id = 1,
}

// Names one cell of the grid.
pub data Cell { number: Id, performer: Id }

pub fn Show.performer(self, id: Id) -> edit Performer? { @cast.first_where(it => it.id == id) }

pub fn Show.number(self, id: Id) -> edit Number? { @numbers.first_where(it => it.id == id) }

pub fn Show.dresser(self, id: Id) -> edit Dresser? { @dressers.first_where(it => it.id == id) }

pub fn Show.part(self, cell: Cell) -> edit Part? {
  (try @number(cell.number)).parts.get(cell.performer)
}

pub fn Show.name_of(self, performer: Id) -> Text { @performer(performer)?.name else "Someone" }

pub fn Show.title_of(self, number: Id) -> Text { @number(number)?.title else "A number" }

pub fn Show.is_skipped(self, number: Id) -> Bool {
  claim if @has_sound_ids() {
    result == any it in @numbers { it.id == number and it.is_skipped }
  }

  @number(number)?.is_skipped == true
}

// These are in running order.
pub fn Show.skipped_numbers(self) -> List<Number> {
  claim every it in @numbers { result.has(it) == it.is_skipped }
  claim every it in result { @numbers.has(it) and it.is_skipped }

  @numbers.filter(it => it.is_skipped)
}

// The places in the running order of the numbers that aren't skipped.
pub fn Show.places_tonight(self) -> List<Int> {
  List.filled_by(@numbers.size, place => place).filter(place => not @numbers[place].is_skipped)
}

pub fn Show.working_mics(self) -> List<Mic> {
  claim every mic: Mic {
    result.has(mic) == (mic <= @mic_count and not @dead_mics.has(mic))
  }

  var working = List<Mic>()
  for mic in 1..=@mic_count {
    if not @dead_mics.has(mic) { working.push(mic) }
  }

  working
}

fn Show.new_id(edit self) -> Id {
  @next_id += 1
  @next_id - 1
}

pub fn Show.add_performer(edit self, name: Str) -> ignorable Id {
  id = @new_id()
  @cast.push(Performer { id, name })
  id
}

pub fn Show.add_number(
  edit self,
  title: Str,
  running_time: RunningTime,
  pause: Pause = 0,
) -> ignorable Id {
  id = @new_id()
  @numbers.push(Number { id, title, running_time, pause })
  id
}

pub fn Show.set_skipped(edit self, id: Id, is_skipped: Bool) {
  // It sets that number's switch, and changes nothing else.
  claim identical(self, Show { ..old self, numbers: @numbers })
  claim @numbers.size == old @numbers.size and every place, was in old @numbers {
    if (old self).has_sound_ids() {
      identical(@numbers[place], if was.id == id { Number { ..was, is_skipped } } else { was })
    }
  }

  if edit @number(id) is some(number) { number.is_skipped = is_skipped }
}

pub spec fn Show.with_skipped(self, id: Id, is_skipped: Bool) -> Show {
  var show = copy self
  show.set_skipped(id, is_skipped)
  show
}

pub fn Show.add_dresser(edit self, name: Str, wing: Wing) {
  id = @new_id()
  @dressers.push(Dresser { id, name, wing })
}

// A microphone that leaves the rack isn't remembered as dead, in case another takes its number.
pub fn Show.set_mic_count(edit self, count: Mic) {
  claim identical(self, Show { ..old self, mic_count: count, dead_mics: @dead_mics })
  claim every mic: Mic {
    @dead_mics.has(mic) == (mic <= count and (old @dead_mics).has(mic))
  }

  @mic_count = count
  @dead_mics.retain(mic => mic <= count)
}

pub fn Show.set_working(edit self, mic: Mic, is_working: Bool) {
  claim identical(self, Show { ..old self, dead_mics: @dead_mics })
  claim @dead_mics.has(mic) == not is_working
  claim every other: Mic {
    other == mic or @dead_mics.has(other) == (old @dead_mics).has(other)
  }

  @dead_mics.retain(other => other != mic)
  if not is_working { @dead_mics.push(mic) }
}

// Makes up a name that no other dresser has.
pub fn Show.hire_dresser(edit self, wing: Wing) {
  claim @dressers.size == old @dressers.size + 1 and every it in old @dressers {
    unicode.name_key(it.name) != unicode.name_key(@dressers[@dressers.size - 1].name)
  }

  var count: Int = @dressers.size + 1
  while @dressers.any(it => it.answers_to("Dresser {count}")) { count += 1 }
  @add_dresser("Dresser {count}", wing)
}

// Returns false if another dresser has the name, since nobody could then tell whose cue was whose.
pub fn Show.rename_dresser(edit self, id: Id, name: Str) -> Bool {
  claim result == every it in old @dressers {
    it.id == id or unicode.name_key(it.name) != unicode.name_key(name)
  }

  claim if not result { identical(self, old self) }

  if @dressers.any(it => it.id != id and it.answers_to(name)) { return false }
  if edit @dresser(id) is some(dresser) { dresser.name = name }
  true
}

// Anyone whom they were covering is back on, so that no part is left with nobody to play it.
pub fn Show.remove_performer(edit self, id: Id) {
  // Everyone else keeps their parts, and so their pins.
  claim @numbers.size == old @numbers.size and every place, was in old @numbers {
    every other: Id {
      other == id or @numbers[place].parts.get(other) == was.parts.get(other)
    }
  }

  @cast.retain(it => it.id != id)
  for edit number in @numbers { number.parts.retain((performer, _) => performer != id) }
  for edit performer in @cast {
    if performer.understudy == id { performer.understudy = none }
  }
}

// A role of none takes the performer out of the number. Any other keeps their exit and their pin.
// Nothing is changed in a number that's skipped.
pub fn Show.set_role(edit self, cell: Cell, role: Role?) {
  claim @numbers.size == old @numbers.size and every place, was in old @numbers {
    every owner, part in was.parts {
      now = @numbers[place].parts.get(owner)
      now == part
        or (cell == Cell { number: was.id, performer: owner }
          and now == role.map(chosen => Part { ..part, role: chosen }))
    }
  }

  claim if (old self).is_skipped(cell.number) { identical(self, old self) }

  if @performer(cell.performer) is none or @is_skipped(cell.number) { return }
  edit number = @number(cell.number) else return
  if role is some(chosen) {
    number.parts.get_or_insert(cell.performer, Part { role: chosen, exit: :left }).role = chosen
  } else {
    number.parts.retain((performer, _) => performer != cell.performer)
  }
}

pub fn Show.set_exit(edit self, cell: Cell, exit: Wing) {
  claim if (old self).is_skipped(cell.number) { identical(self, old self) }

  if @is_skipped(cell.number) { return }
  if edit @part(cell) is some(part) { part.exit = exit }
}

// The understudy takes over the sick performer's parts, along with any that they were covering.
pub fn Show.send_on(edit self, sick: Id, understudy: Id) {
  // The parts and their pins stay with their owners.
  claim identical(self, Show { ..old self, cast: @cast })

  // A fit understudy is always sent on, and nobody else is recast.
  claim @cast.size == old @cast.size and every seat, was in old @cast {
    is_replaced = sick != understudy
      and (old self).is_fit(understudy)
      and (was.id == sick or was.understudy == sick)
    @cast[seat] == if is_replaced { Performer { ..was, understudy } } else { was }
  }

  if sick == understudy or not @is_fit(understudy) { return }
  for edit performer in @cast {
    if performer.id == sick or performer.understudy == sick { performer.understudy = understudy }
  }
}

// Someone from outside joins the cast, and goes on for the sick performer.
pub fn Show.send_on_outsider(edit self, sick: Id, name: Str) {
  claim if (old self).has_sound_ids() and (old self).is_fit(sick) {
    @has_outsider_on(old self, sick)
  }

  outsider = @add_performer(name)
  @send_on(sick, outsider)
}

// Whether the only change is that a newcomer, with the next id, has all that the sick performer
// had.
pub spec fn Show.has_outsider_on(self, before: Show, sick: Id) -> Bool {
  outsider = before.next_id
  identical(self, Show { ..before, cast: @cast, next_id: @next_id })
    and @cast.size == before.cast.size + 1
    and @cast[before.cast.size].id == outsider
    and @cast[before.cast.size].understudy is none
    and every at, it in before.cast {
      @cast[at]
        == if it.id == sick or it.understudy == sick {
          Performer { ..it, understudy: outsider }
        } else {
          it
        }
    }
}

// Whether the only change is that this performer plays their own parts again.
pub spec fn Show.has_back(self, before: Show, id: Id) -> Bool {
  identical(self, Show { ..before, cast: @cast })
    and @cast.size == before.cast.size
    and every at, it in before.cast {
      @cast[at] == if it.id == id { Performer { ..it, understudy: none } } else { it }
    }
}

pub fn Show.bring_back(edit self, id: Id) {
  claim if (old self).has_sound_ids() { @has_back(old self, id) }

  if edit @performer(id) is some(performer) { performer.understudy = none }
}

pub fn Show.is_fit(self, id: Id) -> Bool { @cast.any(it => it.id == id and it.understudy is none) }

// Whether the two differ at most in running times and pauses, none of which is shorter here.
pub fn Show.is_stretched_from(self, other: Show) -> Bool {
  claim if result { @cast == other.cast and @dressers == other.dressers }
  claim if other.has_sound_ids() {
    result
      == (self == (Show { ..other, numbers: @numbers })
        and @numbers.size == other.numbers.size
        and every place, was in other.numbers { is_no_shorter(@numbers[place], was) })
  }

  var stretched = copy other
  for edit number in stretched.numbers {
    longer = @number(number.id) else return false
    number.running_time = max(number.running_time, longer.running_time)
    number.pause = max(number.pause, longer.pause)
  }

  self == stretched
}

spec fn is_no_shorter(now: Number, was: Number) -> Bool {
  now == (Number { ..was, running_time: now.running_time, pause: now.pause })
    and now.running_time >= was.running_time
    and now.pause >= was.pause
}

// The place of a number that's skipped here and wasn't `before`, if that's the only difference.
pub fn Show.newly_skipped(self, before: Show) -> Size? {
  place = try @numbers.find_where(it => it.is_skipped and not before.is_skipped(it.id))
  var put_back = copy self
  put_back.numbers[place].is_skipped = false
  if put_back == before { place } else { none }
}

// Every edit here keeps this true, but a file may have been written by hand. It lets dressers share
// a name, as they may in an older file.
pub fn Show.is_well_formed(self) -> Bool {
  claim if result { @has_sound_ids() }

  ids = @cast.map(it => it.id) + @numbers.map(it => it.id) + @dressers.map(it => it.id)
  @cast.size <= max_performers
    and @numbers.size <= max_numbers
    and @dressers.size <= max_dressers
    and Set.of(ids).size == ids.size
    and ids.all(id => id < @next_id)
    and @cast.all(it => @is_fit(it.player()))
    and @numbers.all(number => number.parts.all((id, _) => @performer(id) is not none))
}

// Whether no id is used twice, the next one is free, and each understudy is a fit member of the
// cast.
pub spec fn Show.has_sound_ids(self) -> Bool {
  (every i, a in @cast {
    every j, b in @cast { i == j or a.id != b.id }
  })
    and (every i, a in @numbers {
      every j, b in @numbers { i == j or a.id != b.id }
    })
    and (every i, a in @dressers {
      every j, b in @dressers { i == j or a.id != b.id }
    })
    and (every it in @cast { it.id < @next_id })
    and (every it in @cast {
      any player in @cast {
        player.id == (it.understudy else it.id) and player.understudy is none
      }
    })
    and every number in @numbers { not number.parts.has(@next_id) }
}

// Whether the two differ at most in the show's title, its numbers' titles and people's names.
pub spec fn Show.is_renaming_of(self, other: Show) -> Bool {
  @mic_count == other.mic_count
    and @dead_mics == other.dead_mics
    and @fitting_time == other.fitting_time
    and @crossing_time == other.crossing_time
    and @cast.size == other.cast.size
    and @numbers.size == other.numbers.size
    and @dressers.size == other.dressers.size
    and (every at, it in other.cast { @cast[at] == Performer { ..it, name: @cast[at].name } })
    and (every at, it in other.numbers {
      identical(@numbers[at], Number { ..it, title: @numbers[at].title })
    })
    and every at, it in other.dressers {
      @dressers[at] == Dresser { ..it, name: @dressers[at].name }
    }
}
