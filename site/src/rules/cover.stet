// What it means for the show when an understudy goes on.
import ./changes
import ./night { Night }
import ./production { Production }
import ./show { Cell, Id, Mic, Number, Role, Show }

// The numbers in which someone has more than one part tonight, and can play only one.
pub fn clashes(show: Show, player: Id) -> List<Number> {
  owners = show.cast.filter(it => it.player() == player)
  show.numbers.filter(
    number => not number.is_skipped and owners.count(it => number.parts.has(it.id)) > 1
  )
}

pub data GridPart { cell: Cell, role: Role }

// The sung and spoken parts that nobody plays tonight, in running order. Whoever has one of them
// plays another part in that number.
pub fn cuts(show: Show, night: Night) -> List<GridPart> {
  claim every it: GridPart {
    result.has(it) == (it.role != :dances and is_unplayed(show, night, it))
  }

  unplayed(show, night).filter(it => it.role != :dances)
}

fn unplayed(show: Show, night: Night) -> List<GridPart> {
  claim every it in result { is_unplayed(show, night, it) }
  claim every it: GridPart {
    if is_unplayed(show, night, it) { result.has(it) }
  }

  played = Set.of(night.appearances.map(it => it.cell))
  show.numbers.flat_map(number => parts_in(show, number)).filter(it => not played.has(it.cell))
}

fn parts_in(show: Show, number: Number) -> List<GridPart> {
  claim every it: GridPart { result.has(it) == is_part_of(show, number, it) }

  if number.is_skipped { return [] }
  show.cast.filter(it => number.parts.has(it.id)).map(owner => GridPart {
    cell: Cell { number: number.id, performer: owner.id },
    role: number.parts[owner.id].role,
  })
}

// Whether it's a part in one of tonight's numbers, and nobody appears in it.
spec fn is_unplayed(show: Show, night: Night, part: GridPart) -> Bool {
  (every it in night.appearances { it.cell != part.cell })
    and any number in show.numbers { is_part_of(show, number, part) }
}

spec fn is_part_of(show: Show, number: Number, part: GridPart) -> Bool {
  number.id == part.cell.number
    and not number.is_skipped
    and number.parts.get(part.cell.performer)?.role == part.role
    and any owner in show.cast { owner.id == part.cell.performer }
}

// A count of parts.
pub data Voices { sung: Int = 0, spoken: Int = 0 }

pub fn Voices.among(roles: [Role]) -> Voices {
  Voices { sung: roles.count(it => it == :sings), spoken: roles.count(it => it == :speaks) }
}

pub fn Voices.is_empty(self) -> Bool { @sung == 0 and @spoken == 0 }

// Such as "2 sung parts and 1 spoken part".
pub fn Voices.in_words(self) -> Text {
  sung = @sung.with_noun("sung part", "sung parts")
  spoken = @spoken.with_noun("spoken part", "spoken parts")
  if @spoken == 0 { sung } else if @sung == 0 { spoken } else { "{sung} and {spoken}" }
}

// A pin on a covered part that isn't in force, because the understudy has another in that number.
pub data SetAside { cell: Cell, mic: Mic, understudy: Id, instead: Mic }

// These are in running order.
pub fn pins_set_aside(show: Show, night: Night) -> List<SetAside> {
  claim every number in show.numbers {
    every it: SetAside {
      if is_set_aside(show, night, number, it) { result.has(it) }
    }
  }

  claim every it in result {
    any number in show.numbers { is_set_aside(show, night, number, it) }
  }

  show.numbers.flat_map(number => set_aside_in(show, night, number))
}

fn set_aside_in(show: Show, night: Night, number: Number) -> List<SetAside> {
  claim every it: SetAside { result.has(it) == is_set_aside(show, night, number, it) }

  var pins = List<SetAside>()
  for owner in show.cast {
    understudy = owner.understudy else continue
    mic = number.parts.get(owner.id)?.pin else continue
    instead = night.appearance(number.id, understudy)?.pin else continue
    cell = Cell { number: number.id, performer: owner.id }
    if instead != mic { pins.push(SetAside { cell, mic, understudy, instead }) }
  }

  pins
}

spec fn is_set_aside(show: Show, night: Night, number: Number, it: SetAside) -> Bool {
  number.id == it.cell.number
    and number.parts.get(it.cell.performer)?.pin == it.mic
    and night.appearance(number.id, it.understudy)?.pin == it.instead
    and it.instead != it.mic
    and any owner in show.cast {
      owner.id == it.cell.performer and owner.understudy == it.understudy
    }
}

// How the whole night would go with a given understudy.
pub data Outlook {
  cut: Voices,
  uncovered: Voices,
  // These have a pin that isn't met.
  dancers_uncovered: Int,
  dances_cut: Int,
  handovers: Int,
  pins_set_aside: Int,
  // This is none if no plot has been agreed.
  changed_parts: Int?,
}

// Less is better. A part is lost to the audience whether it's cut or uncovered. A pin
// that's set aside or a part that has changed costs them nothing, so those don't count.
pub fn Outlook.rank(self) -> (Int, Int, Int, Int) {
  songs = @cut.sung + @uncovered.sung
  speeches = @cut.spoken + @uncovered.spoken + @dancers_uncovered
  (songs, speeches, @dances_cut, @handovers)
}

pub fn outlook(production: Production, sick: Id, understudy: Id) -> Outlook {
  var show = copy production.show
  show.send_on(sick, understudy)
  plot = production.revised(show).plot()
  roles_cut = unplayed(show, plot.night).map(it => it.role)
  roles_uncovered = plot.uncovered().map(it => it.role)
  Outlook {
    cut: Voices.among(roles_cut),
    uncovered: Voices.among(roles_uncovered),
    dancers_uncovered: roles_uncovered.count(it => it == :dances),
    dances_cut: roles_cut.count(it => it == :dances),
    handovers: plot.handovers.size,
    pins_set_aside: pins_set_aside(show, plot.night).size,
    changed_parts: production.agreed.map(
      it => changes.changed_parts(it.show, it.plot(), show, plot).size
    ),
  }
}
