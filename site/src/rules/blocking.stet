// Where everyone and every microphone is at one second of the show, on a plan of the stage. The
// plan is drawn as a performer sees it, with the audience at the top and stage left on the left.
import ./night { Appearance }
import ./plot { Handover, Plot }
import ./show { Dresser, Id, Mic, Show, Wing }

pub const width = 1200
pub const wing_width = 290
const top = 100
const row_height = 72
const column_width = 90
const wing_columns = 3
const stage_columns = 6

// A small company stands this far upstage, and a large one needs the whole depth.
const most_setback = 60

pub data Point { x: Int, y: Int }

pub type Zone = stage | wing(Wing) | crossover

pub data Figure { key id: Id, name: Text, zone: Zone, at: Point, appearance: Appearance? = none }

// A microphone that's with a dresser has no wearer.
pub data Pack { key mic: Mic, at: Point, wearer: Id? }

pub data Blocking { performers: List<Figure>, dressers: List<Figure>, packs: List<Pack> }

// The passage behind the stage runs along this line, below the wings' last row.
pub fn crossover_y(show: Show) -> Int {
  top + row_height * max(4, show.cast.size.ceil_div(wing_columns)) + 25
}

pub fn at(show: Show, plot: Plot, time: Int) -> Blocking {
  Blocking {
    performers: show.cast.filter_map(it => place_performer(show, plot, it.id, time)),
    dressers: show.dressers.map(it => place_dresser(show, plot, it, time)),
    packs: plot.night.mics.filter_map(mic => place_pack(show, plot, mic, time)),
  }
}

// It's none for someone who isn't in tonight's show.
fn place_performer(show: Show, plot: Plot, id: Id, time: Int) -> Figure? {
  name = show.name_of(id)
  on_stage = plot.night.appearances.filter(it => it.on.has(time)).sorted_by(it => Int(it.role))
  if on_stage.find_where(it => it.performer == id) is some(place) {
    return Figure {
      id,
      name,
      zone: :stage,
      at: stage_spot(place, on_stage.size),
      appearance: on_stage[place],
    }
  }

  wing = try plot.night.wing_of(id, time)
  Figure { id, name, zone: :wing(wing), at: wing_spot(show, id, wing) }
}

// Each row is centered, and the singers come first, so they're at the front.
fn stage_spot(place: Int, count: Int) -> Point {
  (row, column) = (place / stage_columns, place % stage_columns)
  in_row = min(stage_columns, count - row * stage_columns)
  setback = if count <= 3 * stage_columns { most_setback } else { 20 }
  Point {
    x: width / 2 + (2 * column + 1 - in_row) * column_width / 2,
    y: top + setback + row * row_height,
  }
}

// Everyone has a spot of their own in each wing, so nobody shuffles when someone else comes or
// goes.
fn wing_spot(show: Show, id: Id, wing: Wing) -> Point {
  place = show.cast.find_where(it => it.id == id) else panic("only the cast wait in the wings")
  in_wing(wing, 55 + place % wing_columns * column_width, top + place / wing_columns * row_height)
}

fn in_wing(wing: Wing, from_wall: Int, y: Int) -> Point {
  Point { x: if wing == :left { from_wall } else { width - from_wall }, y }
}

fn place_dresser(show: Show, plot: Plot, dresser: Dresser, time: Int) -> Figure {
  errand = plot.handovers.first_where(
    it => it.dresser.id == dresser.id and it.errand(plot.night).has(time)
  )
  (zone, spot) = if errand is some(handover) {
    on_errand(show, plot, handover, time)
  } else {
    at_post(show, dresser)
  }

  Figure { id: dresser.id, name: dresser.name, zone, at: spot }
}

fn at_post(show: Show, dresser: Dresser) -> (Zone, Point) {
  place = show.dressers.count(it => it.wing == dresser.wing and it.id < dresser.id)
  (:wing(dresser.wing), in_wing(dresser.wing, 55 + place * 66, crossover_y(show)))
}

// The drawing gives half of the fitting time to each performer.
fn on_errand(show: Show, plot: Plot, it: Handover, time: Int) -> (Zone, Point) {
  night = plot.night
  unclipped_at = it.during.start + night.fitting_time / 2
  crossing = night.crossing_time
  if time < it.during.start {
    return crossing_from(show, it.dresser.wing, time - it.errand(night).start, crossing)
  }

  if time < unclipped_at { return beside(show, it.giver, it.from) }
  if time < unclipped_at + night.walk(it.from, it.to) {
    return crossing_from(show, it.from, time - unclipped_at, crossing)
  }

  if time < it.during.end { return beside(show, it.receiver, it.to) }
  crossing_from(show, it.to, time - it.during.end, crossing)
}

fn beside(show: Show, performer: Id, wing: Wing) -> (Zone, Point) {
  spot = wing_spot(show, performer, wing)
  (:wing(wing), Point { x: spot.x + if wing == :left { 42 } else { -42 }, y: spot.y - 8 })
}

fn crossing_from(show: Show, wing: Wing, elapsed: Int, crossing_time: Int) -> (Zone, Point) {
  walked = (width - wing_width) * elapsed / crossing_time
  (:crossover, in_wing(wing, wing_width / 2 + walked, crossover_y(show)))
}

// It's none for a microphone that stays in the rack.
fn place_pack(show: Show, plot: Plot, mic: Mic, time: Int) -> Pack? {
  if plot.handovers.first_where(it => it.mic == mic and it.during.has(time)) is some(handover) {
    (_, spot) = on_errand(show, plot, handover, time)
    return Pack { mic, at: Point { x: spot.x + 15, y: spot.y - 15 }, wearer: none }
  }

  stint = try plot.stints.last_where(it => it.mic == mic and it.worn.start <= time)
  spot = (try place_performer(show, plot, stint.performer, time)).at
  is_second =
    plot.stints.any(it => it.performer == stint.performer and it.mic < mic and it.worn.has(time))
  Pack {
    mic,
    at: Point { x: spot.x + if is_second { -17 } else { 17 }, y: spot.y - 15 },
    wearer: stint.performer,
  }
}
