import random
import ./night { Appearance, Night, Span }
import ./planner { Steps }
import ./plot { Handover, Plot }
import ./production { Production }
import ./puzzle { Guide, Puzzle }
import ./row { set_pin }
import ./sample
import ./show { Cell, Id, Mic, Number, Part, Pause, Performer, Role, RunningTime, Show, Wing }
import ./sketch

pub const ana: Id = 1
pub const bo: Id = 2
pub const cy: Id = 3
pub const di: Id = 4

// The id of the one dresser, who's stage left.
pub const lou: Id = 5

// A show for Ana, Bo, Cy and Di, in which fitting takes 60 seconds and crossing takes 30. Each
// number is its running time, the pause after it, and its parts as sketch.add reads them.
pub fn quartet(mic_count: Mic, numbers: [(RunningTime, Pause, Str)]) -> Show {
  var show = Show { title: "Quartet", mic_count, fitting_time: 60, crossing_time: 30 }
  for name in ["Ana", "Bo", "Cy", "Di"] { show.add_performer(name) }
  show.add_dresser("Lou", :left)
  for place, (running_time, pause, parts) in numbers {
    sketch.add(edit show, "Number {place + 1}", running_time, pause, parts)
  }

  show
}

// The show with the numbers at these places in the running order skipped.
pub fn skipping(take show: Show, places: [Size]) -> Show {
  for place in places { show.numbers[place].is_skipped = true }
  show
}

pub fn add_overture(edit show: Show) {
  show.add_number("Overture", 100)
  show.numbers.insert(0, show.numbers.remove(show.numbers.size - 1))
}

// What a generated show is made from. The ranges are small, so that needs often compete.
pub data Recipe {
  mic_count: Few,
  dead_mic: Few?,
  dressers: (Wing?, Wing?),
  numbers: List<(Length, Gap, [Casting?; 6])>,
  understudy: (Six, Six)?,
  // Places in the running order, counting from 1.
  skipped: [Six?; 2],
}

pub data Casting { role: Role, exit: Wing, pin: Few?, is_pin_kept: Bool }
pub type Few = Int where 1 <= it <= 4
pub type Six = Int where 1 <= it <= 6
pub type Length = Int where 1 <= it <= 5
pub type Gap = Int where 0 <= it <= 4

// Fitting takes 6 seconds and crossing 3, and the other times are multiples of 3, so that many
// handovers only just fit.
pub fn Recipe.show(self) -> Show {
  var show = Show { title: "Generated", mic_count: @mic_count, fitting_time: 6, crossing_time: 3 }
  for name in ["A", "B", "C", "D", "E", "F"] { show.add_performer(name) }
  if @dead_mic is some(mic) { show.dead_mics.push(mic) }
  for wanted in [@dressers.0, @dressers.1] {
    if wanted is some(wing) { show.add_dresser("Dresser", wing) }
  }

  for place, (length, gap, castings) in @numbers[..min(10, @numbers.size)] {
    id = show.add_number("Number {place + 1}", 3 * length, 3 * gap)
    show.set_skipped(id, @skipped.any(it => it == place + 1))
    for seat, casting in castings {
      it = casting else continue
      pin = if it.is_pin_kept { it.pin.map(mic => Mic(mic)) } else { none }
      show.numbers[place].parts[seat + 1] = Part { role: it.role, exit: it.exit, pin }
    }
  }

  if @understudy is some((sick, understudy)) { show.send_on(sick, understudy) }
  show
}

// The show with two more understudies sent on, so that one person often has several parts.
pub fn Recipe.show_with(self, absences: [(Six, Six); 2]) -> Show {
  var show = @show()
  for (sick, understudy) in absences { show.send_on(sick, understudy) }
  show
}

// Whether the owner's part goes on, by the README's rule and straight from the grid.
pub fn is_played(show: Show, number: Number, owner: Performer) -> Bool {
  player = owner.understudy else owner.id
  theirs = show.cast.filter(it => (it.understudy else it.id) == player and number.parts.has(it.id))
  theirs.min_by(it => (Int(number.parts[it.id].role), it.id == player)) == owner
}

// Where a generated production comes from. A file may hold any plot that keeps the rules, such as
// one that the planner would improve on, or would never have made.
pub type Origin =
  | planned(Recipe)
  | written(Recipe, wearers: [Six; 4], handovers: List<Scribble>)
  | revue(seed: u16)

// A handover to make at the first chance from `start`, if there's one.
pub data Scribble { mic: Few, receiver: Six, dresser: Few, start: u8, overrun: Gap }

pub fn Origin.production(self) -> Production {
  match self {
    :planned(recipe) => Production.of(recipe.show())
    :revue(seed) => Production.of(made_up_revue(seed))
    :written(recipe, wearers, handovers) => {
      show = recipe.show()
      var plot = Plot(Night.of(show))
      for place, wearer in wearers { _ = plot.preset(place + 1, wearer) }
      for scribble in handovers { scribble.add_to(edit plot) }
      Production { show, steps: Steps.of(plot) }
    }
  }
}

fn Scribble.add_to(self, edit plot: Plot) {
  night = copy plot.night
  giver = plot.stints.last_where(it => it.mic == @mic)?.performer else return
  dresser = night.dressers.get(@dresser % 2) else return
  for start in Int(@start)..night.end() {
    from = night.wing_of(giver, start) else return
    to = night.wing_of(@receiver, start) else return
    during = Span { start, end: start + night.fitting_time + night.walk(from, to) + @overrun }
    handover = Handover { mic: @mic, giver, receiver: @receiver, from, to, during, dresser }
    if plot.hand_over(handover) { return }
  }
}

// Fourteen performers and nine microphones, with too little time for the search to be sure of the
// best plot.
fn made_up_revue(seed: u16) -> Show {
  var show = Show { title: "Made up" }, dice = random.new(seed)
  for count in 1..=14 { show.add_performer("Performer {count}") }
  for count in 0..=dice.below(2) { show.hire_dresser(Wing.all[count]) }
  for place in 0..12 {
    show.add_number("Number {place + 1}", 60 + 10 * dice.below(18), 15 * dice.below(5))
    for performer in 1..=14 {
      role = Role.all.get(dice.below(6)) else continue
      pin = if dice.below(30) == 0 { Mic.of(1 + dice.below(9)) } else { none }
      show.numbers[place].parts[performer] = Part { role, exit: Wing.all[dice.below(2)], pin }
    }
  }

  show
}

// One of the edits that the page can make. A `u8` picks a performer, a number or a dresser.
pub type Edit =
  | toggle_mic(Few)
  | resize_rack(is_larger: Bool)
  | set_role(number: u8, performer: u8, role: Role?)
  | turn_exit(appearance: u8)
  | pin(appearance: u8, mic: Few?)
  | retime(number: u8, length: Length, gap: Gap)
  | set_times(fitting: Gap, crossing: Gap)
  | move_to_end(number: u8)
  | remove_number(u8)
  | toggle_skip(number: u8)
  | remove_performer(u8)
  | send_on(sick: u8, understudy: u8?)
  | bring_back(u8)
  | hire(Wing)
  | move_dresser(u8)
  | dismiss(u8)
  | rename_all

pub type Edits = List<Edit> where it.size <= 4

fn pick<T: Copy>(items: [T], choice: u8) -> T? { items.get(choice % max(1, items.size)) }

// The production after the edit. It's none if the edit is refused, or has nothing to work on.
pub fn Edit.made_to(self, before: Production) -> Production? {
  var show = copy before.show
  (cast, numbers) = (show.cast.map(it => it.id), show.numbers.map(it => it.id))
  match self {
    :toggle_mic(mic) => show.set_working(mic, show.dead_mics.has(mic))
    :resize_rack(is_larger) =>
      show.set_mic_count(try Mic.of(show.mic_count + if is_larger { 1 } else { -1 }))
    :set_role(number, performer, role) => show.set_role(
      Cell { number: try pick(numbers, number), performer: try pick(cast, performer) },
      role,
    )
    :turn_exit(choice) => {
      edit part = try show.part((try pick(Night.of(show).appearances, choice)).cell)
      part.exit = Wing.all[1 - Int(part.exit)]
    }
    :pin(choice, mic) => {
      appearance = try pick(Night.of(show).appearances, choice)
      if mic is some(wanted) { return before.pinned([appearance], wanted) }
      set_pin(edit show, appearance, none)
    }
    :retime(choice, length, gap) => {
      edit number = try show.number(try pick(numbers, choice))
      number.running_time = max(1, number.running_time + 3 * (length - 2))
      number.pause = max(0, number.pause + 3 * (gap - 1))
    }
    :set_times(fitting, crossing) => {
      show.fitting_time = max(5, show.fitting_time + fitting - 2)
      show.crossing_time = max(0, show.crossing_time + crossing - 2)
    }
    :move_to_end(choice) => {
      moved = try pick(numbers, choice)
      show.numbers.sort_by(it => it.id == moved)
    }
    :remove_number(choice) => show.numbers.retain(it => it.id != pick(numbers, choice))
    :toggle_skip(choice) => {
      id = try pick(numbers, choice)
      show.set_skipped(id, not show.is_skipped(id))
    }
    :remove_performer(choice) => show.remove_performer(try pick(cast, choice))
    :send_on(choice, understudy) => {
      sick = try pick(cast.filter(id => show.is_fit(id)), choice)
      if understudy is some(other) {
        show.send_on(sick, try pick(cast, other))
      } else {
        show.send_on_outsider(sick, "Outsider {show.next_id}")
      }
    }
    :bring_back(choice) => show.bring_back(try pick(cast.filter(id => not show.is_fit(id)), choice))
    :hire(wing) => show.hire_dresser(wing)
    :move_dresser(choice) => {
      edit dresser = try show.dressers.get(choice % max(1, show.dressers.size))
      dresser.wing = Wing.all[1 - Int(dresser.wing)]
    }
    :dismiss(choice) => {
      leaving = (try pick(show.dressers, choice)).id
      show.dressers.retain(it => it.id != leaving)
    }
    :rename_all => {
      for edit it in show.cast { it.name += "a" }
      for edit it in show.numbers { it.title += "a" }
      for edit it in show.dressers { it.name += "a" }
    }
  }

  before.revised(show)
}

pub fn after_edits(take production: Production, edits: [Edit]) -> Production {
  for it in edits { production = it.made_to(production) else continue }
  production
}

pub fn edited(before: Production, make_change: fn(edit Show)) -> Production {
  var show = copy before.show
  make_change(edit show)
  before.revised(show)
}

pub fn agreed_sample() -> Production { Production.of(sample.revue()).with_plot_agreed() }

// The planner's own plot. It stops before the repair, so where anyone goes without, the page's plot
// may cover more. `Production.of` gives that one.
pub fn unrepaired_plot(show: Show) -> Plot {
  night = Night.of(show)
  planner.follow(night, planner.plan(night))
}

// How many pins, singers and speakers go without, in the README's order. These two are counted
// here, apart from the ranking that they check.
pub fn misses(plot: Plot) -> (Int, Int, Int) {
  missed = plot.uncovered()
  (
    missed.count(it => it.pin is not none),
    missed.count(it => it.role == :sings),
    missed.count(it => it.role == :speaks),
  )
}

pub fn misses_and_handovers(plot: Plot) -> ((Int, Int, Int), Int) {
  (misses(plot), plot.handovers.size)
}

// A show of any size, in which a part is sung, spoken or danced with odds of one in `odds` each.
// Unless they're given, each number's running time and pause are drawn too.
pub fn big_show(
  seed: Int,
  performers: Int,
  numbers: Int,
  mic_count: Mic,
  dressers: Int,
  odds: Int,
  times: (Int, Int)? = none,
) -> Show {
  var show = Show { title: "Big", mic_count }, dice = random.new(seed)
  for count in 1..=performers { show.add_performer("P{count}") }
  for count in 0..dressers { show.hire_dresser(Wing.all[count % 2]) }
  for place in 0..numbers {
    (running_time, pause) = times else (150 + 10 * dice.below(12), 10 + 5 * dice.below(4))
    show.add_number("N{place + 1}", running_time, pause)
    for performer in 1..=performers {
      role = Role.all.get(dice.below(odds)) else continue
      show.numbers[place].parts[performer] = Part { role, exit: Wing.all[dice.below(2)] }
    }
  }

  show
}

// A puzzle with nothing to stay close to.
pub fn puzzle_of(show: Show) -> Puzzle {
  Puzzle(Night.of(show), :few_handovers, Guide { mics: Map() }, Set())
}

pub fn first_appearance(production: Production, performer: Int) -> Appearance {
  production.plot().night.appearances.first_where(it => it.performer == performer)
    else panic("they're on")
}

pub fn routes(plot: Plot) -> List<(Mic, Int, Int, Str, Str)> {
  plot.handovers.map(it => (it.mic, it.giver, it.receiver, it.from.label, it.to.label))
}

pub fn met_pins(plot: Plot) -> List<Cell> {
  plot.night.appearances
    .filter(it => it.pin is some(mic) and plot.mic_for(it) == mic)
    .map(it => it.cell)
}

pub fn mics_in_use(plot: Plot) -> List<Mic?> {
  plot.night.appearances.filter(it => it.needs_mic()).map(it => plot.mic_for(it))
}

pub fn wears_two(production: Production) -> Bool {
  stints = production.plot().stints
  stints.any(
    a => stints.any(
      b => a.performer == b.performer
        and a.mic != b.mic
        and a.worn.start <= b.worn.start <= a.worn.end
    )
  )
}

pub const song = Part { role: :sings, exit: :left }

// Six performers share three microphones for seven numbers, with an hour between each.
pub fn roomy_show(next_singer: fn() -> Int) -> Show {
  var show = Show { title: "Roomy", mic_count: 3 }
  for name in ["A", "B", "C", "D", "E", "F"] { show.add_performer(name) }
  show.add_dresser("Lou", :left)
  for place in 0..7 {
    show.add_number("Number", 100, 3600)
    for _ in 0..3 { show.numbers[place].parts[next_singer()] = song }
  }

  show
}
