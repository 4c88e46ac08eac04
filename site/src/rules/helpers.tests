import random
import ./night { Night, Span }
import ./planner { Steps }
import ./plot { Handover, Plot }
import ./production { Production }
import ./show { Id, Mic, Number, Part, Pause, Performer, Role, RunningTime, Show, Wing }
import ./sketch

pub const ana: Id = 1
pub const bo: Id = 2
pub const cy: Id = 3
pub const di: Id = 4

// The id of the one dresser, who's stage left.
pub const lou: Id = 5

// A show for Ana, Bo, Cy and Di, in which fitting takes 60 seconds and crossing takes 30. Each
// number is its running time, the pause after it, and its parts as sketch.add reads them.
pub fn quartet(mic_count: Mic, numbers: [(RunningTime, Pause, Str)]) -> Show {
  var show = Show { title: "Quartet", mic_count, fitting_time: 60, crossing_time: 30 }
  for name in ["Ana", "Bo", "Cy", "Di"] { show.add_performer(name) }
  show.add_dresser("Lou", :left)
  for place, (running_time, pause, parts) in numbers {
    sketch.add(edit show, "Number {place + 1}", running_time, pause, parts)
  }

  show
}

// What a generated show is made from. The ranges are small, so that needs often compete.
pub data Recipe {
  mic_count: Few,
  dead_mic: Few?,
  dressers: (Wing?, Wing?),
  numbers: List<(Length, Gap, [Casting?; 6])>,
  understudy: (Six, Six)?,
}

pub data Casting { role: Role, exit: Wing, pin: Few?, is_pin_kept: Bool }
pub type Few = Int where 1 <= it <= 4
pub type Six = Int where 1 <= it <= 6
pub type Length = Int where 1 <= it <= 5
pub type Gap = Int where 0 <= it <= 4

// Fitting takes 6 seconds and crossing 3, and the other times are multiples of 3, so that many
// handovers only just fit.
pub fn Recipe.show(self) -> Show {
  var show = Show { title: "Generated", mic_count: @mic_count, fitting_time: 6, crossing_time: 3 }
  for name in ["A", "B", "C", "D", "E", "F"] { show.add_performer(name) }
  if @dead_mic is some(mic) { show.dead_mics.push(mic) }
  for wanted in [@dressers.0, @dressers.1] {
    if wanted is some(wing) { show.add_dresser("Dresser", wing) }
  }

  for place, (length, gap, castings) in @numbers[..min(10, @numbers.size)] {
    show.add_number("Number {place + 1}", 3 * length, 3 * gap)
    for seat, casting in castings {
      it = casting else continue
      pin = if it.is_pin_kept { it.pin.map(mic => Mic(mic)) } else { none }
      show.numbers[place].parts[seat + 1] = Part { role: it.role, exit: it.exit, pin }
    }
  }

  if @understudy is some((sick, understudy)) { show.send_on(sick, understudy) }
  show
}

// The show with two more understudies sent on, so that one person often has several parts.
pub fn Recipe.show_with(self, absences: [(Six, Six); 2]) -> Show {
  var show = @show()
  for (sick, understudy) in absences { show.send_on(sick, understudy) }
  show
}

// Whether the owner's part goes on, by the README's rule and straight from the grid.
pub fn is_played(show: Show, number: Number, owner: Performer) -> Bool {
  player = owner.understudy else owner.id
  theirs = show.cast.filter(it => (it.understudy else it.id) == player and number.parts.has(it.id))
  theirs.min_by(it => (Int(number.parts[it.id].role), it.id == player)) == owner
}

// Where a generated production comes from. A file may hold any plot that keeps the rules, such as
// one that the planner would improve on, or would never have made.
pub type Origin =
  | planned(Recipe)
  | written(Recipe, wearers: [Six; 4], handovers: List<Scribble>)
  | revue(seed: u16)

// A handover to make at the first chance from `start`, if there's one.
pub data Scribble { mic: Few, receiver: Six, dresser: Few, start: u8, overrun: Gap }

pub fn Origin.production(self) -> Production {
  match self {
    :planned(recipe) => Production.of(recipe.show())
    :revue(seed) => Production.of(made_up_revue(seed))
    :written(recipe, wearers, handovers) => {
      show = recipe.show()
      var plot = Plot(Night.of(show))
      for place, wearer in wearers { _ = plot.preset(place + 1, wearer) }
      for scribble in handovers { scribble.add_to(edit plot) }
      Production { show, steps: Steps.of(plot) }
    }
  }
}

fn Scribble.add_to(self, edit plot: Plot) {
  night = copy plot.night
  giver = plot.stints.last_where(it => it.mic == @mic)?.performer else return
  dresser = night.dressers.get(@dresser % 2) else return
  for start in Int(@start)..night.end() {
    from = night.wing_of(giver, start) else return
    to = night.wing_of(@receiver, start) else return
    during = Span { start, end: start + night.fitting_time + night.walk(from, to) + @overrun }
    handover = Handover { mic: @mic, giver, receiver: @receiver, from, to, during, dresser }
    if plot.hand_over(handover) { return }
  }
}

// Fourteen performers and nine microphones, with too little time for the search to be sure of the
// best plot.
fn made_up_revue(seed: u16) -> Show {
  var show = Show { title: "Made up" }, dice = random.new(seed)
  for count in 1..=14 { show.add_performer("Performer {count}") }
  for count in 0..=dice.below(2) { show.hire_dresser(Wing.all[count]) }
  for place in 0..12 {
    show.add_number("Number {place + 1}", 60 + 10 * dice.below(18), 15 * dice.below(5))
    for performer in 1..=14 {
      role = Role.all.get(dice.below(6)) else continue
      pin = if dice.below(30) == 0 { Mic.of(1 + dice.below(9)) } else { none }
      show.numbers[place].parts[performer] = Part { role, exit: Wing.all[dice.below(2)], pin }
    }
  }

  show
}
