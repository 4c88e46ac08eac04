// Why someone is uncovered, and what might be done about it.
import ./night { Appearance }
import ./plot { Plot }
import ./production { Production }
import ./ranking { Tally }
import ./show { Id, Mic, Pause, Show, Wing, max_dressers }

pub type Reason = dead_pin(Mic) | pin_out_of_reach(Mic) | all_in_use | no_dresser | no_time

pub fn reason_for(plot: Plot, uncovered: Appearance) -> Reason {
  night = plot.night
  if uncovered.pin is some(mic) {
    return if night.mics.has(mic) { :pin_out_of_reach(mic) } else { :dead_pin(mic) }
  }

  in_use = night.appearances.count(it => it.on == uncovered.on and plot.live_mic(it) is not none)
  if in_use == night.mics.size {
    :all_in_use
  } else if night.dressers.is_empty() {
    :no_dresser
  } else {
    :no_time
  }
}

pub type Remedy = mend(Mic) | add_mic | add_dresser(Wing) | pause(after: Id, seconds: Pause)

pub fn Remedy.apply(self, edit show: Show) {
  match self {
    :mend(mic) => show.set_working(mic, true)
    :add_mic => if Mic.of(show.mic_count + 1) is some(count) { show.set_mic_count(count) }
    :add_dresser(wing) => if show.dressers.size < max_dressers { show.hire_dresser(wing) }
    :pause(after, seconds) => if edit show.number(after) is some(number) { number.pause = seconds }
  }
}

// Each costs a whole replanning, so only this many numbers have a longer pause tried before them.
const max_pauses_tried = 3

// The remedies that are worth trying. Each inner list holds alternatives, with the mildest first,
// of which only the first that helps should be offered.
pub fn candidates(show: Show, uncovered: [Appearance]) -> List<List<Remedy>> {
  var all = List<List<Remedy>>()
  if uncovered.is_empty() { return all }
  places = show.places_tonight()
  for turn in 1..places.size {
    is_short = uncovered.any(it => it.cell.number == show.numbers[places[turn]].id)
    if is_short and all.size < max_pauses_tried { all.push(longer_pauses(show, places[turn - 1])) }
  }

  all.push([:add_dresser(:left), :add_dresser(:right)])
  dead = show.dead_mics.sorted_by(mic => not uncovered.any(it => it.pin == mic))
  all.push([if dead.first() is some(mic) { :mend(mic) } else { :add_mic }])
  all
}

// These are long enough for a handover in one wing, and for one across the stage.
fn longer_pauses(show: Show, place: Size) -> List<Remedy> {
  number = show.numbers[place]
  lengths: List<Int> = [show.fitting_time, show.fitting_time + show.crossing_time]
  lengths.filter(it => it > number.pause).map(it => Remedy.pause(number.id, Pause(it)))
}

// A remedy that has been tried, and how many parts would still be uncovered.
pub data Offer { remedy: Remedy, still_uncovered: Size }

// It's none unless the remedy covers more parts, and costs no singer or pin.
pub fn try_out(production: Production, remedy: Remedy) -> Offer? {
  var show = copy production.show
  remedy.apply(edit show)
  (before, after) = (production.plot(), production.revised(show).plot())
  still_uncovered = after.uncovered().size
  if still_uncovered >= before.uncovered().size or Tally.of(before) < Tally.of(after) {
    return none
  }

  Offer { remedy, still_uncovered }
}
