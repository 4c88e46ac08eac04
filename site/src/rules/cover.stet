// What it means for the show when an understudy goes on.
import ./night { Night }
import ./production { Production }
import ./show { Id, Mic, Number, Show }

// The numbers in which someone has more than one part tonight, and can play only one.
pub fn clashes(show: Show, player: Id) -> List<Number> {
  owners = show.cast.filter(it => it.player() == player)
  show.numbers.filter(number => owners.count(it => number.parts.has(it.id)) > 1)
}

// A pin on a covered part that isn't in force, because the understudy has another in that number.
pub data WaitingPin { number: Id, mic: Mic }

pub fn waiting_pins(show: Show, night: Night, owner: Id) -> List<WaitingPin> {
  player = show.performer(owner)?.understudy else return []
  show.numbers.filter_map(number => {
    mic = try number.parts.get(owner)?.pin
    if night.appearance(number.id, player)?.pin == mic { return none }
    WaitingPin { number: number.id, mic }
  })
}

// How the night would go with a given understudy. Less is better. Someone from the cast can't play
// two parts at once, so a number that has both loses a voice or a dancer.
pub data Outlook { uncovered: Int, voices_cut: Int, dances_cut: Int, handovers: Int }
pub Outlook is Ordered

pub fn outlook(production: Production, sick: Id, understudy: Id) -> Outlook {
  var show = copy production.show
  show.send_on(sick, understudy)
  before = production.plot().night.appearances
  plot = production.revised(show).plot()
  after = plot.night.appearances
  Outlook {
    uncovered: plot.uncovered().size,
    voices_cut: before.count(it => it.role != :dances) - after.count(it => it.role != :dances),
    dances_cut: before.count(it => it.role == :dances) - after.count(it => it.role == :dances),
    handovers: plot.handovers.size,
  }
}
