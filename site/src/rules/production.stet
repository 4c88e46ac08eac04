// A show together with the plot that was made for it. This is what's saved, so the plot that the
// crew has learned is the one that comes back after a reload or an Undo.
import json { Json }
import ./agreement { Agreement, is_same_plot }
import ./carry { Swap }
import ./closeness { Yardstick }
import ./markup { AgreedLists }
import ./night { Appearance, Night, has_pin, pin_owner }
import ./planner { Steps }
import ./plot { Plot }
import ./ranking { Losses, Misses, Tally, count_lost, has_lost_pin, parts_moved, was_met }
import ./retiming
import ./show { Cell, Id, Mic, Number, Part, Show }

part mending
part older
part promises
part skipping
part proofs/production

pub data Production {
  show: Show,
  steps: Steps,
  agreed: Agreement? = none,
  // Its times leave out skipped numbers' intervals, which `read` then puts right.
  lacks_intervals: Bool = false,
}

pub Production is Json {
  is_saved = true
  version = 2
  fn upgrade(take old: ProductionV1) -> Production {
    Production { show: old.show, steps: old.steps, agreed: old.agreed, lacks_intervals: true }
  }
}

pub fn Production.of(show: Show) -> Production {
  night = Night.of(show)
  planned = planner.follow(night, planner.plan(night))
  Production { show, steps: Steps.of(covering_more(Plot(night), planned)) }
}

pub fn Production.plot(self) -> Plot {
  claim result.night == Night.of(@show)

  planner.follow(Night.of(@show), @steps)
}

// Keeps the show and its plot as they stand, in place of any that were agreed before.
pub fn Production.with_plot_agreed(self) -> Production {
  claim identical(result.show, @show)
    and result.agreed is some(it)
    and identical(it.show, @show)
    and identical(it.steps, result.steps)
  claim if result.plot() returns plot { plot == @plot() }

  steps = Steps.of(@plot())
  Production { show: @show, steps, agreed: Agreement { show: @show, steps } }
}

// Forgets the agreed plot, and plans the show again.
pub fn Production.with_nothing_agreed(self) -> Production {
  before = @plot()
  Production { show: @show, steps: Steps.of(replanned(before, before.night, @steps)), agreed: none }
}

pub spec fn Production.comes_back_with(self, show: Show) -> Bool {
  @agreed is some(it) and it.is_met_by(show)
}

// Whether it has the same agreed show and plot as `before`, and has that plot if it has that show.
pub spec fn Production.keeps_agreement_of(self, before: Production) -> Bool {
  was = before.agreed else return @agreed is none
  @agreed is some(it)
    and identical(it.show, was.show)
    and identical(it.steps, was.steps)
    and if was.show.has_sound_ids()
        and was.is_met_by(@show)
        and was.plot() returns agreed
        and @plot() returns tonight {
          is_same_plot(agreed, tonight)
        }
}

// The agreed plot, if this show is as it was agreed.
fn Production.back_to_agreed(self, show: Show) -> Production? {
  claim (result is not none) == @comes_back_with(show)
  claim if result is some(back) { identical(back.show, show) and back.keeps_agreement_of(self) }

  steps = try (try @agreed).steps_for(show)
  @with_steps(show, steps)
}

fn Production.with_steps(self, show: Show, steps: Steps) -> Production {
  Production { show, steps, agreed: @agreed.map(it => it.noting_crew(show)) }
}

// Plans for a changed show. One that's as it was agreed gets the agreed plot, and an edit that
// costs nothing carries the plot over. Skipping a number disturbs it as little as it can. After any
// other edit, the old steps are kept, at their old times or at new ones, if they're better than
// what the search finds.
pub fn Production.revised(self, show: Show) -> Production {
  // Planning never changes what the technician typed, so it can't move or remove a pin.
  claim identical(result.show, show)

  // The agreed show gets the agreed plot, which outranks the rules below.
  claim result.keeps_agreement_of(self)

  // Giving the show more time never makes the plot worse, or costs a pin that was met. With an
  // agreed plot, it may take more handovers to change fewer parts.
  claim if show.is_stretched_from(@show) and @agreed is none {
    Tally.of(result.plot()) <= Tally.of(@plot())
  }

  claim if show.is_stretched_from(@show)
      and not @comes_back_with(show)
      and result.plot() returns revised {
    Misses.of(revised) <= Misses.of(@plot())
  }

  claim if show.is_stretched_from(@show)
      and not @comes_back_with(show)
      and @show.has_sound_ids()
      and result.plot() returns revised {
    count_lost(@plot(), revised) == 0
  }

  // No edit costs more of the pins that were met than going on with the old steps would.
  claim if @show.has_sound_ids()
      and not @comes_back_with(show)
      and result.plot() returns revised
      and planner.follow(Night.of(show), @steps) returns unrevised {
    count_lost(@plot(), revised) <= count_lost(@plot(), unrevised)
  }

  if @back_to_agreed(show) is some(back) { return back }
  before = @plot()
  night = Night.of(show)
  if night == before.night { return @with_steps(show, @steps) }
  if show.is_stretched_from(@show) {
    plain = with_more_time(before, night)
    return @with_steps(show, @kept_close(show, plain, standing: retiming.put_off(before, night)))
  }

  if show.newly_skipped(@show) is some(place) {
    closed = @closed_up(show, place)
    plain = Steps.of(closed)
    prove if planner.follow(night, plain) returns again { identical(again, closed) }
    return @with_steps(show, @kept_close(show, plain, standing: copy plain))
  }

  if carry.renamed(before, night) is some(steps) { return @with_steps(show, steps) }

  if carry.swap_between(@show, show) is some(swap)
      and carry.recast(before, night, swap) is some(steps) {
    proof carrying_loses_no_pin(before, night, steps, swap)
    return @with_steps(show, steps)
  }

  best = replanned(before, night, @steps)
  steps = Steps.of(best)
  prove if planner.follow(night, steps) returns again { identical(again, best) }
  @with_steps(show, @kept_close(show, steps))
}

// The best steps by the ranking for an agreed plot, where `plain` are the ones that the edit would
// bring with nothing agreed. Any `standing` steps only give way to better ones.
fn Production.kept_close(self, show: Show, plain: Steps, standing: Steps? = none) -> Steps {
  claim if @agreed is none { identical(result, plain) }
  claim if @agreed is not none and planner.follow(Night.of(show), result) returns close {
    bar = planner.follow(Night.of(show), plain)
    Misses.of(close) <= Misses.of(bar)
      and count_lost(@plot(), close) <= count_lost(@plot(), bar)
      and ((standing else plain) != plain or not bar.wastes_no_mic() or close.wastes_no_mic())
  }

  agreed = @agreed else return plain
  (before, night) = (@plot(), Night.of(show))
  agreed_plot = agreed.plot()
  yardstick = Yardstick.for_agreed(agreed_plot, night, agreed.crew_in(show))
  bar = planner.follow(night, plain)
  last = planner.follow(night, standing else @steps)
  near = search_near(before, yardstick, bar)
  var rivals = yardstick.candidates(night, [near, last, rebooked_plot(before, night), bar])
  if standing is not none { rivals.insert(0, last) }

  // Trading a pin that has just been typed for an old one would get the new one refused.
  new_pins = night.appearances.filter(it => {
    owner = it.pin_owner else return false
    was = @show.part(Cell { ..it.cell, performer: owner }) else return false
    was.pin != it.pin and bar.mic_for(it) == it.pin
  })

  rivals.retain(rival => new_pins.all(it => rival.mic_for(it) == it.pin))
  best = closest(before, yardstick, AgreedLists(agreed, agreed_plot, show), rivals, bar)
  steps = Steps.of(best)
  prove if planner.follow(night, steps) returns again { identical(again, best) }
  steps
}

// Of those that do no worse than the `bar`, and rank the same, it's the one that leaves the crew
// least to learn, or else the first.
fn closest(
  before: Plot,
  yardstick: Yardstick,
  lists: AgreedLists,
  rivals: [Plot],
  bar: Plot,
) -> Plot {
  claim rivals.has(result) or result == bar
  claim Misses.of(result) <= Misses.of(bar)
  claim count_lost(before, result) <= count_lost(before, bar)

  least = Misses.of(bar)
  fit = rivals.filter(it => Misses.of(it) <= least)
  (fit + [bar]).min_by(
    it => (Losses.between(before, it), yardstick.distance_of(it, lists), parts_moved(before, it))
  ) else panic("the bar is among them")
}

fn replanned(before: Plot, night: Night, old_steps: Steps) -> Plot {
  claim result.night == night and result.wastes_no_mic()
  claim if planner.follow(night, old_steps) returns unrevised {
    count_lost(before, result) <= count_lost(before, unrevised)
  }

  fresh = planner.follow(night, planner.plan(night, last_mics(before, night)))
  kept = planner.follow(night, old_steps)
  carried = better_of(before, kept, rebooked_plot(before, night))
  trimmed = better_of(before, planner.trimmed(carried), carried)
  filled = planner.with_spares(trimmed)
  prove count_lost(before, filled) <= count_lost(before, trimmed) by {
    prove every it in night.appearances {
      not has_lost_pin(before, filled, it) or has_lost_pin(before, trimmed, it)
    }
  }

  covering_more(before, better_of(before, fresh, filled))
}

fn rebooked_plot(before: Plot, night: Night) -> Plot {
  planner.follow(night, retiming.rebooked(before, night, retiming.same_crew(night)))
}

// Of two that rank the same, it's the one that leaves the crew less to learn, or else the first.
fn better_of(before: Plot, first: Plot, second: Plot) -> Plot {
  is_second_better = (rank(before, second), parts_moved(before, second))
    < (rank(before, first), parts_moved(before, first))
  if is_second_better { second } else { first }
}

// The old plot at its new times, unless the search finds one that's better.
fn with_more_time(before: Plot, night: Night) -> Steps {
  claim if planner.follow(night, result) returns after { count_lost(before, after) == 0 }

  planned = planner.follow(night, planner.plan(night, last_mics(before, night)))
  fresh = Steps.of(covering_more(before, planned))
  old_rank = (Losses { lost_pins: 0, misses: Misses.of(before) }, before.handovers.size)
  if rank(before, planner.follow(night, fresh)) < old_rank { return fresh }
  kept = retiming.put_off(before, night)
  if rank(before, planner.follow(night, kept)) != old_rank {
    panic("every handover still fits when there's more time")
  }

  kept
}

// How good a plot is as the next after `before`, with nothing agreed. Less is better.
fn rank(before: Plot, after: Plot) -> (Losses, Size) {
  (Losses.between(before, after), after.handovers.size)
}

// The microphones for the search to keep. A pin that was met brings its own to the part that's
// played with it.
fn last_mics(before: Plot, night: Night) -> Map<Cell, Mic> {
  var mics = before.worn_mics()
  for it in night.appearances {
    if it.pin is some(pin) and was_met(before, it) { mics[it.cell] = pin }
  }

  mics
}

// Pins a microphone to these appearances. It's none if the planner can't get it to all of them
// while still meeting every pin that it meets now, unless the show is then as it was agreed.
pub fn Production.pinned(self, appearances: [Appearance], mic: Mic) -> Production? {
  // Those parts are pinned to that microphone, and nothing else in the show changes.
  claim if result is some(after) { has_only_repinned(@show, after.show, appearances, mic) }

  // A pin that leaves the show as it was agreed brings the agreed plot, whichever pins that meets.
  claim if result is some(after) { after.keeps_agreement_of(self) }

  // Otherwise they all have it.
  claim if result is some(after)
      and not @comes_back_with(after.show)
      and @show.has_sound_ids()
      and after.plot() returns plot {
    every it in appearances {
      if Night.of(@show).appearances.has(it) {
        any now in plot.night.appearances {
          now.cell.number == it.cell.number
            and now.performer == it.performer
            and now.pin == mic
            and plot.mic_for(now) == mic
        }
      }
    }
  }

  // No pinned part goes without that didn't already.
  claim if result is some(after)
      and not @comes_back_with(after.show)
      and after.plot() returns plot {
    every it in plot.night.appearances {
      if it.pin is not none and plot.mic_for(it) != it.pin { @plot().uncovered().has(it) }
    }
  }

  before = @plot()
  var show = copy @show
  for at, appearance in appearances {
    // Setting a pin only ever changes one to `mic`, so it can't undo those that are done.
    invariant every it in appearances[..at] { is_pinned_in(@show, show, it, mic) }

    spec earlier = show
    set_pin(edit show, appearance, mic)
    prove every it in appearances[..at + 1] { is_pinned_in(@show, show, it, mic) } by {
      stays_pinned(@show, earlier, show, appearances, appearance, it, mic)
    }
  }

  if @back_to_agreed(show) is some(back) { return back }
  is_there_already = appearances.all(it => before.mic_for(it) == mic)
  after = if is_there_already { @with_steps(show, @steps) } else { @revised(show) }

  missed_before = before.uncovered()
  for missed in after.plot().uncovered() {
    if missed.pin is none { continue }
    if appearances.any(it => it.cell == missed.cell) or not missed_before.has(missed) {
      return none
    }
  }

  proof pins_are_in_force(@show, after.show, appearances, mic)
  after
}

// Whether the only changes are that parts which are played in these appearances now have this pin.
spec fn has_only_repinned(before: Show, after: Show, appearances: [Appearance], pin: Mic?) -> Bool {
  after == (Show { ..before, numbers: after.numbers })
    and after.numbers.size == before.numbers.size
    and every place, was in before.numbers {
      now = after.numbers[place]
      now.id == was.id
        and now.title == was.title
        and now.running_time == was.running_time
        and now.pause == was.pause
        and now.is_skipped == was.is_skipped
        and every owner: Id {
          now.parts.get(owner) == was.parts.get(owner)
            or (was.parts.get(owner) is some(part)
              and now.parts.get(owner) == Part { ..part, pin }
              and any it in appearances {
                it.cell.number == was.id and is_played_in(before, it, owner)
              })
        }
    }
}

// Whether the owner's part is one of those that the appearance's performer has tonight.
spec fn is_played_in(show: Show, appearance: Appearance, owner: Id) -> Bool {
  owner == appearance.performer
    or owner == appearance.cell.performer
    or any it in show.cast { it.id == owner and it.understudy == appearance.performer }
}

// An understudy with two parts in a number may have their pin from either, so that's the one to
// change.
pub fn set_pin(edit show: Show, appearance: Appearance, pin: Mic?) {
  claim has_only_repinned(old show, show, [appearance], pin)
  claim if (old show).is_skipped(appearance.cell.number) { identical(show, old show) }
  claim if pin is some(mic) { is_pinned_in(old show, show, appearance, mic) }

  if show.is_skipped(appearance.cell.number) { return }
  owner =
    pin_owner(show.cast, show.number(appearance.cell.number) else return, appearance.performer)
  cell = Cell { ..appearance.cell, performer: owner else appearance.cell.performer }
  if edit show.part(cell) is some(part) { part.pin = pin }
}

// Whether the appearance has this pin `after`, if it's one that's played `before`.
spec fn is_pinned_in(before: Show, after: Show, it: Appearance, mic: Mic) -> Bool {
  before.numbers.size == after.numbers.size and every place, number in before.numbers {
    if before.has_sound_ids() and number.id == it.cell.number and is_playing(before, number, it) {
      has_pin(after, after.numbers[place], it.performer, mic)
    }
  }
}

spec fn is_playing(show: Show, number: Number, it: Appearance) -> Bool {
  not number.is_skipped and number.parts.has(it.cell.performer) and any owner in show.cast {
    owner.id == it.cell.performer and (owner.understudy else owner.id) == it.performer
  }
}

// Reads what was saved, in the browser or in a file. Its steps aren't trusted, since `plot` checks
// them.
pub fn Production.read(text: Str) -> Production? {
  claim if result is some(opened) { opened.show.has_sound_ids() }
  claim if result is some(opened) and opened.agreed is some(it) {
    it.show.has_sound_ids() and opened.keeps_agreement_of(opened)
  }

  production = try (try json.try_decode<Production>(text)).with_intervals_restored()
  if not is_readable(production.show, production.steps) { return none }
  agreed = production.agreed else return production

  // An agreed plot that had lost a step wouldn't be the one that was agreed. And with an id that's
  // still to be given out, a newcomer could be taken for someone in it.
  if not is_readable(agreed.show, agreed.steps)
      or Steps.of(agreed.plot()) != agreed.steps
      or agreed.show.next_id > production.show.next_id {
    return none
  }

  production.back_to_agreed(production.show) else production
}

fn is_readable(show: Show, steps: Steps) -> Bool {
  if not show.is_well_formed() { return false }
  curtain = Night.of(show).end()
  steps.handovers.all(it => 0 <= it.during.start <= it.during.end <= curtain)
}
