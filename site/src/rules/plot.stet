// The plot says who wears each microphone and when. The planner only proposes steps. They're taken
// here, where the claims hold for every plot that can be made, whatever was proposed.
import ./night { Appearance, Night, Span }
import ./show { Dresser, Id, Mic, Wing }

part part_mics

// A stretch of the show for which a microphone is on one person, whether it's live or muted.
pub data Stint { mic: Mic, performer: Id, worn: Span }

// A dresser takes a microphone off the giver, carries it to the receiver's wing and fits it there.
pub data Handover {
  mic: Mic,
  giver: Id,
  receiver: Id,
  from: Wing,
  to: Wing,
  during: Span,
  dresser: Dresser,
}

pub fn Handover.errand(self, night: Night) -> Span {
  night.errand(@dresser.wing, @from, @to, @during)
}

pub fn Handover.involves(self, performer: Id) -> Bool {
  @giver == performer or @receiver == performer
}

pub type Plot {
  pub readonly night: Night,
  pub readonly stints: List<Stint>,
  pub readonly handovers: List<Handover>,
}
  // No microphone is on two people at once, and only working ones are used.
  claim every i, a in @stints {
    every j, b in @stints {
      i == j or a.mic != b.mic or a.worn.end <= b.worn.start or b.worn.end <= a.worn.start
    }
  }
  claim every stint in @stints {
    @night.mics.has(stint.mic) and stint.worn.start <= stint.worn.end
  }
  // A microphone never just jumps. It's on someone from the top, or a handover brought it.
  claim every stint in @stints {
    stint.worn.start == 0 or any it in @handovers { delivers(it, stint) }
  }
  claim every stint in @stints {
    stint.worn.end == @night.end() or any it in @handovers { takes_away(it, stint) }
  }
  // Neither performer is on stage at any time during a handover.
  claim every handover in @handovers {
    every it in @night.appearances {
      if it.performer == handover.giver or it.performer == handover.receiver {
        it.on.end <= handover.during.start or handover.during.end <= it.on.start
      }
    }
  }
  claim every handover in @handovers { has_time_enough(@night, handover) }
  // No dresser or performer is needed for two handovers at once.
  claim every i, a in @handovers {
    every j, b in @handovers { i == j or can_both_happen(@night, a, b) }
  }
  claim is_history(@night, @stints, @handovers)

// Whether these are the stints that come of some presets and then these handovers. That's all that
// it takes to make the same plot again from its steps.
pub spec fn is_history(night: Night, stints: [Stint], handovers: [Handover]) -> Bool {
  preset_count = stints.size - handovers.size
  preset_count >= 0
    and are_in_turn(night, stints)
    and (every at in 0..preset_count { stints[at].worn.start == 0 })
    and (every at, it in handovers { is_handed_over(night, stints, preset_count + at, it) })
    and every i, a in handovers {
      every j, b in handovers { i == j or can_both_happen(night, a, b) }
    }
}

// Each microphone's stints are listed in order of time, and its last runs until the curtain.
spec fn are_in_turn(night: Night, stints: [Stint]) -> Bool {
  every at, it in stints {
    0 <= it.worn.start <= it.worn.end <= night.end()
      and night.mics.has(it.mic)
      and (any appearance in night.appearances { appearance.performer == it.performer })
      and (it.worn.end == night.end()
        or any later in at + 1..stints.size { stints[later].mic == it.mic })
      and every later in at + 1..stints.size {
        stints[later].mic != it.mic or it.worn.end < stints[later].worn.start
      }
  }
}

// Whether the handover is allowed, and moves the microphone from an earlier stint to the one at
// `at`.
spec fn is_handed_over(night: Night, stints: [Stint], at: Int, handover: Handover) -> Bool {
  require 0 <= at < stints.size

  is_allowed(night, handover)
    and delivers(handover, stints[at])
    and any earlier in 0..at { takes_away(handover, stints[earlier]) }
}

// Whether the handover could be made if it were the only one.
pub spec fn is_allowed(night: Night, handover: Handover) -> Bool {
  out = if handover.from == handover.dresser.wing { 0 } else { night.crossing_time }
  handover.giver != handover.receiver
    and out <= handover.during.start
    and handover.during.end <= night.end()
    and has_time_enough(night, handover)
    and every it in night.appearances {
      if it.performer == handover.giver or it.performer == handover.receiver {
        it.on.end <= handover.during.start or handover.during.end <= it.on.start
      }
    }
}

spec fn delivers(handover: Handover, stint: Stint) -> Bool {
  handover.mic == stint.mic
    and handover.receiver == stint.performer
    and handover.during.end == stint.worn.start
}

spec fn takes_away(handover: Handover, stint: Stint) -> Bool {
  handover.mic == stint.mic
    and handover.giver == stint.performer
    and handover.during.start == stint.worn.end
}

// It's done by one of tonight's dressers, and lasts for the fitting and any crossing.
spec fn has_time_enough(night: Night, handover: Handover) -> Bool {
  crossing = if handover.from == handover.to { 0 } else { night.crossing_time }
  night.dressers.has(handover.dresser)
    and night.wing_of(handover.giver, handover.during.start) == handover.from
    and night.wing_of(handover.receiver, handover.during.start) == handover.to
    and handover.during.end - handover.during.start >= night.fitting_time + crossing
}

spec fn can_both_happen(night: Night, a: Handover, b: Handover) -> Bool {
  shares_performer =
    a.giver == b.giver or a.giver == b.receiver or a.receiver == b.giver or a.receiver == b.receiver
  (a.dresser.id != b.dresser.id or has_time_between(night, a, b) or has_time_between(night, b, a))
    and (not shares_performer or a.during.end <= b.during.start or b.during.end <= a.during.start)
}

// Whether the dresser can get back to their own wing after `first`, and out again for `second`.
spec fn has_time_between(night: Night, first: Handover, second: Handover) -> Bool {
  back = if first.to == first.dresser.wing { 0 } else { night.crossing_time }
  out = if second.from == second.dresser.wing { 0 } else { night.crossing_time }
  first.during.end + back + out <= second.during.start
}

pub fn Plot.new(take night: Night) -> Plot {
  claim result.night == night

  Plot { night, stints: [], handovers: [] }
}

// Puts a microphone on someone before the show, and so before any handover. Returns false if it's
// dead or already in use, or if they aren't on tonight.
pub fn Plot.preset(edit self, mic: Mic, performer: Id) -> Bool {
  require @handovers.is_empty()
  claim identical(@night, old @night) and @handovers.is_empty()
  claim result
    == (@night.end() >= 0
      and @night.mics.has(mic)
      and (every it in old @stints { it.mic != mic })
      and any it in @night.appearances { it.performer == performer })
  claim if result {
    @stints == old @stints + [Stint { mic, performer, worn: Span { start: 0, end: @night.end() } }]
  } else {
    identical(self, old self)
  }

  if @night.end() < 0 or not @night.mics.has(mic) or @stints.any(it => it.mic == mic) {
    return false
  }

  if @night.wing_of(performer, 0) is none { return false }
  @stints.push(Stint { mic, performer, worn: Span { start: 0, end: @night.end() } })
  true
}

// Puts a microphone that the plot doesn't use on someone, for the whole night.
pub fn Plot.add_spare(edit self, mic: Mic, performer: Id) {
  require @night.mics.has(mic) and @stints.all(it => it.mic != mic)
  require @night.appearances.any(it => it.performer == performer and @night.spans(it))
  claim identical(@night, old @night) and every it in old @stints { @stints.has(it) }

  @stints.insert(0, Stint { mic, performer, worn: Span { start: 0, end: @night.end() } })
}

// Returns false, and changes nothing, if the handover would break a rule.
pub fn Plot.hand_over(edit self, handover: Handover) -> Bool {
  claim identical(@night, old @night)
  claim if result { @handovers == old @handovers + [handover] } else { identical(self, old self) }

  // A handover that breaks no rule is never refused.
  claim result
    == (is_allowed(@night, handover)
      and (every other in old @handovers { can_both_happen(@night, handover, other) })
      and any it in old @stints { can_give(@night, it, handover) })

  // It ends the giver's stint and starts the receiver's, and leaves the rest alone.
  claim if result {
    @stints.size == old @stints.size + 1
      and @stints[@stints.size - 1].worn.end == @night.end()
      and every at, it in old @stints {
        @stints[at]
          == if can_give(@night, it, handover) {
            Stint { ..it, worn: Span { start: it.worn.start, end: handover.during.start } }
          } else {
            it
          }
      }
  }

  (mic, during, curtain) = (handover.mic, handover.during, @night.end())
  if not is_possible(@night, handover) { return false }
  if @handovers.any(other => clashes(@night, handover, other)) { return false }
  giving = @stints.find_where(it => {
    it.mic == mic
      and it.performer == handover.giver
      and it.worn.start <= during.start
      and it.worn.end == curtain
  }) else return false

  @stints[giving].worn.end = during.start
  @stints.push(Stint {
    mic,
    performer: handover.receiver,
    worn: Span { start: during.end, end: curtain },
  })

  @handovers.push(handover)
  true
}

// Whether the stint has the microphone on the giver, from before the handover until the curtain.
spec fn can_give(night: Night, stint: Stint, handover: Handover) -> Bool {
  stint.mic == handover.mic
    and stint.performer == handover.giver
    and stint.worn.start <= handover.during.start
    and stint.worn.end == night.end()
}

pub fn is_possible(night: Night, handover: Handover) -> Bool {
  during = handover.during
  night.dressers.has(handover.dresser)
    and handover.giver != handover.receiver
    and handover.errand(night).start >= 0
    and during.end <= night.end()
    and during.end - during.start >= night.fitting_time + night.walk(handover.from, handover.to)
    and night.wing_of(handover.giver, during.start) == handover.from
    and night.wing_of(handover.receiver, during.start) == handover.to
    and night.is_offstage(handover.giver, during)
    and night.is_offstage(handover.receiver, during)
}

fn clashes(night: Night, a: Handover, b: Handover) -> Bool {
  if a.dresser.id == b.dresser.id and not a.errand(night).is_apart_from(b.errand(night)) {
    return true
  }

  (a.involves(b.giver) or a.involves(b.receiver)) and not a.during.is_apart_from(b.during)
}

// Whether the stint puts a microphone on them for the whole number. Only a pinned one will do, if
// there's a pin.
fn Stint.covers(self, appearance: Appearance) -> Bool {
  @performer == appearance.performer
    and @worn.start <= appearance.on.start
    and appearance.on.end <= @worn.end
    and (appearance.pin else @mic) == @mic
}

// The microphone that's worn for the whole of an appearance, whether or not it's needed.
pub fn Plot.mic_for(self, appearance: Appearance) -> Mic? {
  // A pinned assignment never moves to another microphone.
  claim result is none or appearance.pin is none or result == appearance.pin
  claim if result is some(mic) { is_wearing(self, appearance, mic) }

  // If they're wearing one that will do, they aren't said to have none.
  claim if result is none {
    every mic: Mic {
      not is_wearing(self, appearance, mic) or (appearance.pin else mic) != mic
    }
  }

  @stints.last_where(it => it.covers(appearance))?.mic
}

spec fn is_wearing(plot: Plot, appearance: Appearance, mic: Mic) -> Bool {
  any stint in plot.stints {
    stint.mic == mic
      and stint.performer == appearance.performer
      and stint.worn.start <= appearance.on.start
      and appearance.on.end <= stint.worn.end
  }
}

// Everyone who needs a microphone and won't have it, in running order.
pub fn Plot.uncovered(self) -> List<Appearance> {
  claim every it in @night.appearances {
    if it.role != :dances or it.pin is not none { result.has(it) == (@mic_for(it) is none) }
  }

  claim every it in result {
    @night.appearances.has(it) and (it.role != :dances or it.pin is not none)
  }

  @night.appearances.filter(it => it.needs_mic() and @mic_for(it) is none)
}

// Whether nobody goes without while a microphone that would do for them stays in the rack.
pub spec fn Plot.wastes_no_mic(self) -> Bool {
  every it in @night.appearances {
    if @night.spans(it) and (it.role != :dances or it.pin is not none) and @mic_for(it) is none {
      every mic in @night.mics {
        (it.pin else mic) != mic or any stint in @stints { stint.mic == mic }
      }
    }
  }
}

// The harm itself: two people who are on stage together are never told to use the same microphone.
pub proof fn never_shared(plot: Plot, a: Appearance, b: Appearance) {
  require a.on.start < b.on.end and b.on.start < a.on.end
  claim if a.performer != b.performer and plot.mic_for(a) is some(mic) { plot.mic_for(b) != mic }
}
