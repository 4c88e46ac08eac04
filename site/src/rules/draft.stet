// A plot in the making, which takes the needs one at a time, in order. A microphone stays on its
// wearer until someone else needs it, and the handover is then booked for the earliest time that
// suits both of them and a dresser. If there's none, other handovers may be moved to make room.
import ./diary { Diary, Job }
import ./needs { Need, Needs }
import ./night { Span }
import ./ranking { Losses }
import ./show { Mic, max_mics }

// What's wrong with a plot. Each field matters more than all of those after it.
pub data Cost {
  losses: Losses = Losses {},
  handovers: Int = 0,
  // The assignments that differ from the previous plot's, which the crew may have learned.
  changes: Int = 0,
  crossings: Int = 0,
}

Cost is Ordered

pub fn Cost.misses_anyone(self) -> Bool { @losses != (Losses {}) }

// Who has a microphone, and when they've finished with it so far.
pub data Wearer { seat: Size, done_at: Int }

pub type Draft {
  // The microphone that each need has had, so far.
  pub readonly choices: List<Mic?> = [],
  pub readonly cost: Cost = Cost {},
  // By microphone.
  pub readonly wearers: List<Wearer?>,
  // Who wears which microphone from the top, by their seat.
  pub readonly presets: List<(Mic, Size)> = [],
  pub readonly diary: Diary,
  // The positions of the needs that other handovers had to make room for.
  pub readonly squeezed: List<Size> = [],
}

pub fn Draft.new(needs: Needs) -> Draft {
  Draft { wearers: List<Wearer?>.filled(max_mics + 1, none), diary: Diary(needs) }
}

pub fn Draft.is_finished(self, needs: Needs) -> Bool { @choices.size == needs.all.size }

pub fn Draft.is_on(self, mic: Mic, seat: Size) -> Bool { @wearers[mic]?.seat == seat }

// Leaves the next need without a microphone.
pub fn Draft.leave_uncovered(edit self, needs: Needs) {
  @count_as_missed(needs.all[@choices.size])
  @pass_over()
}

// The same, but at no cost until `count_as_missed` is called for it.
pub fn Draft.pass_over(edit self) { @choices.push(none) }

pub fn Draft.count_as_missed(edit self, need: Need) {
  is_lost_pin = need.appearance.pin is some(pin) and need.last_mic == pin
  @cost.losses.add(need.appearance, is_lost_pin)
}

// Gives the next need this microphone. Returns false, and changes nothing, if it can't get there.
// It may spend `tries` on moving other handovers out of the way.
pub fn Draft.assign(edit self, needs: Needs, mic: Mic, edit tries: Int) -> Bool {
  need = needs.all[@choices.size]
  if @wearers[mic] is some(wearer) {
    if wearer.seat != need.seat {
      within = Span { start: wearer.done_at, end: need.appearance.on.start }
      job = Job { mic, giver: wearer.seat, receiver: need.seat, within }
      if not @diary.add(needs, job) {
        if not @diary.squeeze_in(needs, job, edit tries) { return false }
        @squeezed.push(@choices.size)
      }

      @cost.handovers += 1
      @cost.crossings = @diary.crossings
    }
  } else {
    // A spare goes on before the show, so it would be a second microphone for anyone who's had one.
    if need.appearance.pin is none and @has_had_mic(need.seat) { return false }
    @presets.push((mic, need.seat))
  }

  @wearers[mic] = Wearer { seat: need.seat, done_at: need.appearance.on.end }
  if (need.last_mic else mic) != mic { @cost.changes += 1 }
  @choices.push(mic)
  true
}

fn Draft.has_had_mic(self, seat: Size) -> Bool {
  @diary.ready_at[seat] > 0 or @presets.any(preset => preset.1 == seat)
}
