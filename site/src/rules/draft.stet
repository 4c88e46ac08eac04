// A plot in the making, which takes the needs one at a time, in order. A microphone stays on its
// wearer until someone else needs it, and the handover is then booked for the earliest time that
// suits both of them and a dresser. If there's none, other handovers may be moved to make room.
import ./diary { Diary, Job }
import ./needs { Need, Needs }
import ./night { Span }
import ./show { Mic, max_mics }

// What's wrong with a plot. Each field matters more than all of those after it.
pub data Cost {
  // The missed pins that the previous plot met.
  lost_pins: Int = 0,
  missed_pins: Int = 0,
  missed_singers: Int = 0,
  missed_speakers: Int = 0,
  // These two, and `new_handovers`, are only counted if there's a guide.
  second_mics: Int = 0,
  changed_parts: Int = 0,
  handovers: Int = 0,
  new_handovers: Int = 0,
  // The assignments that differ from the previous plot's, which the crew may have learned.
  changes: Int = 0,
  crossings: Int = 0,
}

Cost is Ordered

pub fn Cost.misses(self) -> (Int, Int, Int, Int) {
  (@lost_pins, @missed_pins, @missed_singers, @missed_speakers)
}

pub fn Cost.misses_anyone(self) -> Bool { @misses() != (0, 0, 0, 0) }

// Who has a microphone, and when they've finished with it so far.
pub data Wearer { seat: Size, done_at: Int }

pub type Draft {
  // The microphone that each need has had, so far.
  pub readonly choices: List<Mic?> = [],
  pub readonly cost: Cost = Cost {},
  // By microphone.
  pub readonly wearers: List<Wearer?>,
  // Who wears which microphone from the top, by their seat.
  pub readonly presets: List<(Mic, Size)> = [],
  pub readonly diary: Diary,
  // The positions of the needs that other handovers had to make room for.
  pub readonly squeezed: List<Size> = [],
}

pub fn Draft.new(needs: Needs) -> Draft {
  Draft { wearers: List<Wearer?>.filled(max_mics + 1, none), diary: Diary(needs) }
}

pub fn Draft.is_finished(self, needs: Needs) -> Bool { @choices.size == needs.all.size }

pub fn Draft.is_on(self, mic: Mic, seat: Size) -> Bool { @wearers[mic]?.seat == seat }

pub fn Draft.worn_by(self, needs: Needs, seat: Size) -> List<Mic> {
  needs.night.mics.filter(mic => @is_on(mic, seat))
}

// Leaves the next need without a microphone.
pub fn Draft.skip(edit self, needs: Needs) {
  @count_as_missed(needs.all[@choices.size])
  @pass_over()
}

// The same, but at no cost until `count_as_missed` is called for it.
pub fn Draft.pass_over(edit self) { @choices.push(none) }

pub fn Draft.count_as_missed(edit self, need: Need) {
  appearance = need.appearance
  if appearance.pin is some(pin) and need.last_mic == pin { @cost.lost_pins += 1 }
  if appearance.pin is not none { @cost.missed_pins += 1 }
  if appearance.role == :sings { @cost.missed_singers += 1 }
  if appearance.role == :speaks { @cost.missed_speakers += 1 }
  if need.agreed_mic is not none { @cost.changed_parts += 1 }
}

// Gives the next need this microphone. Returns false, and changes nothing, if it can't get there.
// It may spend `tries` on moving other handovers out of the way.
pub fn Draft.assign(edit self, needs: Needs, mic: Mic, edit tries: Int) -> Bool {
  need = needs.all[@choices.size]
  if @wearers[mic] is some(wearer) {
    if wearer.seat != need.seat and not @hand_over(needs, mic, copy wearer, need.seat, edit tries) {
      return false
    }
  } else {
    // A spare goes on before the show, so it would be a second microphone for anyone who's had one.
    if @has_had_mic(need.seat) {
      if need.appearance.pin is none and not needs.is_doubled(need, mic) { return false }
      if needs.is_guided {
        @count_second_mics(needs, need.seat, mic, @had_by(needs, need.seat))
      }
    }

    @presets.push((mic, need.seat))
  }

  @wearers[mic] = Wearer { seat: need.seat, done_at: need.appearance.on.end }
  if (need.last_mic else mic) != mic { @cost.changes += 1 }
  if needs.is_guided and need.agreed_mic != mic { @cost.changed_parts += 1 }
  @choices.push(mic)
  true
}

// A handover to the seat, which is to be over by the time that the next need is on.
fn Draft.job_for(self, needs: Needs, mic: Mic, giver: Wearer, seat: Size) -> Job {
  within = Span { start: giver.done_at, end: needs.all[@choices.size].appearance.on.start }
  Job { mic, giver: giver.seat, receiver: seat, within }
}

fn Draft.hand_over(
  edit self,
  needs: Needs,
  mic: Mic,
  giver: Wearer,
  seat: Size,
  edit tries: Int,
) -> Bool {
  job = @job_for(needs, mic, giver, seat)
  is_as_agreed = @diary.add_as_agreed(needs, job)
  if not is_as_agreed and not @diary.add(needs, job) {
    if not @diary.squeeze_in(needs, job, edit tries) { return false }
    @squeezed.push(@choices.size)
  }

  if needs.is_guided {
    @count_second_mics(needs, seat, mic, @worn_by(needs, seat))
    if not is_as_agreed { @cost.new_handovers += 1 }
  }

  @cost.handovers += 1
  @cost.crossings = @diary.crossings
  true
}

// Gives the next need this microphone in place of the one that its performer is wearing, which goes
// early to whoever is next agreed to have it. Returns false, and changes nothing, if it can't.
pub fn Draft.exchange(edit self, needs: Needs, worn: Mic, mic: Mic) -> Bool {
  need = needs.all[@choices.size]

  // Whoever is to have it may have to pass one on first, and so on.
  var chain = List<(Mic, Size)>(), next: Mic? = worn
  while next is some(passed) {
    position = needs.next_by_agreed[need.number][passed] else return false
    heir = needs.all[position].seat
    if position < @choices.size or passed == mic or chain.any(it => it.0 == passed) { return false }
    chain.push((passed, heir))
    next = @worn_by(needs, heir).first()
  }

  // Copying the draft is slow, and most exchanges fail for want of time for one of these two.
  for (wanted, seat) in [(mic, need.seat), chain[chain.size - 1]] {
    giver = @wearers[wanted] else continue
    if not @diary.has_time_for(needs, @job_for(needs, wanted, giver, seat)) { return false }
  }

  var trial = copy self, tries = 0
  for (passed, heir) in reverse chain {
    giver = @wearers[passed] else panic("it's being worn")
    if not trial.hand_over(needs, passed, giver, heir, edit tries) { return false }
    trial.wearers[passed] = Wearer { ..giver, seat: heir }
  }

  if not trial.assign(needs, mic, edit tries) { return false }
  self = trial
  true
}

fn Draft.has_had_mic(self, seat: Size) -> Bool {
  @diary.ready_at[seat] > 0 or @presets.any(preset => preset.1 == seat)
}

fn Draft.had_by(self, needs: Needs, seat: Size) -> List<Mic> {
  var mics = List<Mic>()
  for at, choice in @choices {
    if needs.all[at].seat == seat and choice is some(mic) and not mics.has(mic) { mics.push(mic) }
  }

  mics
}

// The seat gets `mic` along with the `others`, which costs nothing where that was agreed.
fn Draft.count_second_mics(edit self, needs: Needs, seat: Size, mic: Mic, others: [Mic]) {
  @cost.second_mics += others.count(other => not needs.is_agreed_double(seat, mic, other))
}
