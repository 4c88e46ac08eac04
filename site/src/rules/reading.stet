// Opening a show from the browser's storage or from a file.
part of production

// It's none if the text is damaged. Its steps aren't trusted, since `plot` checks them.
pub fn Production.read(text: Str) -> Production? {
  claim if result is some(opened) { opened.show.has_sound_ids() }
  claim if result is some(opened) and opened.agreed is some(it) {
    it.show.has_sound_ids() and opened.keeps_agreement_of(opened)
  }

  production = try (try json.try_decode<Production>(text)).with_intervals_restored()
  if not is_readable(production.show, production.steps) { return none }
  agreed = production.agreed else return production

  // An agreed plot that had lost a step wouldn't be the one that was agreed. And with an id that's
  // still to be given out, a newcomer could be taken for someone in it.
  if not is_readable(agreed.show, agreed.steps)
      or Steps.of(agreed.plot()) != agreed.steps
      or agreed.show.next_id > production.show.next_id {
    return none
  }

  production.back_to_agreed(production.show) else production
}

fn is_readable(show: Show, steps: Steps) -> Bool {
  if not show.is_well_formed() { return false }
  curtain = Night.of(show).end()
  steps.handovers.all(it => 0 <= it.during.start <= it.during.end <= curtain)
}
