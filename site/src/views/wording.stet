// The sentences that several views share, so that the paper says just what the screen does.
import unicode
import ../desk
import ../rules/changes { ChangedPart }
import ../rules/cover { GridPart, SetAside }
import ../rules/night { Appearance }
import ../rules/show { Id, Mic, max_performers }

pub fn who_and_where(it: Appearance) -> Text {
  "{desk.show.name_of(it.performer)} {it.role.name} in {desk.show.title_of(it.cell.number)}"
}

pub fn whose_and_where(it: GridPart) -> Text {
  kind = if it.role == :sings { "sung" } else { "spoken" }
  "{desk.show.name_of(it.cell.performer)}'s {kind} part in {desk.show.title_of(it.cell.number)}"
}

pub fn set_aside_notice(pin: SetAside) -> Text {
  (owner, understudy) = (desk.show.name_of(pin.cell.performer), desk.show.name_of(pin.understudy))
  "Set aside: {owner}'s pin on mic {pin.mic} in {desk.show.title_of(pin.cell.number)}. "
    + "{understudy} is pinned to mic {pin.instead}."
}

pub view PartChange(part: ChangedPart) {
  live player = if part.player is some(id) { desk.show.name_of(id) } else { "nobody" }

  <strong>{title_with_status(part.cell.number)}</strong>
  " "
  <span>"{last_known_name(part.cell.performer)}'s part, played by {@player}"</span>
  " "
  <span class="mics">
    "Agreed: {mic_or_none(part.agreed)}. Tonight: " <b>{mic_or_none(part.tonight)}</b> "."
  </span>
}

pub fn mic_or_none(mic: Mic?) -> Text {
  if mic is some(it) { "mic {it}" } else { "none" }
}

// A number that has been removed goes by the title that was agreed.
fn title_with_status(number: Id) -> Text {
  if desk.show.number(number) is none and desk.agreed is some(agreed) {
    return "{agreed.show.title_of(number)} (removed)"
  }

  title = desk.show.title_of(number)
  if desk.show.is_skipped(number) { "{title} (skipped)" } else { title }
}

// Their name tonight, or their agreed one if they've been removed from the cast.
pub fn last_known_name(performer: Id) -> Text {
  if desk.show.performer(performer) is none and desk.agreed is some(agreed) {
    return agreed.show.name_of(performer)
  }

  desk.show.name_of(performer)
}

// Why these names can't join the cast, if they can't. Two people with one name would make the cue
// lists ambiguous.
pub fn objection_to(names: [Text], replacing: Id? = none) -> Text? {
  var taken = desk.show.cast.filter(it => it.id != replacing).map(it => unicode.name_key(it.name))
  for name in names {
    if taken.has(unicode.name_key(name)) {
      return "{name} is in the cast already. Add an initial to tell them apart."
    }

    taken.push(unicode.name_key(name))
  }

  if taken.size > max_performers {
    "A cast can have up to {max_performers} performers."
  } else {
    none
  }
}
