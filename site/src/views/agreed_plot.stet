// Agrees the plot or drops it, and lists the parts that have changed since it was agreed.
import ../cursor
import ../desk
import ../rules/changes { ChangedPart }
import ../rules/show { Id, Mic }

pub view AgreedPlot() {
  <section class="panel agreed-plot">
    <h2>"Agreed plot"</h2>
    if desk.agreed is none {
      <p class="muted">"There's none. Agree one, and later nights will stay close to it."</p>
    }
    <div class="row">
      <button class="small" on.click={desk.agree()}>"Agree this plot"</button>
      if desk.agreed is not none {
        <button class="small" on.click={desk.drop_agreed()}>"Drop the agreed plot"</button>
      }
    </div>
    if not desk.changed_parts.is_empty() {
      <h3>"Changed parts"</h3>
      <ol class="changed-parts">
        for part in desk.changed_parts key part.cell {
          <li>
            <button
              class="plain"
              disabled={not cursor.exists(part.cell)}
              on.click={cursor.go_to(part.cell)}
            >
              <PartChange part={part}/>
            </button>
          </li>
        }
      </ol>
    }
  </section>
}

pub view PartChange(part: ChangedPart) {
  live player = if part.player is some(id) { desk.show.name_of(id) } else { "nobody" }

  <strong>{title_of(part.cell.number)}</strong>
  " "
  <span>"{name_of(part.cell.performer)}'s part, played by {@player}"</span>
  " "
  <span class="mics">
    "Agreed: {mic_or_none(part.agreed)}. Tonight: " <b>{mic_or_none(part.tonight)}</b> "."
  </span>
}

pub fn mic_or_none(mic: Mic?) -> Text {
  if mic is some(it) { "mic {it}" } else { "none" }
}

// A number or a performer that has been removed goes by the name that was agreed.
fn title_of(number: Id) -> Text {
  if desk.show.number(number) is none and desk.agreed is some(agreed) {
    return "{agreed.show.title_of(number)} (removed)"
  }

  title = desk.show.title_of(number)
  if desk.show.is_skipped(number) { "{title} (skipped)" } else { title }
}

pub fn name_of(performer: Id) -> Text {
  if desk.show.performer(performer) is none and desk.agreed is some(agreed) {
    return agreed.show.name_of(performer)
  }

  desk.show.name_of(performer)
}
