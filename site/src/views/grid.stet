// The grid of performers and numbers, with each microphone's path drawn through it.
import icons { Icon }
import widgets/shortcuts
import ../cursor
import ../desk
import ../rules/changes { ChangedPart }
import ../rules/chart
import ../rules/clock
import ../rules/night { Appearance }
import ../rules/show { Cell, Mic, Number, Performer }
import ./grid_keys { grid_keys, perform }
import ./marks { RoleIcon, tape_of }
import ./wording { mic_or_none }

pub view Grid() {
  var listener = shortcuts.Listener()

  <div class="scroller">
    <div class="sheet" style.--columns={desk.show.numbers.size} style.--rows={desk.show.cast.size}>
      <Lines/>
      <table
        role="grid"
        aria-label="Who does what in each number"
        on.keydown={if @listener.press(event, grid_keys) is some(wanted) { perform(wanted) }}
      >
        <thead>
          <tr>
            <th scope="col" class="name">"Performer"</th>
            for place, number in desk.show.numbers {
              <NumberHeading place={place} number={number}/>
            }
          </tr>
        </thead>
        <tbody>
          for performer in desk.show.cast {
            <tr class.is-out={performer.understudy is not none}>
              <PerformerHeading performer={performer}/>
              for number in desk.show.numbers { <GridCell number={number} performer={performer}/> }
            </tr>
          }
        </tbody>
      </table>
    </div>
  </div>
}

view Lines() {
  live width = desk.show.numbers.size * chart.cell_size
  live height = desk.show.cast.size * chart.cell_size

  <svg class="lines" viewBox="0 0 {@width} {@height}" preserveAspectRatio="none" aria-hidden="true">
    for line in chart.lines(desk.show, desk.plot) {
      <path
        class="tape-{tape_of(line.mic)}"
        class.is-followed={cursor.mic == line.mic}
        d={line.path}
      />
    }
  </svg>
}

view NumberHeading(place: Size, number: Number) {
  live is_short = desk.uncovered.any(it => it.cell.number == number.id)

  <th scope="col" class.is-short={@is_short} class.is-skipped={number.is_skipped}>
    <small>
      "{place + 1} · "
      if number.is_skipped { <b>"Skipped"</b> } else { {clock.write(number.running_time)} }
    </small>
    <span class="title">{number.title}</span>
  </th>
}

view PerformerHeading(performer: Performer) {
  live covered = desk.show.cast.filter(it => it.understudy == performer.id).map(it => it.name)

  <th scope="row" class="name">
    <span>{performer.name}</span>
    if performer.understudy is not none { " " <small>"out tonight"</small> }
    if not @covered.is_empty() { " " <small>"on for {@covered.join(", ")}"</small> }
  </th>
}

view GridCell(number: Number, performer: Performer) {
  live cell = Cell { number: number.id, performer: performer.id }
  live appearance = desk.plot.night.appearance(number.id, performer.id)
  live mic = if @appearance is some(it) { desk.plot.live_mic(it) } else { none }
  live change = desk.changes_by_cell.get(@cell)
  live is_first =
    desk.show.numbers.first()?.id == number.id and desk.show.cast.first()?.id == performer.id
  live is_tab_stop = if cursor.cell is some(selected) { selected == @cell } else { @is_first }

  <td
    role="gridcell"
    id="cell-{number.id}-{performer.id}"
    class.is-changed={@change is not none}
    class.is-skipped={number.is_skipped}
    aria-readonly={number.is_skipped}
    aria-label={describe(@cell, @appearance, @mic) + describe_change(@change)}
    aria-selected={cursor.cell == @cell}
    tabindex={if @is_tab_stop { 0 } else { -1 }}
    on.focus={cursor.select(@cell)}
    on.click={cursor.select(@cell)}
  >
    if @appearance is some(appearance) {
      <Pill appearance={appearance} mic={@mic}/>
    } else if number.parts.get(performer.id) is some(part) {
      // This part is skipped, or else it's an understudy's, and its microphone is in their row.
      <span class="pill exit-{part.exit.name}">
        <RoleIcon role={part.role}/>
        if number.is_skipped and part.pin is some(pin) {
          "{pin}"
          <span class="pin"><Icon name={icons.pin}/></span>
        }
      </span>
    }
  </td>
}

fn describe(cell: Cell, appearance: Appearance?, mic: Mic?) -> Text {
  place = "{desk.show.name_of(cell.performer)} in {desk.show.title_of(cell.number)}"
  if desk.show.is_skipped(cell.number) {
    part = desk.show.part(cell) else return "{place}: skipped, usually off"
    usually = "{part.role.name}{describe_pin(part.pin)}, leaves {part.exit.place}"
    return "{place}: skipped, usually {usually}"
  }

  if desk.show.part(cell) is some(part) and not desk.show.is_fit(cell.performer) {
    return "{place}: out tonight, usually {part.role.name}"
  }

  it = appearance else return "{place}: off"
  sound = if mic is some(worn) {
    " on mic {worn}"
  } else if it.needs_mic() {
    " uncovered"
  } else {
    ""
  }

  "{place}: {it.role.name}{sound}{describe_pin(it.pin)}, leaves {it.exit.place}"
}

fn describe_pin(pin: Mic?) -> Text {
  if pin is some(mic) { ", pinned to mic {mic}" } else { "" }
}

fn describe_change(change: ChangedPart?) -> Text {
  it = change else return ""
  ", changed from {mic_or_none(it.agreed)} to {mic_or_none(it.tonight)}"
}

view Pill(appearance: Appearance, mic: Mic?) {
  <span
    class="pill role-{appearance.role.name} exit-{appearance.exit.name} tape-{tape_of(mic else 1)}"
    class.is-live={mic is not none}
    class.is-uncovered={appearance.needs_mic() and mic is none}
  >
    <RoleIcon role={appearance.role}/>
    if mic is some(worn) { "{worn}" } else if appearance.needs_mic() { "!" }
    if appearance.pin is not none { <span class="pin"><Icon name={icons.pin}/></span> }
  </span>
}
