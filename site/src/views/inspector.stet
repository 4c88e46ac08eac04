// The controls for the grid's selected cell.
import icons { Icon }
import widgets/shortcuts
import ../cursor
import ../desk
import ../rules/night { Appearance }
import ../rules/show { Cell, Mic, Role, Wing }
import ./grid_keys { typing_keys }
import ./marks { MicTag, RoleIcon }

pub view Inspector() {
  if cursor.cell is some(cell) {
    <section class="panel inspector" aria-label="Selected part">
      <Heading cell={cell}/>
      if desk.show.is_skipped(cell.number) {
        <p class="muted">"This number is skipped. To edit its parts, put it back in Set-up."</p>
      } else {
        <RoleButtons/>
        if cursor.part is some(part) { <ExitButtons exit={part.exit}/> }
        if cursor.covered_owner is some(owner) {
          <p class="muted">"To change its role or exit, use {desk.show.name_of(owner)}'s row."</p>
        }
        if cursor.appearance is some(appearance) { <PinControls appearance={appearance}/> }
      }
    </section>
  }
}

pub view KeyHint() {
  <section class="panel hint">
    <h2>"Choose a cell, and type"</h2>
    <shortcuts.Sheet commands={typing_keys}/>
  </section>
}

view Heading(cell: Cell) {
  <header>
    <hgroup>
      <h2>{desk.show.name_of(cell.performer)}</h2>
      <p>
        {desk.show.title_of(cell.number)}
        if cursor.covered_owner is some(owner) { ", in {desk.show.name_of(owner)}'s part" }
        if not desk.show.is_fit(cell.performer) { ", but out tonight" }
      </p>
    </hgroup>
    if cursor.mic is some(mic) { <MicTag mic={mic}/> }
    <button class="ghost icon small" aria-label="Close" on.click={cursor.clear()}>
      <Icon name={icons.x}/>
    </button>
  </header>
}

view RoleButtons() {
  <div class="segmented roles" role="group" aria-label="Role">
    for role in Role.all {
      <button aria-pressed={cursor.part?.role == role} on.click={cursor.set_role(role)}>
        <RoleIcon role={role}/>
        {role.label}
      </button>
    }
    <button aria-pressed={cursor.part is none} on.click={cursor.set_role(none)}>
      <Icon name={icons.minus}/>
      "Off"
    </button>
  </div>
}

view ExitButtons(exit: Wing) {
  <div class="segmented" role="group" aria-label="Exit">
    for wing in Wing.all {
      <button aria-pressed={exit == wing} on.click={cursor.set_exit(wing)}>
        "Leaves {wing.name}"
      </button>
    }
  </div>
}

view PinControls(appearance: Appearance) {
  live pin: Mic? = appearance.pin

  <label class="pin">
    "Microphone"
    <select value={@pin} on.change={cursor.pin_to(value)}>
      <option value="">
        if appearance.role == :dances { "None needed" } else { "Planner's choice" }
      </option>
      for mic in desk.plot.night.mics { <option value={mic}>"Pinned to mic {mic}"</option> }
      if @pin is some(mic) and not desk.plot.night.mics.has(mic) {
        <option value={mic}>"Pinned to mic {mic} (not working)"</option>
      }
    </select>
  </label>
  if cursor.mic is some(mic) {
    <div class="pin-buttons">
      <button class="small" on.click={cursor.toggle_pin()}>
        if @pin is none {
          <Icon name={icons.pin}/> "Pin mic {mic}"
        } else {
          <Icon name={icons.pin_off}/> "Unpin"
        }
      </button>
      if cursor.unpinned.any(it => it != appearance) {
        <button class="small" on.click={cursor.pin_all(cursor.unpinned, mic)}>
          "Pin it all night"
        </button>
      }
    </div>
  }
}
