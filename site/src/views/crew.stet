// What there is to work with backstage: the microphones, the time that things take, and the
// dressers.
import icons { Icon }
import ../desk
import ../rules/show { CrossingTime, Dresser, FittingTime, Mic, Wing, max_dressers, max_mics }
import ./fields { NameField, RemoveButton, refuse }
import ./marks { tape_of }

pub view Rack() {
  live count = desk.show.mic_count

  fn resize(step: Int) {
    desk.change(show => if Mic.of(show.mic_count + step) is some(wanted) {
      show.set_mic_count(wanted)
    })
  }

  <section class="panel">
    <h2>"Microphones"</h2>
    <div class="rack">
      for mic in 1..=@count { <RackMic mic={mic}/> }
    </div>
    <div class="row">
      <button disabled={@count == max_mics} on.click={resize(1)}>
        <Icon name={icons.plus}/>"Add a mic"
      </button>
      <button disabled={@count == 1} on.click={resize(-1)}>
        <Icon name={icons.minus}/>"Remove mic {@count}"
      </button>
    </div>
    <small class="muted">"Press a mic to mark it as dead, and again when it's mended."</small>
  </section>
}

view RackMic(mic: Mic) {
  live is_working = not desk.show.dead_mics.has(mic)

  fn toggle() {
    was_working = @is_working
    desk.change(show => show.set_working(mic, not was_working))
  }

  <button
    class="plain pack tape-{tape_of(mic)}"
    aria-label="Mic {mic} is working"
    aria-pressed={@is_working}
    on.click={toggle()}
  >
    <Icon name={if @is_working { icons.mic } else { icons.mic_off }}/>
    "{mic}"
  </button>
}

pub view Timings() {
  live fitting: FittingTime = desk.show.fitting_time
  live crossing: CrossingTime = desk.show.crossing_time

  <section class="panel">
    <h2>"Handover times"</h2>
    <label>
      "Fitting, in seconds"
      <input
        inputmode="numeric"
        value={@fitting}
        on.change={desk.change(show => show.fitting_time = value)}
      />
    </label>
    <label>
      "Crossing, in seconds"
      <input
        inputmode="numeric"
        value={@crossing}
        on.change={desk.change(show => show.crossing_time = value)}
      />
    </label>
    <small class="muted">
      "Fitting is from starting to unclip one performer until the next is checked. Crossing is the "
      "walk from one wing to the other. Allow for a bad night."
    </small>
  </section>
}

pub view Dressers() {
  <section class="panel">
    <h2>"Dressers"</h2>
    if desk.show.dressers.is_empty() {
      <p class="muted">"With no dressers, there can be no handovers."</p>
    }
    <ul class="entries" tabindex="-1">
      for dresser in desk.show.dressers { <DresserRow dresser={dresser}/> }
    </ul>
    <div class="row">
      <button
        disabled={desk.show.dressers.size >= max_dressers}
        on.click={desk.change(show => show.hire_dresser(:left))}
      >
        <Icon name={icons.plus}/>
        "Add a dresser"
      </button>
    </div>
  </section>
}

view DresserRow(dresser: Dresser) {
  fn rename(name: Str) {
    desk.change(show => if not show.rename_dresser(dresser.id, name) {
      refuse("{name} is a dresser already. Add an initial to tell them apart.")
    })
  }

  fn move_to(wing: Wing) {
    desk.change(show => if edit show.dresser(dresser.id) is some(it) { it.wing = wing })
  }

  <li class="entry">
    <NameField aria-label="Name of {dresser.name}" name={dresser.name} on.rename={rename(value)}/>
    <select aria-label="Wing of {dresser.name}" value={dresser.wing} on.change={move_to(value)}>
      for wing in Wing.all { <option value={wing.name}>{wing.label}</option> }
    </select>
    <RemoveButton
      name={dresser.name}
      on.remove={desk.change(show => show.dressers.retain(it => it.id != dresser.id))}
    />
  </li>
}
