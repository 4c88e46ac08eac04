// A cue list for each wing, which prints on a page of its own.
import icons { Icon }
import ../desk
import ../rules/clock
import ../rules/cues { Cue }
import ../rules/plot { Stint }
import ../rules/show { Wing }
import ./absences { set_aside_notice }
import ./marks { MicTag }
import ./trouble { who_and_where, whose_and_where }

pub view CueScreen() {
  <div class="cue-screen">
    <div class="row print-bar">
      <button class="primary" on.click={Window.print()}>
        <Icon name={icons.printer}/>"Print both lists"
      </button>
      <span class="muted">"Each wing gets its own page. Times are from curtain up."</span>
    </div>
    <div class="sheets">
      for wing in Wing.all { <WingSheet wing={wing}/> }
    </div>
  </div>
}

view WingSheet(wing: Wing) {
  live sheet = cues.sheet_for(desk.show, desk.plot, wing)
  live dressers = desk.show.dressers.filter(it => it.wing == wing).map(it => it.name)

  <article class="cue-sheet wing-{wing.name}" aria-label="{wing.label} cue list">
    <header>
      <h2>{wing.label}</h2>
      <p>
        "{desk.show.title} · "
        if @dressers.is_empty() { "No dresser" } else { {@dressers.join(", ")} }
      </p>
    </header>
    <Notices/>
    <h3>"Before the show, fit"</h3>
    <Wearers stints={@sheet.presets} class="presets"/>
    <h3>"Handovers"</h3>
    if @sheet.cues.is_empty() { <p class="muted">"There are none in this wing."</p> }
    <ol class="cues">
      for place, cue in @sheet.cues key place {
        at = desk.plot.handovers.find(cue.handover) else panic("each cue is for one of the plot's")
        <CueLine cue={cue} spare={desk.spare_times[at]}/>
      }
    </ol>
    <h3>"After the show, collect"</h3>
    <Wearers stints={@sheet.returns} class="returns"/>
  </article>
}

// Both wings need to know about these, since the paper is all that they see.
view Notices() {
  for performer in desk.show.cast {
    if performer.understudy is some(understudy) {
      <p class="notice">"{desk.show.name_of(understudy)} is on for {performer.name}."</p>
    }
  }
  for appearance in desk.uncovered key appearance.cell {
    <p class="notice is-trouble">
      "Uncovered: {who_and_where(appearance)}"
      if appearance.pin is some(mic) { ", pinned to mic {mic}" }
    </p>
  }
  for cut in desk.cuts key cut.cell {
    <p class="notice is-trouble">"Cut: {whose_and_where(cut)}"</p>
  }
  for pin in desk.pins_set_aside key pin.cell {
    <p class="notice is-trouble">{set_aside_notice(pin)}</p>
  }
}

view Wearers(stints: [Stint], ...ul) {
  if stints.is_empty() { <p class="muted">"Nothing."</p> }
  <ul ...>
    for stint in stints key stint.mic {
      <li><MicTag mic={stint.mic}/>" {desk.show.name_of(stint.performer)}"</li>
    }
  </ul>
}

view CueLine(cue: Cue, spare: Int) {
  <li>
    <span class="time">{clock.write(cue.time)}</span>
    <div>
      <p class="moment">{cues.moment(desk.show, desk.plot, cue.time)}</p>
      <p class="instruction"><MicTag mic={cue.handover.mic}/>" {cue.instruction}"</p>
      for mic in cues.also_worn(desk.plot, cue.handover) {
        <p class="also">
          "{desk.show.name_of(cue.handover.receiver)} is wearing mic {mic} as well."
        </p>
      }
      <p class="deadline" class.is-tight={spare < cues.tight_below}>
        "Done by {clock.write(cue.handover.during.end)}, with {clock.write(spare)} to spare."
        if spare < cues.tight_below { " Tight!" }
      </p>
    </div>
  </li>
}
