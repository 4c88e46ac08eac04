// A cue list for each wing, and the changed parts for the sound desk. Each starts on a new page.
import icons { Icon }
import ../desk
import ../rules/clock
import ../rules/cues { Cue, Sheet }
import ../rules/markup { Mark }
import ../rules/plot { Stint }
import ../rules/show { Wing }
import ./marks { MicTag }
import ./wording { PartChange, last_known_name, set_aside_notice, who_and_where, whose_and_where }

pub view CueScreen() {
  <div class="cue-screen">
    <div class="row print-bar">
      <button class="primary" on.click={Window.print()}>
        <Icon name={icons.printer}/>"Print both lists"
      </button>
      <span class="muted">
        "Each wing's list starts on a new page"
        if not desk.changed_parts.is_empty() { ", and so does the sound desk's" }
        ". Times are from curtain up."
      </span>
    </div>
    <div class="sheets">
      for wing in Wing.all { <WingSheet wing={wing}/> }
    </div>
    if not desk.changed_parts.is_empty() { <DeskSheet/> }
  </div>
}

// A list, whose heading is printed again on each page that it runs to.
view Paper(owner: Str, crew: Text? = none, children: view(), ...article) {
  <article class="cue-sheet" ...>
    <div class="running-head">
      <header>
        <h2>{owner}</h2>
        <p>
          {desk.show.title}
          if crew is some(names) { " · {names}" }
        </p>
      </header>
    </div>
    <div class="list">
      children()
      <p class="end">"End of list"</p>
    </div>
  </article>
}

view WingSheet(wing: Wing) {
  live sheet = desk.sheets[Int(wing)]
  live marks = desk.markups[Int(wing)]
  live dressers = desk.show.dressers.filter(it => it.wing == wing).map(it => it.name)
  live crew: Text = if @dressers.is_empty() { "No dresser" } else { @dressers.join(", ") }

  <Paper
    owner={wing.label}
    crew={@crew}
    class="wing-{wing.name}"
    aria-label="{wing.label} cue list"
  >
    <Notices/>
    <h3>"Before the show, fit"</h3>
    <Wearers stints={@sheet.presets} marks={@marks.presets} class="presets"/>
    <h3>"Handovers"</h3>
    if @sheet.cues.is_empty() { <p class="muted">"There are none in this wing."</p> }
    <ol class="cues">
      for place, cue in @sheet.cues key place {
        at = desk.plot.handovers.find(cue.handover) else panic("each cue is for one of the plot's")
        <CueLine cue={cue} mark={@marks.cues[place]} spare={desk.spare_times[at]}/>
      }
    </ol>
    <h3>"After the show, collect"</h3>
    <Wearers stints={@sheet.returns} marks={@marks.returns} class="returns"/>
    if @marks.has_dropped() { <NotTonight dropped={@marks.dropped}/> }
  </Paper>
}

// These are struck out, and have no boxes to tick.
view NotTonight(dropped: Sheet) {
  <section class="not-tonight">
    <h3>"Not tonight"</h3>
    <p>"These were agreed. Don't carry them out."</p>
    <ul>
      for stint in dropped.presets key stint.mic {
        <li><s>"Before the show: Mic {stint.mic} {last_known_name(stint.performer)}"</s></li>
      }
      for place, cue in dropped.cues key place {
        <li><s>"{clock.write(cue.time)} Mic {cue.handover.mic} {cue.instruction}"</s></li>
      }
      for stint in dropped.returns key stint.mic {
        <li><s>"After the show: Mic {stint.mic} {last_known_name(stint.performer)}"</s></li>
      }
    </ul>
  </section>
}

view DeskSheet() {
  <Paper owner="Sound desk" class="desk-sheet" aria-label="Sound desk's list">
    <SkipNotices/>
    <h3>"Changed from the agreed plot"</h3>
    <ol>
      for part in desk.changed_parts key part.cell { <li><PartChange part={part}/></li> }
    </ol>
  </Paper>
}

// Both wings need to know about these, since the paper is all that they see.
view Notices() {
  <SkipNotices/>
  for performer in desk.show.cast {
    if performer.understudy is some(understudy) {
      <p class="notice">"{desk.show.name_of(understudy)} is on for {performer.name}."</p>
    }
  }
  for appearance in desk.uncovered key appearance.cell {
    <p class="notice is-trouble">
      "Uncovered: {who_and_where(appearance)}"
      if appearance.pin is some(mic) { ", pinned to mic {mic}" }
    </p>
  }
  for cut in desk.cuts key cut.cell {
    <p class="notice is-trouble">"Cut: {whose_and_where(cut)}"</p>
  }
  for pin in desk.pins_set_aside key pin.cell {
    <p class="notice is-trouble">{set_aside_notice(pin)}</p>
  }
}

// A reprise may have the same title and still be on, so then the notice says which one it means.
view SkipNotices() {
  for number in desk.skipped {
    place = desk.show.numbers.find(number) else panic("it's in the running order")
    is_ambiguous = desk.show.numbers.any(it => it.title == number.title and not it.is_skipped)
    <p class="notice">
      "Skipped tonight: {number.title}"
      if is_ambiguous { " (number {place + 1} in the running order)" }
    </p>
  }
}

view Wearers(stints: [Stint], marks: [Mark], ...ul) {
  if stints.is_empty() { <p class="muted">"Nothing."</p> }
  <ul ...>
    for place, stint in stints key stint.mic {
      <li class.is-marked={marks[place] != :unmarked}>
        <MicTag mic={stint.mic}/>
        " {desk.show.name_of(stint.performer)}"
        <Stamp mark={marks[place]}/>
      </li>
    }
  </ul>
}

view Stamp(mark: Mark) {
  match mark {
    :unmarked => {}
    :moved(was) => { " " <strong class="stamp">"was {clock.write(was)}"</strong> }
    :new => { " " <strong class="stamp">"New"</strong> }
  }
}

view CueLine(cue: Cue, mark: Mark, spare: Int) {
  <li class.is-marked={mark != :unmarked}>
    <span class="time">{clock.write(cue.time)}</span>
    <div>
      <p class="moment">{cues.moment(desk.show, desk.plot, cue.time)}<Stamp mark={mark}/></p>
      <p class="instruction"><MicTag mic={cue.handover.mic}/>" {cue.instruction}"</p>
      for mic in cues.also_worn(desk.plot, cue.handover) {
        <p class="also">
          "{desk.show.name_of(cue.handover.receiver)} is wearing mic {mic} as well."
        </p>
      }
      <p class="deadline" class.is-tight={spare < cues.tight_below}>
        "Done by {clock.write(cue.handover.during.end)}, with {clock.write(spare)} to spare."
        if spare < cues.tight_below { " Tight!" }
      </p>
    </div>
  </li>
}
