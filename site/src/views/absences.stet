// Who's out tonight, who's on for them, and what that has cost.
import ../desk
import ../rules/cover
import ../rules/show { Id, Performer }
import ./wording { set_aside_notice }

pub view Absences() {
  if desk.show.cast.all(it => it.understudy is none) { return }

  <section class="panel absences">
    <h2>"Out tonight"</h2>
    for performer in desk.show.cast {
      if performer.understudy is some(understudy) {
        <Absence performer={performer} understudy={understudy}/>
      }
    }
  </section>
}

view Absence(performer: Performer, understudy: Id) {
  live name = desk.show.name_of(understudy)
  live clashes = cover.clashes(desk.show, understudy).filter(it => it.parts.has(performer.id))

  <div class="absence">
    <p><strong>"{@name} is on for {performer.name}."</strong></p>
    if not @clashes.is_empty() {
      <p class="muted">
        "{@name} can play only one part in {@clashes.map(it => it.title).join(", ")}."
      </p>
    }
    for pin in desk.pins_set_aside.filter(it => it.cell.performer == performer.id) key pin.cell {
      <p class="set-aside">{set_aside_notice(pin)}</p>
    }
    <button class="small" on.click={desk.change(show => show.bring_back(performer.id))}>
      "{performer.name} is back"
    </button>
  </div>
}
