// The performers' names.
import unicode
import ../desk
import ../rules/show { Performer }
import ./fields { NameField, RemoveButton, refuse }
import ./wording { objection_to }

pub view CastList() {
  <section class="panel">
    <h2>"Cast"</h2>
    if desk.show.cast.is_empty() { <p class="muted">"There's nobody in the cast yet."</p> }
    <ul class="entries" tabindex="-1">
      for performer in desk.show.cast { <PerformerRow performer={performer}/> }
    </ul>
    <NewPerformerForm/>
    <small class="muted">"To add several at once, put commas between them."</small>
  </section>
}

view PerformerRow(performer: Performer) {
  fn rename(name: Str) {
    if objection_to([name], replacing: performer.id) is some(reason) { return refuse(reason) }
    desk.change(show => if edit show.performer(performer.id) is some(it) { it.name = name })
  }

  <li class="entry">
    <NameField
      aria-label="Name of {performer.name}"
      name={performer.name}
      on.rename={rename(value)}
    />
    <RemoveButton
      name={performer.name}
      on.remove={desk.change(show => show.remove_performer(performer.id))}
    />
  </li>
}

view NewPerformerForm() {
  var typed = ""

  fn add() {
    names: List<Text> = @typed.split(',')
      .list()
      .map(name => Text(unicode.trim(name)))
      .filter(name => not name.is_empty())
    if names.is_empty() { return refuse("Type a name first.") }
    if objection_to(names) is some(reason) { return refuse(reason) }
    desk.change(show => for name in names { show.add_performer(name) })
    @typed = ""
  }

  <form class="entry" on.submit={add()}>
    <input aria-label="New performers" placeholder="Names" autocomplete="off" value={edit @typed}/>
    <button>"Add to cast"</button>
  </form>
}
