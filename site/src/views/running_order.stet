// The numbers, in order, with how long each one runs.
import unicode
import extra/sortable { Sortable }
import ../desk
import ../rules/clock
import ../rules/show { Id, Number, Pause, RunningTime, max_numbers, shortest_interval }
import ./fields { NameField, RemoveButton, TimeField, read_time, refuse }

// A new number is followed by this much applause.
const usual_pause = 10

pub view RunningOrder() {
  <section class="panel running-order">
    <h2>"Running order"</h2>
    if desk.show.numbers.is_empty() {
      <p class="muted">"There are no numbers yet."</p>
    } else {
      <div class="column-names" aria-hidden="true">
        <span>"Runs"</span><span>"Pause after"</span><span class="skip">"Skip tonight"</span>
      </div>
      <Sortable
        items={desk.show.numbers}
        id={number => number.id}
        name={number => number.title}
        label="Running order"
        by_handle_only
        on.move={desk.change(show => value.apply(edit show.numbers, number => number.id))}
      >
        view row(number) { <NumberRow number={number}/> }
      </Sortable>
    }
    <NewNumberForm/>
    <small class="muted">
      "A pause is applause, a scene change or the interval. Everyone is offstage for it. "
      "A pause of {clock.write(shortest_interval)} or more is an interval. "
      "“Skip tonight” leaves an interval whole, if some number is played before it and some after. "
      "A shorter pause goes with its number."
    </small>
  </section>
}

fn change_number(id: Id, make_change: fn(edit Number)) {
  desk.change(show => if edit show.number(id) is some(number) { make_change(edit number) })
}

view NumberRow(number: Number) {
  <div class="entry">
    <NameField
      aria-label="Title of {number.title}"
      name={number.title}
      on.rename={change_number(number.id, it => it.title = copy value)}
    />
    <TimeField
      aria-label="Running time of {number.title}"
      seconds={number.running_time}
      least={1}
      on.retime={change_number(number.id, it => it.running_time = RunningTime(value))}
    />
    <TimeField
      aria-label="Pause after {number.title}"
      seconds={number.pause}
      least={0}
      on.retime={change_number(number.id, it => it.pause = Pause(value))}
    />
    <label class="skip">
      <input
        type="checkbox"
        role="switch"
        aria-label="Skip tonight: {number.title}"
        checked={number.is_skipped}
        on.change={desk.change(show => show.set_skipped(number.id, checked))}
      />
    </label>
    <RemoveButton
      name={number.title}
      on.remove={desk.change(show => show.numbers.retain(it => it.id != number.id))}
    />
  </div>
}

view NewNumberForm() {
  var title = ""
  var running_time = ""

  fn add() {
    if desk.show.numbers.size >= max_numbers {
      return refuse("A show can have up to {max_numbers} numbers.")
    }

    name: Text = unicode.trim(@title)
    if name.is_empty() { return refuse("Give the number a title.") }
    seconds = read_time(@running_time, 1) else return
    desk.change(show => { show.add_number(name, RunningTime(seconds), usual_pause) })
    (@title, @running_time) = ("", "")
    Window.focus("new-number")
  }

  <form class="entry" on.submit={add()}>
    <input
      id="new-number"
      aria-label="New number"
      placeholder="New number"
      maxlength="60"
      autocomplete="off"
      value={edit @title}
    />
    <input
      class="time"
      aria-label="Its running time"
      placeholder="m:ss"
      inputmode="decimal"
      autocomplete="off"
      value={edit @running_time}
    />
    <button>"Add number"</button>
  </form>
}
