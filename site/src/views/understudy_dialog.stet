// Replaces a sick performer, after showing what each choice of understudy would do to the plot.
import unicode
import widgets/dialog
import widgets/toasts
import ../cursor
import ../desk
import ../rules/cover { Outlook }
import ../rules/show { Id }
import ../screens
import ./wording { objection_to }

// The wings' paper is now out of date, so this offers to print it again.
action announce(out: Id) {
  overlap if running

  understudy = desk.show.performer(out)?.understudy else return
  news = "{desk.show.name_of(understudy)} is on for {desk.show.name_of(out)}."
  if await toasts.show_with_button(news, "Print cue lists") {
    screens.open(:cue_lists)
    await next_draw()
    Window.print()
  }
}

pub view UnderstudyDialog(on.close) {
  var chosen: Id? = cursor.cell?.performer
  live sick = if @chosen is some(id) and desk.show.is_fit(id) { some(id) } else { none }

  fn finish(out: Id) {
    announce(out)
    on.close()
  }

  <dialog.Dialog class="understudy-dialog" aria-label="Send on an understudy" on.close={on.close()}>
    <h2>"Send on an understudy"</h2>
    <label>
      "Who's out?"
      <select value={@sick} on.change={@chosen = value}>
        <option value="">"Choose a performer"</option>
        for performer in desk.show.cast if performer.understudy is none {
          <option value={performer.id}>{performer.name}</option>
        }
      </select>
    </label>
    if @sick is some(out) {
      <OutsiderForm sick={out} on.done={finish(out)}/>
      <Candidates sick={out} on.done={finish(out)}/>
    }
    <footer><button type="button" on.click={on.close()}>"Cancel"</button></footer>
  </dialog.Dialog>
}

view OutsiderForm(sick: Id, on.done) {
  var typed = ""
  var problem: Text? = none

  fn send_on() {
    name: Text = unicode.trim(@typed)
    @problem = if name.is_empty() { "Type the understudy's name." } else { objection_to([name]) }
    if @problem is not none { return }
    desk.change(show => show.send_on_outsider(sick, name))
    on.done()
  }

  <form on.submit={send_on()}>
    <h3>"From outside the cast"</h3>
    <div class="entry">
      <input
        aria-label="Understudy's name"
        placeholder="Name"
        maxlength="60"
        autocomplete="off"
        value={edit @typed}
      />
      <button class="primary">"Send on"</button>
    </div>
    if @problem is some(reason) { <p class="danger" role="alert">{reason}</p> }
  </form>
}

view Candidates(sick: Id, on.done) {
  var outlooks = Map<Id, Outlook>()
  live candidates = desk.show.cast.filter(it => it.id != sick and it.understudy is none)
  live ranks = @outlooks.values().map(it => it.rank())
  live best = if @ranks.size == @candidates.size { @ranks.min() } else { none }

  // Each outlook replans the show, so the page gets to breathe between them.
  task look_ahead {
    restart on sick, desk.production

    @outlooks.clear()
    for id in @candidates.map(it => it.id) {
      await sleep(20ms)
      @outlooks[id] = cover.outlook(desk.production, sick, id)
    }
  }

  fn send_on(understudy: Id) {
    desk.change(show => show.send_on(sick, understudy))
    on.done()
  }

  if @candidates.is_empty() { return }
  <h3>"From the cast, as well as their own parts"</h3>
  <div class="candidates">
    for candidate in @candidates {
      outlook = @outlooks.get(candidate.id)
      is_best = outlook is some(it) and it.rank() == @best
      <button type="button" class.is-best={is_best} on.click={send_on(candidate.id)}>
        <strong>{candidate.name}</strong>
        " "
        if outlook is some(known) {
          <Forecast outlook={known} is_best={is_best}/>
        } else {
          <small>"Planning…"</small>
        }
      </button>
    }
  </div>
}

view Forecast(outlook: Outlook, is_best: Bool) {
  live losses = list_losses(outlook)

  <small>
    if @losses.is_empty() { "All covered" } else { <b>{@losses.join(", ")}</b> }
    ", {outlook.handovers.with_noun("handover", "handovers")}"
    if outlook.dances_cut > 0 { ", cuts {outlook.dances_cut.with_noun("dance", "dances")}" }
    if outlook.pins_set_aside > 0 {
      ", " <b>"sets aside {outlook.pins_set_aside.with_noun("pin", "pins")}"</b>
    }
    if outlook.changed_parts is some(count) { ", changes {count.with_noun("part", "parts")}" }
  </small>
  if is_best { " " <span class="badge success">"Best fit"</span> }
}

fn list_losses(outlook: Outlook) -> List<Text> {
  var losses = List<Text>()
  if not outlook.cut.is_empty() { losses.push("{outlook.cut.in_words()} cut") }
  if not outlook.uncovered.is_empty() { losses.push("{outlook.uncovered.in_words()} uncovered") }
  if outlook.dancers_uncovered > 0 {
    dancers = outlook.dancers_uncovered.with_noun("pinned dancer", "pinned dancers")
    losses.push("{dancers} uncovered")
  }

  losses
}
